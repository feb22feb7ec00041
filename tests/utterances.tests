// Utterances that are ended or cancelled.

import stitcher { Options, Stitcher }
import ./helpers { drafting, stitched }

// ---- Ends ----

test "an end settles the tail, and the next piece starts an utterance after a separator" {
  (options, separator) =
    each((Options {}, "\n"), (Options { separator: " / " }, " / "), (Options { separator: "" }, ""))

  var captions = Stitcher.new(Options { ..options, draft_words: each(0, 3) })
  captions.end_utterance()
  expect captions.feed("Thank you.") == :started
  captions.end_utterance()
  captions.end_utterance()
  expect captions.feed("...") == :no_words
  expect captions.settled == "Thank you." and captions.tail() == ""

  expect captions.feed("thank you very much") == :started
  expect captions.settled == "Thank you.{separator}" and captions.tail() == "thank you very much"
  expect captions.gaps.is_empty()
}

test "a repeat after an end changes nothing, and the utterance stays ended" {
  var captions = stitched(["Yes."], each(drafting, Options {}))
  captions.end_utterance()
  expect captions.feed("YES!") == :repeated
  expect captions.settled == "Yes." and captions.tail() == ""
  expect captions.feed("No.") == :started
  expect captions.text() == "Yes.\nNo."
}

test "no later piece is compared with words from before an end" {
  var captions = stitched(["see you at the gate"])
  captions.end_utterance()
  expect captions.feed("right") == :started
  expect captions.feed("at the gate right away") == :after_gap
  expect captions.text() == "see you at the gate\nright [...] at the gate right away"
  expect captions.gaps == [25]
}

test "an end settles a cut word as it's written, and a new utterance shares no punctuation" {
  var captions = stitched(["so — the quick brown fox jumps", "ick brown fox jumps —"])
  captions.end_utterance()
  expect captions.feed("ICK brown fox jumps") == :repeated
  expect captions.feed("— umps") == :started
  expect captions.settled == "so — the quick brown fox jumps —\n" and captions.tail() == "— umps"
}

test "an utterance can be ended when its whole tail has been taken back" {
  var captions = stitched(["a b c d e f g h", "g h", "a b c d e f"])
  captions.end_utterance()
  expect captions.feed("e f x") == :started
  expect captions.text() == "a b c d e f \ne f x"
}

// ---- Cancels ----

test "a cancel removes a guess, and the next piece starts the text" {
  var captions = stitched(["the"], each(Options {}, drafting))
  expect captions.cancel_utterance() == 1
  expect captions.text() == ""
  expect captions.feed("Good morning") == :started
  expect captions.text() == "Good morning" and captions.gaps.is_empty()
}

test "the separator before a cancelled utterance stays, and serves for the next" {
  (options, separator) = each((Options {}, "\n"), (Options { separator: " / " }, " / "))
  var captions = stitched(["Thank you."], options)
  captions.end_utterance()
  _ = captions.feed("uh huh")
  expect captions.cancel_utterance() == 2
  expect captions.settled == "Thank you.{separator}" and captions.tail() == ""
  expect captions.feed("Next question") == :started
  expect captions.text() == "Thank you.{separator}Next question"
}

test "a cancel removes words with their punctuation, whether or not they're drafts" {
  var captions = stitched(["Could", "Could we", "“Could we not, um, well…”"], drafting)
  expect captions.cancel_utterance() == 5
  expect captions.text() == ""
}

test "no piece is joined to cancelled words" {
  var captions = stitched(["see you at the gate"])
  expect captions.cancel_utterance() == 5
  expect captions.feed("at the gate now") == :started
  expect captions.text() == "at the gate now"
}

test "another cancel, or an end, changes nothing after a cancel" {
  var captions = stitched(["Yes."])
  captions.end_utterance()
  _ = captions.feed("the")
  expect captions.cancel_utterance() == 1
  expect captions.cancel_utterance() == 0
  captions.end_utterance()
  _ = captions.feed("a")
  expect captions.cancel_utterance() == 1
  _ = captions.feed("No.")
  expect captions.text() == "Yes.\nNo."
}

test "a cancel changes nothing before any words, or after an end" {
  var captions = Stitcher.new()
  expect captions.cancel_utterance() == 0
  _ = captions.feed("Yes.")
  captions.end_utterance()
  expect captions.cancel_utterance() == 0
  expect captions.text() == "Yes."
  _ = captions.feed("No.")
  expect captions.text() == "Yes.\nNo."
}

test "a cancel isn't a gap, and keeps those of earlier utterances" {
  var captions = stitched(["one two", "red green"])
  captions.end_utterance()
  _ = captions.feed("hm")
  expect captions.cancel_utterance() == 1
  _ = captions.feed("blue")
  expect captions.text() == "one two [...] red green\nblue" and captions.gaps == [7]
}

test "a cancel leaves the words that have settled, and the next utterance isn't joined to them" {
  (piece, removed, settled) =
    each(("f g h i", 4, "a b c d e "), ("a b c d e f", 6, ""), ("x y", 2, "a b c d e f g [...] "))

  var captions = stitched(["a b c d e f g", piece])
  gaps = captions.gaps
  expect captions.cancel_utterance() == removed
  captions.end_utterance()
  expect captions.text() == settled
  expect captions.feed("d e z") == :started
  expect captions.text() == if settled == "" { "d e z" } else { "{settled}\nd e z" }
  expect captions.gaps == gaps
}

test "a cancel leaves no blank line after settled text that ends its line" {
  var captions = each(
    stitched(["line one\nline two", "line two\nline three"]),
    stitched(["line one", "uh huh oh hm"], Options { gap_marker: "\n" }),
  )

  expect captions.cancel_utterance() == 4
  _ = captions.feed("Next")
  expect captions.text() == "line one\nNext"
}

test "an utterance can be cancelled when its whole tail has been taken back" {
  var captions = stitched(["a b c d e f g h", "g h", "a b c d e f"])
  expect captions.cancel_utterance() == 0
  expect captions.feed("e f x") == :started
  expect captions.text() == "a b c d e f \ne f x"
}

test "a cancel removes a word that was kept whole" {
  var captions = stitched(["quick brown fox jumps", "ick brown fox jumps over"])
  expect captions.cancel_utterance() == 5
  expect captions.feed("ick brown fox") == :started
  expect captions.text() == "ick brown fox"
}

test "a repeat doesn't bring a cancelled piece back, but its words can start a longer one" {
  var captions = stitched(["the"])
  expect captions.cancel_utterance() == 1
  expect captions.feed(each("the", "The.")) == :repeated
  expect captions.text() == ""
  expect captions.feed("The weather") == :started
  expect captions.text() == "The weather"
}

test "a remark that's said again after a cancelled one isn't a repeat" {
  var captions = stitched(["Yes."])
  captions.end_utterance()
  _ = captions.feed("the")
  expect captions.cancel_utterance() == 1
  expect captions.feed("Yes.") == :started
  expect captions.text() == "Yes.\nYes."
}
