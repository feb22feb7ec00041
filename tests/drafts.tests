// The guesses of a speech recognizer.

import stitcher { Options, Overlap, Stitcher }
import ./helpers { drafting, expect_joined, last_outcome, stitched }

// ---- Drafts that a join drops ----

test "drafts are dropped until the piece overlaps what's left, even if it's fed again" {
  pieces = [
    "we will meet at the station at tea for tree",
    "meet at the station at two forty three today",
  ]
  expect_joined(pieces, "we will ", pieces[1], drafting)
  expect last_outcome(pieces, drafting)
    == :joined(Overlap { text_words: 6, piece_words: 6, edits: 1, dropped: 2 })
}

test "if there are too few drafts to drop, both pieces are kept whole" {
  earlier = "we will meet at the station at tea for tree"
  piece = "meet at the station at two forty three today"
  expect stitched([earlier, piece], Options { draft_words: each(0, 1) }).text()
    == "{earlier} [...] {piece}"
}

test "no draft is dropped if there's an overlap with them, even a shorter one" {
  var captions = stitched(["she said go on now go on"], drafting)
  expect captions.feed("go on now please") is :joined(Overlap { dropped: 0, .. })
  expect captions.text() == "she said go on now go on now please"
}

test "drafts are kept at a gap, and at an end" {
  var captions = stitched(["we will meet at the station", "bring a warm coat"], drafting)
  captions.end_utterance()
  expect captions.settled == "we will meet at the station [...] bring a warm coat"
}

test "the rules for punctuation, cuts and closed-up words apply once drafts are dropped" {
  (settled, open, piece, kept, dropped) = each(
    ("It was ", "-5 degrees out at tea for tree", "5 degrees out at two forty three", "-", 2),
    ("the ", "quick brown fox jumps hoe fur they", "ick brown fox jumps over the dog", "qu", 3),
    ("an ", "e-mail to the office to they no", "email to the office today now", "", 3),
  )

  expect_joined([settled + open, piece], settled, kept + piece, drafting)
  expect last_outcome([settled + open, piece], drafting) is :joined(used)
    and used.dropped == dropped
}

test "a word can be broken up, or a lone sign replaced, once drafts are dropped" {
  (settled, open, piece, dropped) = each(
    (
      "Please do not ",
      "email the report to the whole office hoe fur they",
      "e-mail the report to the whole office by two today",
      3,
    ),
    ("It costs ", "$ 5 a day at tea for tree", "€ 5 a day at two forty three", 2),
  )

  expect_joined([settled + open, piece], settled, piece, drafting)
  expect last_outcome([settled + open, piece], drafting) is :joined(used)
    and used.dropped == dropped
}

test "the ending of the last settled word is left out once drafts are dropped" {
  pieces = ["so this is what", "is what we need hoe fur they", "is is what we need over there"]
  expect_joined(pieces, "so this ", "is what we need over there", drafting)
  expect last_outcome(pieces, drafting) is :joined(Overlap { dropped: 3, .. })
}

test "the whole tail can be dropped, but a settled word is never a draft" {
  earlier = stitched(["one two three four five", "four five"], drafting)
  var captions = copy earlier
  expect captions.feed("two three nine ten") is :joined(Overlap { dropped: 2, .. })
  expect captions.settled == "one two three " and captions.tail() == "nine ten"

  captions = earlier
  expect captions.feed("one two nine ten") == :after_gap
  expect captions.text() == "one two three four five [...] one two nine ten"
}

test "a word that was kept whole can be dropped as a draft" {
  var captions = stitched(["here is the quick brown fox jumps", "ick brown fox jumps"], Options {
    draft_words: 20,
  })

  expect captions.feed("is the slow dog") is :joined(Overlap { dropped: 4, .. })
  expect captions.feed("is the Slow dog.") == :repeated
  expect captions.settled == "here is the " and captions.tail() == "Slow dog."
}

// ---- First guesses that a piece replaces ----

test "an utterance's first guesses are replaced" {
  var captions = Stitcher.new(drafting)
  expect captions.feed("Could") == :started
  expect captions.feed("Good even") == :redrafted
  expect captions.feed("Good even in every") is :joined(_)
  expect captions.feed("good evening, everyone") == :redrafted
  expect captions.feed("good evening, everyone") == :repeated
  expect captions.settled == "" and captions.tail() == "good evening, everyone"
}

test "a redraft has to start with the words that aren't drafts" {
  expect stitched(["Could", "Good even", "Good even in every", "Bad evening, everyone"], drafting)
      .text()
    == "Good even in every [...] Bad evening, everyone"

  strict = Options { draft_words: 1, min_words: 3 }
  expect stitched(["a b c", "a"], strict).text() == "a b c [...] a"
  expect stitched(["a b c", "a x"], strict).text() == "a b c [...] a x"
  expect stitched(["a b c", "A, b"], strict).text() == "A, b"
}

test "a tail isn't redrafted once a word has settled" {
  expect stitched(["a b c", "b c", "x y"], drafting).text() == "a b c [...] x y"
}

test "a short remark that isn't ended is taken for a guess, but only with drafts" {
  expect stitched(["Yes.", "No."], drafting).text() == "No."
  expect stitched(["Yes.", "No."]).text() == "Yes. [...] No."
}

test "the first guesses after an end or a gap are replaced, and nothing before them" {
  var captions = stitched(["see you at the gate"], drafting)
  captions.end_utterance()
  expect captions.feed("right") == :started
  expect captions.feed("at the gate right away") == :redrafted
  expect captions.text() == "see you at the gate\nat the gate right away"

  expect captions.feed("ring") == :after_gap
  expect captions.feed("bring a") == :redrafted
  expect captions.settled == "see you at the gate\nat the gate right away [...] "
  expect captions.tail() == "bring a" and captions.gaps == [42]
}

test "a redraft is exactly the piece, with no earlier punctuation or cut word" {
  expect stitched(["-5", " 5 degrees\n"], drafting).text() == "5 degrees"
  expect stitched(["she", "he went"], drafting).text() == "he went"
  expect stitched(["quick b c d", "ick b c d", "quick x", "Quick x"], drafting).text() == "Quick x"
}
