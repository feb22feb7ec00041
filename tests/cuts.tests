// Pieces that start in the middle of a word.

import stitcher { Options, Overlap, Stitcher }
import ./helpers { expect_joined, last_outcome, stitched }

// ---- A cut in an open word ----

test "a piece that starts in mid-word leaves the whole word open, even if it's fed again" {
  pieces = ["the quick brown fox jumps", "ick brown fox jumps over"]
  expect_joined(pieces, "the ", "quick brown fox jumps over")
  expect last_outcome(pieces) == :joined(Overlap { text_words: 4, piece_words: 4, edits: 1 })

  var captions = stitched([pieces[0], pieces[1], pieces[1]])
  expect captions.feed("ICK, Brown fox jumps over!") == :repeated
  expect captions.settled == "the " and captions.tail() == "quick Brown fox jumps over!"
}

test "a word that's cut twice settles whole" {
  pieces = [
    "the quick brown fox jumps",
    "ick brown fox jumps over",
    "k brown fox jumps over the",
    "jumps over the dog",
  ]
  expect_joined(pieces, "the quick brown fox ", "jumps over the dog")
}

test "a word that was kept whole can still be corrected" {
  var captions = stitched(["the quick brown fox jumps", "ick brown fox jumps over"])
  _ = captions.feed("slick brown fox jumps over")
  expect captions.text() == "the slick brown fox jumps over"
  expect captions.feed("Slick brown fox jumps over") == :repeated
  expect captions.text() == "the Slick brown fox jumps over"
}

test "a sentence is rebuilt from a box that shows 60 characters" {
  sentence = "Heavy rain is expected across the northern counties tonight, with flooding likely "
    + "near rivers and on low roads by early morning."
  var captions = Stitcher.new()
  for start in 0..=70 by 5 { _ = captions.feed(sentence[start..].first_bytes(60)) }
  expect captions.text() == sentence and captions.gaps.is_empty()
}

test "a cut word keeps its own case, punctuation and space" {
  expect stitched(["She said “Don't go out there", "N'T go out there tonight”"]).text()
    == "She said “Don't go out there tonight”"
  expect stitched(["the quick,\nbrown fox jumps", "…ick; Brown fox jumps over"]).text()
    == "the quick,\nBrown fox jumps over"
}

test "a word is kept whole if it's cut among the parts of one character" {
  (lost, left) = each(
    ("ស", "\u{17d2}រ"),  // Khmer and Burmese stack their consonants.
    ("င", "\u{103a}\u{1039}ဂ"),
    ("Viê", "\u{323}t "),  // These two have their marks out of Unicode's order.
    ("محم\u{651}", "\u{64e}د "),
    ("ｶ", "\u{ff9e}"),  // A voicing mark mustn't run into the digit after it.
    ("か", "\u{3099}"),
  )

  expect stitched(["0 {lost}{left}1 2 3 4 5 6 7", "{left}1 2 3 4 5 6 7 8"]).text()
    == "0 {lost}{left}1 2 3 4 5 6 7 8"
}

test "punctuation after a cut word isn't doubled if the piece gives it to the next word" {
  var captions = stitched(["she said:“go home now", "aid: “go home now please”"])
  expect captions.text() == "she said:“go home now please”"
  _ = captions.feed("now please” twice")
  expect captions.settled == "she said:“go home "
}

test "a cut before a gap doesn't affect a repeat after it" {
  captions = stitched(["the quick brown fox jumps", "ick brown fox jumps over", "yes", "Yes!"])
  expect captions.text() == "the quick brown fox jumps over [...] Yes!"
}

test "a cut word doesn't agree with the whole one, and is kept as given after a gap" {
  expect stitched(["the quick brown", "ick brown fox"]).text()
    == "the quick brown [...] ick brown fox"
}

// ---- Telling a cut from a correction ----

test "a correction that looks like a cut is taken for one" {
  expect stitched(["and she went back home", "he went back home early"]).text()
    == "and she went back home early"
}

test "a first word that isn't just the ending of the word it replaces still wins" {
  piece = "{each("slick", "qui", "uic", "superquick", "QUICK!")} brown fox jumps over"
  expect stitched(["the quick brown fox jumps", piece]).text() == "the {piece}"
}

test "a first word isn't a cut of a word that it doesn't replace" {
  earlier = each("so this is what we need", "this is what we need")
  expect stitched([earlier, "is this is what we need now"]).text() == "is this is what we need now"
}

test "a first word is a cut if it could as well replace the whole word as be added" {
  captions =
    stitched(["quick brown fox jumps over the dog", "ick red brown fox jumps over the dog"])
  expect captions.text() == "quick red brown fox jumps over the dog"
}

test "a word is kept whole even if what's left of it agrees with the word before" {
  // The second of these lets "at" settle first.
  earlier = each("at that big red bus", "that big red bus")
  pieces: List<Str> = ["look at that big red bus", earlier, "at big red bus go"]
  expect_joined(pieces, "look at ", "that big red bus go")
  expect last_outcome(pieces) == :joined(Overlap { text_words: 5, piece_words: 4, edits: 1 })
  expect_joined(pieces + [pieces[2], "t big red bus go by"], "look at ", "that big red bus go by")
}

test "a word is kept whole if a loose overlap pairs what's left of it with one further back" {
  pieces = ["look at all that red paint", "at red paint go"]
  expect_joined(pieces, "look at all ", "that red paint go", Options { min_agreement: 60 })
}

test "a piece's second word can still be corrected, or removed if the first isn't its ending" {
  (earlier, piece) = each(
    ("look at that big red bus", "at this big red bus go"),
    ("look at this big red bus", "at big red bus go"),
  )

  expect stitched([earlier, piece]).text() == "look {piece}"
}

test "only a piece's first word can be a cut" {
  pieces = ["and so she went", "she went back home", "and so he went back home"]
  expect_joined(pieces, "and so ", "he went back home")
}

// ---- A cut in the last settled word ----

test "the ending of the last settled word is left out, even if it's fed again" {
  pieces = ["the quick brown fox", "brown fox jumps", "ick brown fox jumps over"]
  expect_joined(pieces, "the quick ", "brown fox jumps over")

  later = [pieces[2], "…UICK, Brown fox jumps over it"]
  expect_joined(pieces[..] + later, "the quick ", "Brown fox jumps over it")
}

test "a settled word's ending is left out if it could as well be added as replace an open word" {
  (piece, tail) = each(
    ("is is what we all need now", "is what we all need now"),
    ("his was what we all need now", "was what we all need now"),
  )

  expect_joined(
    ["so this is what", "is what we all need now please", "{piece} please"],
    "so this ",
    "{tail} please",
  )
}

test "a first word that isn't only the ending of the last settled word is still added" {
  piece = "{each("grey", "qui", "he", "superquick")} brown fox jumps over"
  expect stitched(["the quick brown fox", "brown fox jumps", piece]).text() == "the quick {piece}"
}

test "an ending of the last settled word is kept if it agrees with an open word, or corrects one" {
  open = "{each("is", "was")} what we need"
  expect_joined(["so this {open}", open, "is what we need now"], "so this ", "is what we need now")
}

test "a word that's really added is dropped if it looks like the last settled word's ending" {
  expect stitched(["so this what we", "what we need", "is what we need now"]).text()
    == "so this what we need now"
}

test "a first word is never the ending of a word before a gap" {
  expect stitched(["the quick", "brown fox jumps", "ick brown fox jumps over"]).text()
    == "the quick [...] ick brown fox jumps over"
}
