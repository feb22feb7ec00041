// Pieces whose first words close up, break up or remove words of the text.

import stitcher { Options, Overlap }
import ./helpers { drafting, expect_joined, last_outcome, stitched }

// ---- Words that are closed up ----

test "a first word that closes up several open words replaces them all, even if it's fed again" {
  pieces = ["send an e-mail to the office", "email to the office today"]
  expect_joined(pieces, "send an ", "email to the office today")
  expect last_outcome(pieces) == :joined(Overlap { text_words: 4, piece_words: 4, edits: 1 })
}

test "words are closed up whatever their number, case and punctuation" {
  (apart, closed) = each(
    ("U. S. A.", "USA"),
    ("u s a", "U.S.A."),
    ("HAUPT-STRASSE", "Hauptstraße"),
    ("cafe \u{301}", "café"),
  )

  expect stitched(["the {apart} is a big place", "{closed} is a big place now"]).text()
    == "the {closed} is a big place now"
}

test "a closed-up word keeps its opening punctuation, unless the piece's is different" {
  (opening, expected) = each(("", "(“"), ("“", "(“"), ("[", "["))
  expect stitched(["an (“e-mail to the office", "{opening}email to the office today"]).text()
    == "an {expected}email to the office today"
}

test "a first word doesn't close up words that have other letters" {
  first = each("gmail", "remail", "emails", "émail")
  expect stitched(["send an e-mail to the office", "{first} to the office today"]).text()
    == "send an e-{first} to the office today"
}

test "words aren't closed up if one of them has settled" {
  pieces = ["the U. S. A. is a big", "S. A. is a big place", "USA is a big place now"]
  expect_joined(pieces, "the U. S. ", "USA is a big place now")
}

// ---- An open word that's broken up ----

test "a word that's broken up doesn't agree with the closed one" {
  expect stitched(["send an email to the office", "e-mail to the office today"]).text()
    == "send an email to the office [...] e-mail to the office today"
}

test "first words that break up an open word replace it alone" {
  earlier = "Please do not email the report to the whole office"
  piece = "e-mail the report to the whole office today"
  expect_joined([earlier, piece], "Please do not ", piece)
  expect last_outcome([earlier, piece])
    == :joined(Overlap { text_words: 8, piece_words: 8, edits: 2 })
  expect stitched(["do not email the report", "e-mail the report today"]).text()
    == "do not email the report [...] e-mail the report today"
}

test "a broken-up word keeps its opening punctuation, and its first part isn't an ending" {
  earlier = "We got the “email from the bank late last night"
  piece = "e-mail from the bank late last night” too"
  expect_joined([earlier, piece], "We got the ", "“{piece}")
  expect_joined([earlier, "email from the bank late last night", piece], "We got the ", "“{piece}")
}

test "first words that could break up either of two words replace the later one" {
  (words, first, settled) =
    each(("so US USA", "U. S. A.", "so US "), ("email email", "e-mail him", "email "))
  piece = "{first} b c d f g h i j k l"
  expect_joined(["{words} b c d f g h i j k", piece], settled, piece)
}

test "first words don't break up a word if that takes more edits, or the first of them agrees" {
  (earlier, piece) = each(
    ("so email us b c d f g h", "e-mail b c d f g h i"),
    ("so a very along b c d f g h i j k", "a long b c d f g h i j k l"),
  )

  expect_joined([earlier, piece], "so ", piece)
}

test "a cut word isn't broken up just because the next word makes up its letters" {
  expect_joined(["a murmur mur b c d f g", "mur mur b c d f g h"], "a ", "murmur mur b c d f g h")
}

// ---- A settled word that's broken up ----

test "words that break up the last settled word are left out, with any before them" {
  earlier = "She said I cannot come to the party this weekend"
  (settled, tail) = ("She said I cannot ", "come to the party this weekend at all")
  for start in ["I ", "", "She said I "] {
    expect_joined([earlier, tail, "{start}can not {tail}"], settled, tail)
  }

  // These take a third edit.
  for start in ["we ", "not "] {
    expect_joined([earlier, tail, "{start}can not {tail}"], settled, tail, Options {
      min_agreement: 70,
    })
  }
}

test "a settled word's parts are left out even if the first is its ending, or an open word's" {
  (word, parts, open) = each(("murmur", "mur mur", "a"), ("email", "e-mail", "the"))
  tail = "{open} b c d f g h"
  expect_joined(["{word} {tail}", tail, "{parts} {tail} i"], "{word} ", "{tail} i")
}

test "a settled word's parts are left out even if the overlap ends among them" {
  expect_joined(
    ["She said that I cannot uh um", "uh um", "She said that I can not come"],
    "She said that I cannot ",
    "come",
    drafting,
  )
}

test "a settled word's parts are kept if they break up an open word, or that takes fewer edits" {
  tail = "{each("cannot", "can not", "will not", "can")} b c d f g h"
  piece = "can not b c d f g h i"
  expect_joined(["I cannot {tail}", tail, piece], "I cannot ", piece)
}

test "a settled word's parts are kept after a gap, an end or a cancel" {
  tail = "b c d f g h"
  var captions = stitched(["I cannot uh um", "uh um"])
  if each(true, false) {
    _ = captions.cancel_utterance()
  } else {
    captions = stitched(["I cannot"])
    if each(true, false) { captions.end_utterance() }
  }

  _ = captions.feed(tail)
  expect captions.feed("can not {tail}") is :joined(_)
  expect captions.tail() == "can not {tail}"
}

// ---- Two words that are removed ----

test "a first word isn't doubled when the two words after it are removed" {
  earlier = "We paid twenty five dollars for the two tickets to the show last week"
  piece = "paid $25 for the two tickets to the show last week too"
  expect_joined([earlier, piece], "We ", piece)
  expect last_outcome([earlier, piece])
    == :joined(Overlap { text_words: 11, piece_words: 11, edits: 2 })
}

test "the word before two that are removed keeps its punctuation, and can correct a lone sign" {
  (older, newer, kept) = each(("", "", ""), ("“", "", "“"), ("“", "(", "("))
  piece = "I think we should all go home now"
  expect_joined(["{older}I um uh think we should all go home", newer + piece], "", kept + piece)
  expect_joined(
    ["Well. >> I um uh think we should all go home", "- {piece}"],
    "Well. ",
    "- {piece}",
  )
}

test "a shorter overlap or a longer removal still doubles the first word" {
  expect_joined(
    ["I um uh think we should", "I think we should go"],
    "I um ",
    "I think we should go",
  )
  expect_joined(["I um uh b c d f g", "I b c d f g h"], "", "I b c d f g h")
  expect_joined(["I um uh b c d f g", "I b c d f g h"], "I um ", "I b c d f g h", Options {
    min_agreement: 76,
  })

  piece = "I b c d f g h j k l m n o"
  expect_joined(["I um uh er b c d f g h j k l m n", piece], "I um uh ", piece)
}

test "a first word that's really corrected to the word two before it loses two words" {
  piece = "the dog ran off down the long road"
  expect_joined(["so the cat a dog ran off down the long", piece], "so ", piece)
}

test "two words aren't removed if the word before them has settled, or another rule fits" {
  rest = "b c d f g h j k l m n o"
  expect_joined(["I um uh {rest}", "um uh {rest}", "I {rest}"], "I um ", "I {rest}")

  (earlier, first, settled, open) = each(
    ("at all that", "at", "at all ", "that"),
    ("email e-mail", "email", "email ", "email"),
    ("can you I cannot", "can not", "can you I ", "can not"),
  )

  expect_joined(["{earlier} {rest}", "{first} {rest}"], settled, "{open} {rest}")
}

test "a cut isn't taken for the removal of two words" {
  rest = "taking so long to get done today"
  expect_joined(["why is all this {rest}", "is {rest} then"], "why is all ", "this {rest} then")
}
