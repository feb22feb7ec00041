// Limits that README.md gives. These answers aren't what was said, but they follow from the rules.

import stitcher { Options, Overlap }
import ./helpers { drafting, expect_joined, last_outcome, stitched }

const strict = Options { min_agreement: 90 }

test "speech that repeats itself loses a clause, unless the minimum agreement is raised" {
  pieces = ["we can not dedicate, we can not", "we can not consecrate, we can not hallow"]
  expect_joined(pieces, "", pieces[1])
  expect_joined(pieces, "we can not dedicate, ", pieces[1], strict)
}

test "the rules for revisions win, even if the pieces also have a shorter, exact overlap" {
  pieces = [
    "we said they will go on to the end and we will",
    "we will go on to the end and we will win",
  ]
  expect_joined(pieces, "", pieces[1])
  expect_joined(pieces, "we said ", pieces[1], strict)
}

test "a correction is taken for a cut even if it has a sign" {
  pieces = ["It was 15 degrees out there", "-5 degrees out there today"]
  expect_joined(pieces, "It was ", "15 degrees out there today")
}

test "drafts can hide a real gap" {
  pieces = ["Please go to the shop and buy", "to the best of my knowledge"]
  expect_joined(pieces, "Please go ", pieces[1], drafting)
  expect last_outcome(pieces, drafting) is :joined(Overlap { dropped: 3, .. })
  expect stitched(pieces, drafting).gaps.is_empty()
}

test "a different number with the same digits counts as a repeat" {
  var captions = stitched(["1.5"])
  captions.end_utterance()
  expect captions.feed("15") == :repeated
  expect captions.text() == "1.5"
}

test "the last settled word's parts are written if they can replace open words in fewer edits" {
  open = "really come to the party this weekend"
  piece = "can not come to the party this weekend too"
  expect_joined(["I cannot {open}", open, piece], "I cannot ", piece)
}

test "words aren't closed up if the piece adds a word straight after them" {
  piece = "USA really is a big place for us all now"
  expect_joined(["the U. S. A. is a big place for us all", piece], "the U. ", piece)
}

test "a cancel leaves a blank line if the cancelled words were indented" {
  var captions = stitched(["hello there\n  uh huh", "uh huh"])
  expect captions.cancel_utterance() == 2
  _ = captions.feed("Next")
  expect captions.text() == "hello there\n  \nNext"
}
