// Laws about several calls. This file is only here for its proofs, and users can't import it.

import ./stitcher { Outcome, Stitcher }
import ./words

// Feeding the latest piece again changes nothing at all.
pub fn feed_twice(edit captions: Stitcher, piece: Str) -> ProofOnly<Bool> {
  claim result

  _ = captions.feed(piece)
  spec after_once = captions
  again = captions.feed(piece)

  // This step keeps the search short.
  prove again is :repeated | :no_words
  proof_only(identical(captions, after_once))
}

// Whatever is fed later, the settled text and its gaps stay where they are.
pub fn feed_all(edit captions: Stitcher, pieces: [Text]) {
  claim captions.settled.starts_with(old captions.settled)
  claim (old captions.gaps).is_prefix_of(captions.gaps)

  for piece in pieces { _ = captions.feed(piece) }
}

// Whatever is fed or ended later, an ended utterance stays just as it was written.
pub fn end_and_go_on(edit captions: Stitcher, utterances: [List<Text>]) {
  claim captions.settled.starts_with((old captions).text())

  captions.end_utterance()
  for pieces in utterances {
    feed_all(edit captions, pieces)
    captions.end_utterance()
  }
}

// The piece after an end is never joined to what came before, and never follows a gap.
pub fn end_and_feed(edit captions: Stitcher, piece: Str) -> Outcome {
  claim result is :started | :repeated | :no_words

  captions.end_utterance()
  captions.feed(piece)
}

// What becomes of a piece, and where it's joined, doesn't depend on how its words are spelled.
pub fn feed_respelled(captions: Stitcher, piece: Str, respelled: Str) -> Bool {
  claim if words.split(piece).keys == words.split(respelled).keys { result }

  var one = copy captions, other = copy captions
  one.feed(piece) == other.feed(respelled)
}
