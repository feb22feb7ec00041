// Laws about several calls. This file is only here for its proofs, and users can't import it.

import ./stitcher { Stitcher }
import ./words

// Feeding the latest piece again changes nothing at all.
pub fn feed_twice(edit captions: Stitcher, piece: Str) -> ProofOnly<Bool> {
  claim result

  _ = captions.feed(piece)
  spec after_once = captions
  again = captions.feed(piece)

  // This step keeps the search short.
  prove again is :repeated | :no_words
  proof_only(identical(captions, after_once))
}

// Whatever is fed later, the settled text and its gaps stay where they are.
pub fn feed_all(edit captions: Stitcher, pieces: [Text]) {
  claim captions.settled.starts_with(old captions.settled)
  claim (old captions.gaps).is_prefix_of(captions.gaps)

  for piece in pieces { _ = captions.feed(piece) }
}

// What becomes of a piece, and where it's joined, doesn't depend on how its words are spelled.
pub fn feed_respelled(captions: Stitcher, piece: Str, respelled: Str) -> Bool {
  claim if words.split(piece).keys == words.split(respelled).keys { result }

  var one = copy captions, other = copy captions
  one.feed(piece) == other.feed(respelled)
}
