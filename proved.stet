// Laws about several calls. This file is only here for its proofs, and users can't import it.

import ./stitcher { Outcome, Stitcher }
import ./words

// Feeding the latest piece again changes nothing at all.
pub fn feed_twice(edit captions: Stitcher, piece: Str) -> ProofOnly<Bool> {
  claim result

  _ = captions.feed(piece)
  spec after_once = captions
  again = captions.feed(piece)

  // This step keeps the search short.
  prove again is :repeated | :no_words
  proof_only(identical(captions, after_once))
}

// Whatever is fed later, the settled text and its gaps stay where they are.
pub fn feed_all(edit captions: Stitcher, pieces: [Text]) {
  claim captions.settled.starts_with(old captions.settled)
  claim (old captions.gaps).is_prefix_of(captions.gaps)

  for piece in pieces { _ = captions.feed(piece) }
}

pub data Utterance { pieces: List<Text>, is_cancelled: Bool }

// Whatever is fed, ended or cancelled later, an ended utterance stays just as it was written.
pub fn end_and_go_on(edit captions: Stitcher, utterances: [Utterance]) {
  claim captions.settled.starts_with((old captions).text())

  captions.end_utterance()
  for utterance in utterances {
    feed_all(edit captions, utterance.pieces)
    if utterance.is_cancelled { _ = captions.cancel_utterance() } else { captions.end_utterance() }
  }
}

// The piece after an end is never joined to what came before, and never follows a gap.
pub fn end_and_feed(edit captions: Stitcher, piece: Str) -> Outcome {
  claim result is :started | :repeated | :no_words

  captions.end_utterance()
  captions.feed(piece)
}

// Nor is the piece after a cancel.
pub fn cancel_and_feed(edit captions: Stitcher, piece: Str) -> Outcome {
  claim result is :started | :repeated | :no_words

  _ = captions.cancel_utterance()
  captions.feed(piece)
}

// Cancelling an utterance never leads to a separator at the text's start, or straight after
// another.
pub fn cancel_and_start(edit captions: Stitcher, cancelled: Str, piece: Str) -> Bool {
  claim result

  if captions.feed(cancelled) is :repeated | :no_words { return true }
  _ = captions.cancel_utterance()
  left = copy captions.settled
  _ = captions.feed(piece)
  captions.settled == left or not (left.is_empty() or left.ends_with(captions.options.separator))
}

// If a piece starts an utterance that's cancelled, the next one takes its place. So the noise
// leaves no word, gap or extra separator, and costs the text no separator that it needed.
pub fn cancel_noise(captions: Stitcher, noise: Str, piece: Str) -> Bool {
  claim result

  var noisy = copy captions, quiet = copy captions
  if noisy.feed(noise) is not :started { return true }
  _ = noisy.cancel_utterance()
  if noisy.feed(piece) is not :started or quiet.feed(piece) is not :started { return true }
  noisy.text() == quiet.text() and noisy.gaps == quiet.gaps
}

// What becomes of a piece, and where it's joined, doesn't depend on how its words are spelled.
pub fn feed_respelled(captions: Stitcher, piece: Str, respelled: Str) -> Bool {
  claim if words.split(piece).keys == words.split(respelled).keys { result }

  var one = copy captions, other = copy captions
  one.feed(piece) == other.feed(respelled)
}
