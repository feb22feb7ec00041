// What the tests of single cases share.

import stitcher { Options, Stitcher }

pub const drafting = Options { draft_words: 3 }

pub fn stitched(pieces: [Str], options: Options = Options {}) -> Stitcher {
  var captions = Stitcher.new(options)
  for piece in pieces { _ = captions.feed(piece) }
  captions
}

// The last piece has to be joined, and feeding it again has to change nothing.
pub fn expect_joined(pieces: [Str], settled: Str, tail: Str, options: Options = Options {}) {
  last = pieces[pieces.size - 1]
  var captions = stitched(pieces[..pieces.size - 1], options)
  expect captions.feed(last) is :joined(_)
  expect (captions.settled, captions.tail()) == (settled, tail)
  expect captions.feed(last) == :repeated
  expect (captions.settled, captions.tail()) == (settled, tail)
}

// What `feed` returns for the last piece.
pub fn last_outcome(pieces: [Str], options: Options = Options {}) -> stitcher.Outcome {
  var captions = stitched(pieces[..pieces.size - 1], options)
  captions.feed(pieces[pieces.size - 1])
}
