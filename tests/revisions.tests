// Revises a speech near the start of a piece. These tests know what was said, and none of the rules
// for a join, so they can't share a rule's mistake as the model and the claims do.

import random
import stitcher { Options, Stitcher }

// The words all differ, but each ends as the others start, so a part can look like an ending.
fn speech() -> List<Text> { List.filled_by(40, i => "xö{i}yx") }

// Breaks a word into two or three parts, and may change its case.
fn open_up(word: Str, edit rng: random.Rng) -> Text {
  breaks = ["-", " ", ". ", ":"]
  var letters = word.chars.map(c => "{c}")
  for _ in 0..=rng.below(2) {
    letters[rng.below(letters.size - 1)].add(breaks[rng.below(breaks.size)])
  }

  if rng.below(2) == 0 { letters.join("") } else { letters.join("").upper_ascii() }
}

// Feeds each piece twice, since that mustn't matter.
fn stitch(pieces: [Text], options: Options = Options {}) -> Stitcher {
  var captions = Stitcher.new(options)
  for piece in pieces {
    _ = captions.feed(piece)
    once = (copy captions.settled, captions.tail())
    expect captions.feed(piece) == :repeated
    expect (captions.settled, captions.tail()) == once
  }

  captions
}

test "opening up an open word changes no other, wherever the piece starts" (seed: u64) {
  var rng = random.new(seed), said = speech()
  (at, settled) = (6, rng.below(7))
  start = at - rng.below(3)
  earlier: List<Text> = [said[..24].join(" "), said[settled..30].join(" ")]
  said[at] = open_up(said[at], edit rng)
  captions = stitch(earlier + [said[start..].join(" ")])
  expect captions.text() == said.join(" ")
  expect captions.tail() == said[max(start, settled)..].join(" ")
}
