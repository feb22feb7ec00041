// Revises a speech near the start of a piece. These tests know what was said, and none of the rules
// for a join, so they can't share a rule's mistake as the model and the claims do.

import random
import stitcher { Options, Stitcher }

// The words all differ, but each ends as the others start, so a part can look like an ending.
fn speech() -> List<Text> { List.filled_by(40, i => "xö{i}yx") }

// Breaks a word into two or three parts, and may change its case.
fn break_up(word: Str, edit rng: random.Rng) -> Text {
  breaks = ["-", " ", ". ", ":"]
  var letters = word.chars.map(c => "{c}")
  for _ in 0..=rng.below(2) {
    letters[rng.below(letters.size - 1)].add(breaks[rng.below(breaks.size)])
  }

  if rng.below(2) == 0 { letters.join("") } else { letters.join("").upper_ascii() }
}

// Feeds each piece twice, since that mustn't matter.
fn stitch(pieces: [Text], options: Options = Options {}) -> Stitcher {
  var captions = Stitcher.new(options)
  for piece in pieces {
    _ = captions.feed(piece)
    once = (copy captions.settled, captions.tail())
    expect captions.feed(piece) == :repeated
    expect (captions.settled, captions.tail()) == once
  }

  captions
}

test "breaking up an open word changes no other, wherever the piece starts" (seed: u64) {
  var rng = random.new(seed), said = speech()
  (at, settled) = (6, rng.below(7))
  start = at - rng.below(3)
  earlier: List<Text> = [said[..24].join(" "), said[settled..30].join(" ")]
  said[at] = break_up(said[at], edit rng)
  captions = stitch(earlier + [said[start..].join(" ")])
  expect captions.text() == said.join(" ")
  expect captions.tail() == said[max(start, settled)..].join(" ")
}

test "breaking up a settled word changes nothing, wherever the piece starts" (seed: u64) {
  var rng = random.new(seed), said = speech()
  (settled, at) = (20, 19 - rng.below(3))

  // The whole tail may be drafts that are dropped, which leaves only settled words to overlap. Then
  // only the last of them can safely be broken up, as README.md says.
  is_misheard = at == settled - 1 and rng.below(2) == 0
  tail = if is_misheard { "uh um er" } else { said[settled..].join(" ") }
  start = at - if is_misheard { 3 + rng.below(3) } else { rng.below(4) }
  earlier: List<Text> = ["{said[..settled].join(" ")} {tail}", tail]
  said[at] = break_up(said[at], edit rng)
  captions = stitch(earlier + [said[start..].join(" ")], Options { draft_words: 3 })
  expect captions.text() == speech().join(" ")
}

test "a revision that's up to two words shorter changes no other word" (seed: u64) {
  var rng = random.new(seed), heard = speech()
  (start, settled) = (6, rng.below(7))
  (at, added) = (start + 1 + rng.below(3), List.filled_by(rng.below(3), i => "new{i}"))
  said = heard[..at] + added + heard[at + added.size + rng.below(3)..]
  captions = stitch([heard[..24].join(" "), heard[settled..30].join(" "), said[start..].join(" ")])
  expect captions.text() == said.join(" ")
  expect captions.tail() == said[start..].join(" ")
}

// The first of a run of letters in each script that has no spaces.
const unspaced_scripts: List<Char> = "一ぁァกດកက".char_list()

// Words of such a script, with a number as the seventh.
fn unspaced_speech(first_letter: Char, number: Str, mark: Str = "") -> List<Text> {
  List.filled_by(20, i => {
    letter = Char.of(u32(first_letter) + u32(i)) else panic("it isn't a letter")
    if i == 6 { number } else { "{letter}{mark}" }
  })
}

test "an open number has its newest sign in any script, wherever the piece starts" (seed: u64) {
  var rng = random.new(seed)
  signs = ["", "+", "-", "−", "±", ">", "$", "¥", "฿", "->", "-€"]
  (older, newer) = (signs[rng.below(signs.size)], signs[rng.below(signs.size)])
  (digits, start) = (["5", "1,000", "２５"][rng.below(3)], rng.below(7))
  has_scrolled_off = start == 6 and older.ends_with(newer)
  for script in unspaced_scripts {
    heard = unspaced_speech(script, older + digits)
    said = unspaced_speech(script, newer + digits)
    captions =
      stitch([heard[..12].join(""), heard[rng.below(7)..15].join(""), said[start..].join("")])
    expect captions.text() == if has_scrolled_off { heard.join("") } else { said.join("") }
  }
}

test "text without spaces keeps every sign on a ticker that scrolls both ways" (seed: u64) {
  var rng = random.new(seed), pieces = List<Text>()
  signs = List.filled_by(1 + rng.below(3), _ => ["-", "$", ">", "，", "("][rng.below(5)])
  mark = ["", "\u{301}", "\u{e35}", "\u{3099}", "\u{fe0f}"][rng.below(5)]
  script = unspaced_scripts[rng.below(unspaced_scripts.size)]
  said = unspaced_speech(script, signs.join("") + "25", mark).join("")
  chars = said.chars.map(c => "{c}")
  for start in 0..chars.size / 2 {
    for from in [start, max(0, start - rng.below(8))] { pieces.push(chars[from..].join("")) }
  }

  expect stitch(pieces).text() == said
}

test "a lone sign is the newest one, however often it's corrected or scrolled over" (seed: u64) {
  var rng = random.new(seed), said = speech(), sign = 0
  (signs, spaces) = (["$", ">>", "€", "+", "-", "−", "±"], [" ", "  ", "\n", "\u{a0}"])
  (word, space) = (said[6], spaces[rng.below(spaces.size)])
  var pieces = List<Text>()
  for n in 0..6 {
    // The second piece starts at the sign and corrects it, or else the first sign would settle.
    if n <= 1 or rng.below(2) == 0 { sign = (sign + 1 + rng.below(signs.size - 1)) % signs.size }
    said[6] = "{signs[sign]}{space}{word}"
    start = if n <= 1 { 6 * n } else { 6 - rng.below(3) }
    pieces.push(said[start..20 + n].join(" "))
    expect stitch(pieces).text() == said[..20 + n].join(" ")
  }
}
