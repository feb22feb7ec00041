// Runs a long stream of short pieces, and a few long pieces, through the built package.

import random
import stitcher { Options, Stitcher }
import unicode

// Every piece but the first lacks its first `cut` letters.
fn check_rebuilt(total: Size, piece_size: Size, step: Size, cut: Size) {
  require step > 0, piece_size <= total

  speech = List.filled_by(total, i => "word{i}")
  var captions = Stitcher.new()
  for start in 0..=total - piece_size by step {
    piece = speech[start..start + piece_size].join(" ")
    _ = captions.feed(if start == 0 { piece } else { piece[cut..] })
  }

  if captions.text() != speech.join(" ") { panic("the text wasn't rebuilt from its pieces") }
}

// A long piece scrolls back into the last settled word, and the next closes up a great many words.
fn check_first_words(piece_size: Size, parts: Size) {
  speech = List.filled_by(piece_size, i => "word{i}").join(" ")
  var captions = Stitcher.new()
  for piece in ["quick {speech}", speech, "ick {speech}"] { _ = captions.feed(piece) }
  if captions.text() != "quick {speech}" { panic("scrolling back left a word's ending") }

  closed = "a".repeat(parts)
  captions = Stitcher.new()
  for piece in ["({"a-".repeat(parts)}b c d", "{closed} b c d e"] { _ = captions.feed(piece) }
  if captions.text() != "({closed} b c d e" { panic("the word wasn't closed up") }
}

// Each kind of revision near a piece's start, in a long piece.
fn check_revisions(piece_size: Size, parts: Size) {
  speech = List.filled_by(piece_size, i => "word{i}").join(" ")
  (closed, apart) = ("{"a".repeat(parts)} ", "a ".repeat(parts))
  check_starts(["not {closed}", apart], speech, expected: "not {apart}")
  check_starts(["not {closed}", "", apart], speech, expected: "not {closed}")
  check_starts(["so I um uh ", "I "], speech, expected: "so I ")
  check_starts(["so {"$".repeat(parts)} ", "€ "], speech, expected: "so € ")
}

// Feeds the speech after each of these starts in turn.
fn check_starts(starts: [Text], speech: Str, expected: Str) {
  var captions = Stitcher.new()
  for start in starts { _ = captions.feed(start + speech) }
  if captions.text() != expected + speech { panic("a revision garbled the text") }
}

// Breaks up an open word, corrects a lone sign, removes two words, and breaks up a settled word.
fn revise(edit captions: Stitcher, n: Int) {
  rest = List.filled_by(8, i => "w{n}x{i}").join(" ")
  next = "cannot $ email um uh " + List.filled_by(8, i => "w{n + 1}x{i}").join(" ")
  if n == 0 { _ = captions.feed("cannot $ email um uh {rest}") }
  for start in ["€ e-mail um uh", "can not € e-mail um uh", "mail"] {
    _ = captions.feed("{start} {rest} {next}")
  }

  if not captions.settled.ends_with("cannot € e-") { panic("a revision garbled the long text") }
}

// With the most drafts, a long piece drops them all, and the next tries them all before its gap.
fn check_most_drafts(piece_size: Size) {
  speech = List.filled_by(piece_size, i => "word{i}").join(" ")
  other = speech.replace("word", "other")
  var captions = Stitcher.new(Options { draft_words: 20, min_agreement: 100 })
  for piece in [speech + " noise".repeat(20), "{speech} end", other] { _ = captions.feed(piece) }
  if captions.text() != "{speech} end [...] {other}" { panic("the drafts weren't dropped") }
}

// Says an utterance that's redrafted, and then drops drafts.
fn say(edit captions: Stitcher, n: Int) {
  _ = captions.feed("noise")
  if captions.feed("a{n} b{n} c{n} hoe fur they") is not :redrafted { panic("it wasn't redrafted") }
  if captions.feed("b{n} c{n} d{n}") is not :joined(_) { panic("the drafts weren't dropped") }
  captions.end_utterance()
}

// Scrolls on by a word, and drops the last piece's drafts.
fn scroll(edit captions: Stitcher, n: Int) {
  outcome = captions.feed("w{n} w{n + 1} w{n + 2} x{n} y{n} z{n}")
  if n > 0 and (outcome is not :joined(used) or used.dropped != 3) { panic("it kept drafts") }
}

// Takes `steps` steps three times, and returns the least time, so that a busy machine doesn't
// count.
fn least_time(
  take captions: Stitcher,
  first: Size,
  steps: Size,
  step: fn(edit Stitcher, Int),
) -> Duration {
  var times = List<Duration>()
  for attempt in 0..3 {
    began = Clock.monotonic()
    for n in 0..steps { step(edit captions, first + attempt * steps + n) }
    times.push(Clock.monotonic() - began)
  }

  times.min() else panic("there were three tries")
}

// A step's time mustn't grow with the text so far. `long` is `earlier` steps on from `short`.
fn check_steady(
  what: Str,
  take short: Stitcher,
  take long: Stitcher,
  earlier: Size,
  steps: Size,
  step: fn(edit Stitcher, Int),
) {
  if least_time(long, earlier, steps, step) > least_time(short, 0, steps, step) * 10 {
    panic("{what} slow down as the text grows")
  }
}

fn live_speech(steps: Size, step: fn(edit Stitcher, Int)) -> Stitcher {
  var captions = Stitcher.new(Options { draft_words: 3 })
  for n in 0..steps { step(edit captions, n) }
  captions
}

fn check_steady_live(step: fn(edit Stitcher, Int), earlier: Size = 100_000) {
  (short, long) = (live_speech(0, step), live_speech(earlier, step))
  check_steady("feeds of live speech", short, long, earlier, steps: 200, step: step)
}

fn check_steady_cancels() {
  earlier = 100_000
  (short, long) = (live_speech(0, say), live_speech(earlier, say))
  check_steady("cancels", short, long, earlier, steps: 2_000, step: cancel_noise)
}

fn cancel_noise(edit captions: Stitcher, n: Int) {
  _ = captions.feed("uh{n}")
  if captions.cancel_utterance() != 1 { panic("the noise wasn't removed") }
}

fn check_long_cancel(piece_size: Size) {
  var captions = Stitcher.new()
  _ = captions.feed("noise, ".repeat(piece_size))
  if captions.cancel_utterance() != piece_size or captions.text() != "" {
    panic("the long piece wasn't removed")
  }
}

fn draw_speech(total: Size, first_letter: u32, letters: Size, mark: Str) -> List<Text> {
  var rng = random.new(1)
  List.filled_by(total, _ => {
    letter = Char.of(first_letter + u32(rng.below(letters))) else panic("it isn't a letter")
    "{letter}{mark}"
  })
}

// With no spaces, each join has to look back at the last letter that settled, and no further.
fn check_unspaced(total: Size, first_letter: u32, letters: Size, mark: Str) {
  var captions = Stitcher.new()
  speech = draw_speech(total, first_letter, letters, mark)
  for start in 0..=total - 16 by 4 { _ = captions.feed(speech[start..start + 16].join("")) }

  if captions.text() != speech.join("") { panic("the unspaced text wasn't rebuilt") }
}

// Each step scrolls on by four words.
fn check_steady_unspaced(first_letter: Char, mark: Str) {
  speech = draw_speech(30_000, u32(first_letter), 20, mark)
  earlier = 6_250
  var short = Stitcher.new(), long = Stitcher.new()
  _ = short.feed(speech[..16].join(""))
  _ = long.feed(speech[..4 * earlier + 16].join(""))

  what = "feeds of words like {first_letter}{mark}"
  check_steady(what, short, long, earlier, steps: 200, step: (edit captions, n) => {
    start = 4 * (n + 1)
    if captions.feed(speech[start..start + 16].join("")) is :after_gap { panic("it left a gap") }
  })
}

// Each mark of the letter's script, some that any script can take, and none at all.
fn marks_for(letter: Char) -> List<Text> {
  var marks: List<Text> = ["", "\u{301}", "\u{3099}", "\u{200d}", "\u{fe0f}"]
  for code in 0..0x1_0000 {
    c = Char.of(u32(code)) else continue

    // These would stack all of a piece into one word, which can't overlap the next.
    if c is '\u{17d2}' | '\u{1039}' { continue }
    is_mark = unicode.category(c) is :nonspacing_mark | :spacing_mark
    if is_mark and unicode.script(c) == unicode.script(letter) { marks.push("{c}") }
  }

  marks
}

fn main() {
  // Only in these scripts can letters run on from one word to the next.
  for first_letter in "一あアกກកက".chars {
    for mark in marks_for(first_letter) { check_steady_unspaced(first_letter, mark) }
  }

  check_unspaced(total: 200_000, first_letter: u32('一'), letters: 3_000, mark: "")
  check_unspaced(total: 200_000, first_letter: u32('ก'), letters: 46, mark: "\u{e35}")
  check_first_words(piece_size: 4_000, parts: 200_000)
  check_revisions(piece_size: 4_000, parts: 1_000)
  check_most_drafts(piece_size: 2_000)
  check_steady_live(say)
  check_steady_live(scroll)
  check_steady_live(revise, earlier: 20_000)
  check_steady_cancels()
  check_long_cancel(piece_size: 200_000)
  for cut in [0, 2] {
    check_rebuilt(total: 200_000, piece_size: 16, step: 4, cut: cut)
    check_rebuilt(total: 8_000, piece_size: 4_000, step: 2_000, cut: cut)
  }
}
