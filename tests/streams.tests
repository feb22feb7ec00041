// Feeds generated streams of pieces to the package, as a user would.

import random
import stitcher { DraftCount, Options, Percent, Stitcher }
import ./model { Model, Word, Written, spelled }

type Few = Int where 1 <= it <= 4

// What's written between a word's letters, and after them. None ends in a space, which a piece's
// last word would lose.
table Style | inside: Str | after: Str {
  slashed   | ""          | "/"
  listed    | "'"         | ","
  dotted    | "."         | "..."
  dashed    | "\u{ad}"    | "—"
  asked     | "’"         | "?”"
  scanned   | "‘"         | "!"
  acute     | "´"         | ";"
  grave     | "`"         | ":"
  wide      | "＇"        | "。"
}

// Some are the start or the end of another. None is in a Style, so a join never shares them.
table Opening | before: Str {
  plain       | ""
  bracket     | "("
  quote       | "“"
  both        | "(“"
  minus       | "-"
}

data Spelling { word: Word, opening: Opening, style: Style, is_upper: Bool }

// The model's time grows with the fourth power of the number of words.
type Piece = List<Spelling> where it.size <= 12
type Stream = List<Piece> where it.size <= 12

// The other calls that a recognizer can make between two pieces.
type Call = repeat | end | cancel

// Up to three of the calls that are allowed, in any order. It's often none.
fn draw_calls(allowed: [Call], edit rng: random.Rng) -> List<Call> {
  if allowed.is_empty() or rng.below(2) == 0 { return [] }
  List.filled_by(1 + rng.below(3), _ => allowed[rng.below(allowed.size)])
}

fn write(piece: [Spelling]) -> List<Written> {
  var words = List<Written>()
  for i, spelling in piece {
    letters = spelling.word.name.chars.map(c => "{c}").join(spelling.style.inside)
    var rest = if spelling.is_upper { letters.upper_ascii() } else { letters }
    rest.add(spelling.style.after)

    // Without a space, the next word's opening would close this one.
    if piece.get(i + 1) is some(next) and next.opening != :plain { rest.add(" ") }
    words.push(Written { word: spelling.word, opening: spelling.opening.before, rest })
  }

  words
}

fn feed_both(edit captions: Stitcher, edit model: Model, piece: [Spelling]) {
  _ = captions.feed(spelled(write(piece)))
  model.feed(write(piece), captions.options)
  expect_same(captions, model)
}

fn expect_same(captions: Stitcher, model: Model) {
  expect captions.settled == model.settled_text()
  expect captions.tail() == model.tail_text()
}

// Feeds every piece, and follows some with calls that are among `allowed`.
fn expect_agrees(stream: Stream, options: Options, allowed: [Call] = [], seed: u64 = 0) {
  var captions = Stitcher.new(options), model = Model.new(), rng = random.new(seed)
  for piece in stream {
    feed_both(edit captions, edit model, piece)
    for call in draw_calls(allowed, edit rng) {
      match call {
        :repeat => feed_both(edit captions, edit model, piece)
        :end => {
          captions.end_utterance()
          model.end_utterance()
        }
        :cancel => expect captions.cancel_utterance() == model.cancel_utterance()
      }

      expect_same(captions, model)
    }
  }
}

// Most generated streams have only a few words, too few to break one up or remove two.
fn draw_long_stream(seed: u64) -> Stream {
  var rng = random.new(seed)
  List.filled_by(12, _ => List.filled_by(1 + rng.below(6), _ => draw_spelling(edit rng)))
}

fn draw_spelling(edit rng: random.Rng) -> Spelling {
  Spelling {
    word: Word.all[rng.below(Word.all.size)],
    opening: Opening.all[rng.below(Opening.all.size)],
    style: Style.all[rng.below(Style.all.size)],
    is_upper: rng.below(2) == 0,
  }
}

// Ends and cancels keep utterances short, so long runs of plain feeds get streams of their own.
test "plain feeds agree with the model" (
  stream: Stream,
  min_words: Few,
  min_agreement: Percent,
  seed: u64,
) {
  options = Options { min_words, min_agreement }
  expect_agrees(stream, options)
  expect_agrees(draw_long_stream(seed), options)
}

test "live speech agrees with the model" (
  stream: Stream,
  min_words: Few,
  min_agreement: Percent,
  draft_words: DraftCount,
  seed: u64,
) {
  options = Options { min_words, min_agreement, draft_words }
  expect_agrees(stream, options, [:repeat], seed)
  expect_agrees(stream, options, [:repeat, :end], seed)
  expect_agrees(stream, options, Call.all, seed)
  expect_agrees(draw_long_stream(seed), options, Call.all, seed)
}

test "no calls put a separator at the text's start, or straight after another" (
  stream: Stream,
  min_words: Few,
  draft_words: DraftCount,
  seed: u64,
) {
  var captions = Stitcher.new(Options { min_words, draft_words, min_agreement: 50 })
  var rng = random.new(seed)
  for piece in stream {
    _ = captions.feed(spelled(write(piece)))
    expect not has_blank_line(captions.text())
    for call in draw_calls(Call.all, edit rng) {
      match call {
        :repeat => _ = captions.feed(captions.tail())
        :end => captions.end_utterance()
        :cancel => _ = captions.cancel_utterance()
      }

      expect not has_blank_line(captions.text())
    }
  }
}

fn has_blank_line(text: Str) -> Bool { text.starts_with("\n") or text.contains("\n\n") }

test "case, spaces and punctuation don't change what becomes of a piece" (
  stream: Stream,
  min_words: Few,
  min_agreement: Percent,
  seed: u64,
) {
  options = Options { min_words, min_agreement }
  openings = ["", " ", " “", "\n>> ", " (", "¿", " — ", "\u{a0}$"]
  var plain = Stitcher.new(options), styled = Stitcher.new(options), rng = random.new(seed)
  for piece in stream {
    var text = ""
    for word in write(piece) {
      text.add(openings[rng.below(openings.size)] + spelled([word]))
    }

    expect styled.feed(text) == plain.feed(piece.map(each => each.word.name).join(" "))
    expect letters(styled.settled) == letters(plain.settled)
    expect letters(styled.tail()) == letters(plain.tail())
  }
}

fn letters(text: Str) -> List<Char> { text.lower_ascii().chars.filter(c => c is 'a'..='z') }

test "a speech is rebuilt from captions that often mishear their last word" (seed: u64) {
  var rng = random.new(seed), captions = Stitcher.new()
  speech = List.filled_by(200, i => "word{i}")
  var start = 0, end = 8
  while end < speech.size {
    var caption = copy speech[start..end]
    if rng.below(2) == 0 { caption[caption.size - 1] = "misheard" }
    _ = captions.feed(caption.join(", ").upper_ascii())
    _ = captions.feed(caption.join(" "))

    // The next caption overlaps by at least four words, and may start before this one did.
    start = end - 4 - rng.below(5)
    end += rng.below(6)
  }

  _ = captions.feed(speech[start..].join(" "))
  expect captions.text() == speech.join(" ")
}

test "live speech is rebuilt from utterances that grow, and mishear up to three last words" (
  seed: u64,
) {
  var rng = random.new(seed), captions = Stitcher.new(Options { draft_words: 3 })
  var said = List<Text>()
  for n in 0..12 {
    utterance = List.filled_by(1 + rng.below(16), i => "word{n}x{i}")
    shown_words = if rng.below(2) == 0 { utterance.size } else { 8 }
    for heard in 1..=utterance.size {
      var guess = copy utterance[..heard]
      for at in max(0, heard - rng.below(4))..heard { guess[at] = "noise{at}x{rng.below(2)}" }
      _ = captions.feed(guess.last_items(shown_words).join(" "))
    }

    _ = captions.feed(utterance.last_items(shown_words).join(" "))
    captions.end_utterance()
    said.push(utterance.join(" "))
    expect captions.settled == said.join("\n") and captions.gaps.is_empty()
  }
}

test "noises that are cancelled leave no trace between the remarks" (seed: u64) {
  var rng = random.new(seed), captions = Stitcher.new(Options { draft_words: 3 })
  guesses = ["the", "Uh huh.", "a", "“um, well…”", "uh huh the"]
  remarks = List.filled_by(12, n => "uh huh, the word{n}")
  for remark in remarks {
    for _ in 0..rng.below(3) {
      for _ in 0..rng.below(4) { _ = captions.feed(guesses[rng.below(guesses.size)]) }
      _ = captions.cancel_utterance()
    }

    expect captions.feed(remark) == :started
    captions.end_utterance()
  }

  expect captions.text() == remarks.join("\n") and captions.gaps.is_empty()
}

test "a speech is rebuilt from a ticker that starts and stops anywhere in a word" (seed: u64) {
  var rng = random.new(seed), captions = Stitcher.new(), speech = ""
  separators = [" ", ", ", ".\n", "-", " -- "]
  for i in 0..100 {
    speech.add("Word{i}'s{separators[rng.below(separators.size)]}")
  }

  speech.add("end")

  var start = 0
  while start + 120 < speech.size {
    shown = speech[start..start + 120]
    _ = captions.feed(shown)
    if rng.below(2) == 0 { expect captions.feed(shown) == :repeated }
    expect speech.starts_with(captions.text())
    start += 1 + rng.below(12)
  }

  _ = captions.feed(speech[start..])
  expect captions.text() == speech
}

fn draw_rhyming_speech(edit rng: random.Rng) -> Text {
  var speech = ""
  rhymes = ["t", "at", "hat", "that"]
  for i in 0..30 {
    // The numbers keep a piece from matching in more than one place.
    speech.add("{i} ")
    for _ in 0..=rng.below(3) { speech.add("{rhymes[rng.below(rhymes.size)]} ") }
  }

  speech + "end"
}

test "a speech is rebuilt from a ticker whose words end with their neighbors" (seed: u64) {
  var rng = random.new(seed), captions = Stitcher.new()
  speech = draw_rhyming_speech(edit rng)
  for start in 0..=speech.size - 80 { _ = captions.feed(speech[start..start + 80]) }
  expect captions.text() == speech
}

test "no word is made up when a piece scrolls back, to wherever in a word" (seed: u64) {
  var rng = random.new(seed), captions = Stitcher.new()
  speech = draw_rhyming_speech(edit rng)
  for start in 0..=speech.size - 80 {
    _ = captions.feed(speech[start..start + 80])
    _ = captions.feed(speech[max(0, start - rng.below(12))..start + 80])
    expect speech.starts_with(captions.text())
  }

  expect captions.text() == speech
}

// Each word has up to three punctuation marks at each end, and some have a lone one before them.
fn draw_punctuated_speech(edit rng: random.Rng) -> List<Char> {
  marks = `"'([*-+$#<>“«¿…—.,`.char_list()
  var speech = List<Char>()
  for i in 0..40 {
    if rng.below(4) == 0 { speech.extend([marks[rng.below(marks.size)], ' ']) }
    for _ in 0..rng.below(4) { speech.push(marks[rng.below(marks.size)]) }
    speech.extend("w{i}x".char_list())
    for _ in 0..rng.below(4) { speech.push(marks[rng.below(marks.size)]) }
    speech.push(' ')
  }

  speech + "end".char_list()
}

fn text_of(chars: [Char]) -> Text { chars.map(c => "{c}").join("") }

test "a speech keeps its punctuation on a ticker that moves a few characters at a time" (
  seed: u64,
) {
  var rng = random.new(seed), captions = Stitcher.new(), start = 0
  speech = draw_punctuated_speech(edit rng)
  while start + 120 < speech.size {
    _ = captions.feed(text_of(speech[start..start + 120]))
    start += rng.below(4)
  }

  _ = captions.feed(text_of(speech[start..]))
  expect captions.text() == text_of(speech)
}

test "no letter is doubled or lost when each piece closes up its first word" (seed: u64) {
  var rng = random.new(seed), captions = Stitcher.new()
  breaks = ["", "", "-", " ", ". ", "/"]
  closed = List.filled_by(40, i => "wörd{i}")
  var apart = List<Text>()
  for i in 0..closed.size {
    parts = "ÖRD{i}".chars.map(c => "{breaks[rng.below(breaks.size)]}{c}")
    apart.push("W" + parts.join(""))
  }

  for start in 0..30 {
    _ = captions.feed("{closed[start]} {apart[start + 1..start + 11].join(" ")}")
  }

  expect captions.text() == (closed[..30] + apart[30..]).join(" ")
}

test "a speech keeps just its own punctuation, however each piece is wrapped" (seed: u64) {
  var rng = random.new(seed), captions = Stitcher.new(), speech = List<Text>()
  (marks, spaces) = ([">>", "—", "-", "...", "}"], [" ", "  ", "\n", "\r\n", "\n\t", "\u{a0}"])
  for i in 0..40 {
    for _ in 0..rng.below(3) { speech.push(marks[rng.below(marks.size)]) }
    speech.push(if rng.below(3) == 0 { "\"word{i}\"" } else { "word{i}" })
  }

  for start in 0..=speech.size - 12 {
    shown = speech[start..start + 12].map(part => part + spaces[rng.below(spaces.size)])
    _ = captions.feed(shown.join(""))
  }

  written = captions.text().replace("\u{a0}", " ")
  expect written.words().list().join(" ") == speech.join(" ")
}

test "any text can be fed, and each gap is at a marker" (
  pieces: List<Text>,
  min_agreement: Percent,
  gap_marker: Text,
) {
  var captions = Stitcher.new(Options { min_words: 1, min_agreement, gap_marker }), previous = ""
  for piece in pieces {
    _ = captions.feed(previous + piece)
    previous = piece
  }

  expect captions.gaps.all(at => captions.settled[at..].starts_with(gap_marker))
}
