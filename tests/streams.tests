// Feeds generated streams of pieces to the package, as a user would.

import random
import stitcher { DraftCount, Options, Percent, Stitcher }

type Few = Int where 1 <= it <= 4

// With only four words, random pieces often overlap. Some are the start, middle or end of another.
type Word = a | b | ab | bab

// What's written between a word's letters, and after them. None ends in a space, which a piece's
// last word would lose.
table Style | inside: Str | after: Str {
  slashed   | ""          | "/"
  listed    | "'"         | ","
  dotted    | "."         | "..."
  dashed    | "\u{ad}"    | "—"
  asked     | "’"         | "?”"
  scanned   | "‘"         | "!"
  acute     | "´"         | ";"
  grave     | "`"         | ":"
  wide      | "＇"        | "。"
}

// Some are the start or the end of another. None is in a Style, so a join never shares them.
table Opening | before: Str {
  plain       | ""
  bracket     | "("
  quote       | "“"
  both        | "(“"
  minus       | "-"
}

data Spelling { word: Word, opening: Opening, style: Style, is_upper: Bool }

// A word as a piece has it. `rest` is its letters and what follows them.
data Written { word: Word, opening: Text, rest: Text }

// The model's time grows with the fourth power of the number of words.
type Piece = List<Spelling> where it.size <= 12
type Pieces = List<Piece> where it.size <= 12

// A piece, and what the speaker does after it.
data Turn { piece: Piece, is_ended: Bool, is_repeated: Bool }
type Turns = List<Turn> where it.size <= 12

// The calls that a recognizer can make, in any order.
type Call = feed(Piece) | repeat | end | cancel
type Calls = List<Call> where it.size <= 24

// A slow, plain stitcher, which tries every overlap separately and shares no code with the real
// one. It only compares bare words, so case and punctuation can't affect what it chooses.
type Model {
  earlier: Text = "",  // Everything up to the last gap, end or cancel.
  settled: List<Written> = [],
  tail: List<Written> = [],
  latest: List<Word> = [],
  is_first_kept: Bool = false,
  is_ended: Bool = false,
  utterance_start: Int = 0,  // Where the latest utterance starts in the text.
}

fn Model.end_utterance(edit self) {
  if @latest.is_empty() { return }
  @earlier += spelled(@settled + @tail)
  @settled = []
  @tail = []
  @is_ended = true
}

fn Model.cancel_utterance(edit self) -> Int {
  removed = @tail.size
  @tail = []
  @end_utterance()
  removed
}

fn Model.feed(edit self, spellings: [Written], options: Options) {
  piece = bare(spellings)
  if piece.is_empty() { return }
  if piece == @latest {
    if @is_ended { return }
    for k in Int(@is_first_kept)..@tail.size {
      at = piece.size - @tail.size + k
      @tail[k] = if at == 0 { with_opening_of(@tail[k], spellings[0]) } else { spellings[at] }
    }

    return
  }

  @latest = piece
  @is_first_kept = false

  // If nothing is left of the last utterance, the new one takes its place.
  if @is_ended and @earlier.size > @utterance_start {
    @earlier += options.separator
    @utterance_start = @earlier.size
  }

  @is_ended = false

  drafts = min(options.draft_words, @tail.size)
  for dropped in 0..=drafts {
    left = copy @tail[..@tail.size - dropped]
    (i, j) = plain_best(bare(@settled + left), left.size, piece, options) else continue
    @tail = left
    text = bare(@settled + left)
    @join(
      spellings,
      Match { text, settled: @settled.size, start: text.size - i, piece, end: j },
      options,
    )
    return
  }

  firm = bare(@tail[..@tail.size - drafts])
  is_redraft = options.draft_words > 0
    and @settled.is_empty()
    and firm.size < options.min_words
    and piece.first_items(firm.size) == firm

  written = @settled + @tail
  if not written.is_empty() and not is_redraft { @earlier += spelled(written) + options.gap_marker }
  @settled = []
  @tail = spellings
}

// Writes the piece by the first rule that fits.
fn Model.join(edit self, spellings: [Written], found: Match, options: Options) {
  written = @settled + @tail
  if found.broken_open_word() is some(k) {
    @replace_from(k, with_opening_of(written[k], spellings[0]), spellings[1..])
  } else if found.end_of_settled_parts() is some(end) {
    @tail = spellings[end..]
  } else if found.cut_open_word() is some(k) {
    @replace_from(k, written[k], spellings[1..])
    @is_first_kept = true
  } else if found.start < @settled.size {
    @tail = spellings[found.cheapest_division()..]
  } else if found.cuts_word_before() {
    @settled = written[..found.start]
    @tail = spellings[1..]
  } else if (found.closed_row() else found.word_before_removal(options)) is some(k) {
    @replace_from(min(k, found.start), with_opening_of(written[k], spellings[0]), spellings[1..])
  } else {
    @replace_from(found.start, spellings[0], spellings[1..])
  }
}

// Settles the text's first k words, and puts these in place of the others.
fn Model.replace_from(edit self, k: Int, first: Written, rest: [Written]) {
  @settled = (@settled + @tail)[..k]
  @tail = [first] + rest
}

// An overlap of text[start..] with piece[..end]. The text's first `settled` words can't change.
data Match { text: List<Word>, settled: Int, start: Int, piece: List<Word>, end: Int }

fn Match.edits(self) -> Int { plain_edits(@text[@start..], @piece[..@end]) }

// The edits that it takes if the piece's first n words stand for the overlap's words before
// text[k].
fn Match.edits_if_divided(self, k: Int, n: Int) -> Int {
  plain_edits(@text[@start..k], @piece[..n]) + plain_edits(@text[k..], @piece[n..@end])
}

// The last open word that the piece's first words break up.
fn Match.broken_open_word(self) -> Int? {
  if @piece[0] == @text[@start] { return none }
  for k in reverse max(@start, @settled)..@text.size {
    for n in 2..=@end {
      if spells(@piece[..n], @text[k]) and @edits_if_divided(k + 1, n) <= @edits() { return k }
    }
  }

  none
}

// Where the piece's first row ends that breaks up the last settled word.
fn Match.end_of_settled_parts(self) -> Int? {
  if @settled == 0 or @start > @settled { return none }
  for first in 0..@end {
    for end in first + 2..=@piece.size {
      if spells(@piece[first..end], @text[@settled - 1])
          and @edits_if_divided(@settled, min(end, @end)) <= @edits() {
        return end
      }
    }
  }

  none
}

// The open words that the piece's first word could replace.
fn Match.replaced(self) -> List<Int> {
  var found = List<Int>()
  for k in max(@start, @settled)..@text.size {
    if @edits_if_divided(k + 1, 1) == @edits() { found.push(k) }
  }

  found
}

// The last of those that the first word is only the ending of.
fn Match.cut_open_word(self) -> Int? {
  @replaced().filter(k => is_only_ending(@piece[0], @text[k])).max()
}

// How many of the piece's words stand for settled text. A tie goes to the fewest.
fn Match.cheapest_division(self) -> Int {
  costs = List.filled_by(@end + 1, n => @edits_if_divided(@settled, n))
  costs.find_min_by(cost => cost) else panic("there's always a place to divide it")
}

// Whether the first word could be added, and is only the ending of the word before the overlap.
fn Match.cuts_word_before(self) -> Bool {
  @start > 0
    and is_only_ending(@piece[0], @text[@start - 1])
    and 1 + plain_edits(@text[@start..], @piece[1..@end]) == @edits()
}

// Where the first row of open words starts that spells the piece's first word, and ends with one
// that it replaces.
fn Match.closed_row(self) -> Int? {
  var starts = List<Int>()
  for last in @replaced() {
    for first in @settled..=last {
      if spells(@text[first..last + 1], @piece[0]) { starts.push(first) }
    }
  }

  starts.min()
}

// The open word that the piece starts with, if it removes the two after that one.
fn Match.word_before_removal(self, options: Options) -> Int? {
  k = @start - 2
  if k < @settled or @piece[0] != @text[k] or @piece[0] == @text[@start] { return none }
  edits = plain_edits(@text[k..], @piece[..@end])
  if meets(max(@text.size - k, @end), edits, options) { k } else { none }
}

fn spells(row: [Word], whole: Word) -> Bool { row.map(word => word.name).join("") == whole.name }

fn is_only_ending(part: Word, whole: Word) -> Bool {
  part != whole and whole.name.ends_with(part.name)
}

fn with_opening_of(earlier: Written, newer: Written) -> Written {
  if earlier.opening.ends_with(newer.opening) {
    Written { ..newer, opening: earlier.opening }
  } else {
    newer
  }
}

fn plain_best(text: [Word], open: Int, piece: [Word], options: Options) -> (Int, Int)? {
  var accepted = List<(Int, Bool, Int, Int)>()
  for i in 1..=text.size {
    for j in 1..=piece.size {
      edits = plain_edits(text.last_items(i), piece[..j])
      if meets(max(i, j), edits, options) {
        accepted.push(((max(i, j) - edits) * 1000 / (edits + 1), i <= open, i, j))
      }
    }
  }

  (_, _, i, j) = try accepted.max()
  (i, j)
}

fn meets(size: Int, edits: Int, options: Options) -> Bool {
  agreeing = size - edits
  agreeing >= options.min_words and agreeing * 100 / size >= options.min_agreement
}

fn plain_edits(from: [Word], to: [Word]) -> Int {
  var above = List.filled_by(to.size + 1, j => Int(j))
  for i, x in from {
    var row: List<Int> = [i + 1]
    for j, y in to {
      row.push(min(above[j] + Int(x != y), min(above[j + 1], row[j]) + 1))
    }

    above = row
  }

  above[to.size]
}

fn bare(words: [Written]) -> List<Word> { words.map(written => written.word) }

fn write(piece: [Spelling]) -> List<Written> {
  var words = List<Written>()
  for i, spelling in piece {
    letters = spelling.word.name.chars.map(c => "{c}").join(spelling.style.inside)
    var rest = if spelling.is_upper { letters.upper_ascii() } else { letters }
    rest.add(spelling.style.after)

    // Without a space, the next word's opening would close this one.
    if piece.get(i + 1) is some(next) and next.opening != :plain { rest.add(" ") }
    words.push(Written { word: spelling.word, opening: spelling.opening.before, rest })
  }

  words
}

fn spelled(words: [Written]) -> Text { words.map(word => word.opening + word.rest).join("") }

fn feed_both(edit captions: Stitcher, edit model: Model, piece: [Spelling]) {
  _ = captions.feed(spelled(write(piece)))
  model.feed(write(piece), captions.options)
  expect_same(captions, model)
}

fn expect_same(captions: Stitcher, model: Model) {
  expect captions.settled == model.earlier + spelled(model.settled)
  expect captions.tail() == spelled(model.tail)
}

test "it agrees with the model" (pieces: Pieces, min_words: Few, min_agreement: Percent) {
  options = Options { min_words, min_agreement }
  var captions = Stitcher.new(options), model = Model {}
  for piece in pieces { feed_both(edit captions, edit model, piece) }
}

test "it agrees with the model on live speech" (
  turns: Turns,
  min_words: Few,
  min_agreement: Percent,
  draft_words: DraftCount,
) {
  options = Options { min_words, min_agreement, draft_words }
  var captions = Stitcher.new(options), model = Model {}
  for turn in turns {
    feed_both(edit captions, edit model, turn.piece)
    if turn.is_ended {
      captions.end_utterance()
      model.end_utterance()
      expect_same(captions, model)
    }

    if turn.is_repeated { feed_both(edit captions, edit model, turn.piece) }
  }
}

test "it agrees with the model when utterances are cancelled" (
  calls: Calls,
  min_words: Few,
  min_agreement: Percent,
  draft_words: DraftCount,
) {
  options = Options { min_words, min_agreement, draft_words }
  var captions = Stitcher.new(options), model = Model {}, latest = List<Spelling>()
  for call in calls {
    match call {
      :feed(piece) => {
        feed_both(edit captions, edit model, piece)
        latest = piece
      }
      :repeat => feed_both(edit captions, edit model, latest)
      :end => {
        captions.end_utterance()
        model.end_utterance()
      }
      :cancel => expect captions.cancel_utterance() == model.cancel_utterance()
    }

    expect_same(captions, model)
  }
}

test "no calls put a separator at the text's start, or straight after another" (
  calls: Calls,
  min_words: Few,
  draft_words: DraftCount,
) {
  var captions = Stitcher.new(Options { min_words, draft_words, min_agreement: 50 })
  for call in calls {
    match call {
      :feed(piece) => _ = captions.feed(spelled(write(piece)))
      :repeat => _ = captions.feed(captions.tail())
      :end => captions.end_utterance()
      :cancel => _ = captions.cancel_utterance()
    }

    expect not captions.text().starts_with("\n") and not captions.text().contains("\n\n")
  }
}

test "case, spaces and punctuation don't change what becomes of a piece" (
  pieces: Pieces,
  min_words: Few,
  min_agreement: Percent,
  seed: u64,
) {
  options = Options { min_words, min_agreement }
  openings = ["", " ", " “", "\n>> ", " (", "¿", " — ", "\u{a0}$"]
  var plain = Stitcher.new(options), styled = Stitcher.new(options), rng = random.new(seed)
  for piece in pieces {
    var text = ""
    for word in write(piece) {
      text.add(openings[rng.below(openings.size)] + spelled([word]))
    }

    expect styled.feed(text) == plain.feed(piece.map(each => each.word.name).join(" "))
    expect letters(styled.settled) == letters(plain.settled)
    expect letters(styled.tail()) == letters(plain.tail())
  }
}

fn letters(text: Str) -> List<Char> { text.lower_ascii().chars.filter(c => c is 'a'..='z') }

test "a speech is rebuilt from captions that often mishear their last word" (seed: u64) {
  var rng = random.new(seed), captions = Stitcher.new()
  speech = List.filled_by(200, i => "word{i}")
  var start = 0, end = 8
  while end < speech.size {
    var caption = copy speech[start..end]
    if rng.below(2) == 0 { caption[caption.size - 1] = "misheard" }
    _ = captions.feed(caption.join(", ").upper_ascii())
    _ = captions.feed(caption.join(" "))

    // The next caption overlaps by at least four words, and may start before this one did.
    start = end - 4 - rng.below(5)
    end += rng.below(6)
  }

  _ = captions.feed(speech[start..].join(" "))
  expect captions.text() == speech.join(" ")
}

test "live speech is rebuilt from utterances that grow, and mishear up to three last words" (
  seed: u64,
) {
  var rng = random.new(seed), captions = Stitcher.new(Options { draft_words: 3 })
  var said = List<Text>()
  for n in 0..12 {
    utterance = List.filled_by(1 + rng.below(16), i => "word{n}x{i}")
    shown_words = if rng.below(2) == 0 { utterance.size } else { 8 }
    for heard in 1..=utterance.size {
      var guess = copy utterance[..heard]
      for at in max(0, heard - rng.below(4))..heard { guess[at] = "noise{at}x{rng.below(2)}" }
      _ = captions.feed(guess.last_items(shown_words).join(" "))
    }

    _ = captions.feed(utterance.last_items(shown_words).join(" "))
    captions.end_utterance()
    said.push(utterance.join(" "))
    expect captions.settled == said.join("\n") and captions.gaps.is_empty()
  }
}

test "noises that are cancelled leave no trace between the remarks" (seed: u64) {
  var rng = random.new(seed), captions = Stitcher.new(Options { draft_words: 3 })
  guesses = ["the", "Uh huh.", "a", "“um, well…”", "uh huh the"]
  remarks = List.filled_by(12, n => "uh huh, the word{n}")
  for remark in remarks {
    for _ in 0..rng.below(3) {
      for _ in 0..rng.below(4) { _ = captions.feed(guesses[rng.below(guesses.size)]) }
      _ = captions.cancel_utterance()
    }

    expect captions.feed(remark) == :started
    captions.end_utterance()
  }

  expect captions.text() == remarks.join("\n") and captions.gaps.is_empty()
}

test "a speech is rebuilt from a ticker that starts and stops anywhere in a word" (seed: u64) {
  var rng = random.new(seed), captions = Stitcher.new(), speech = ""
  separators = [" ", ", ", ".\n", "-", " -- "]
  for i in 0..100 {
    speech.add("Word{i}'s{separators[rng.below(separators.size)]}")
  }

  speech.add("end")

  var start = 0
  while start + 120 < speech.size {
    shown = speech[start..start + 120]
    _ = captions.feed(shown)
    if rng.below(2) == 0 { expect captions.feed(shown) == :repeated }
    expect speech.starts_with(captions.text())
    start += 1 + rng.below(12)
  }

  _ = captions.feed(speech[start..])
  expect captions.text() == speech
}

fn draw_rhyming_speech(edit rng: random.Rng) -> Text {
  var speech = ""
  rhymes = ["t", "at", "hat", "that"]
  for i in 0..30 {
    // The numbers keep a piece from matching in more than one place.
    speech.add("{i} ")
    for _ in 0..=rng.below(3) { speech.add("{rhymes[rng.below(rhymes.size)]} ") }
  }

  speech + "end"
}

test "a speech is rebuilt from a ticker whose words end with their neighbors" (seed: u64) {
  var rng = random.new(seed), captions = Stitcher.new()
  speech = draw_rhyming_speech(edit rng)
  for start in 0..=speech.size - 80 { _ = captions.feed(speech[start..start + 80]) }
  expect captions.text() == speech
}

test "no word is made up when a piece scrolls back, to wherever in a word" (seed: u64) {
  var rng = random.new(seed), captions = Stitcher.new()
  speech = draw_rhyming_speech(edit rng)
  for start in 0..=speech.size - 80 {
    _ = captions.feed(speech[start..start + 80])
    _ = captions.feed(speech[max(0, start - rng.below(12))..start + 80])
    expect speech.starts_with(captions.text())
  }

  expect captions.text() == speech
}

// Each word has up to three punctuation marks at each end, and some have a lone one before them.
fn draw_punctuated_speech(edit rng: random.Rng) -> List<Char> {
  marks = `"'([*-+$#<>“«¿…—.,`.char_list()
  var speech = List<Char>()
  for i in 0..40 {
    if rng.below(4) == 0 { speech.extend([marks[rng.below(marks.size)], ' ']) }
    for _ in 0..rng.below(4) { speech.push(marks[rng.below(marks.size)]) }
    speech.extend("w{i}x".char_list())
    for _ in 0..rng.below(4) { speech.push(marks[rng.below(marks.size)]) }
    speech.push(' ')
  }

  speech + "end".char_list()
}

fn text_of(chars: [Char]) -> Text { chars.map(c => "{c}").join("") }

test "a speech keeps its punctuation on a ticker that moves a few characters at a time" (
  seed: u64,
) {
  var rng = random.new(seed), captions = Stitcher.new(), start = 0
  speech = draw_punctuated_speech(edit rng)
  while start + 120 < speech.size {
    _ = captions.feed(text_of(speech[start..start + 120]))
    start += rng.below(4)
  }

  _ = captions.feed(text_of(speech[start..]))
  expect captions.text() == text_of(speech)
}

test "no letter is doubled or lost when each piece closes up its first word" (seed: u64) {
  var rng = random.new(seed), captions = Stitcher.new()
  breaks = ["", "", "-", " ", ". ", "/"]
  closed = List.filled_by(40, i => "wörd{i}")
  var apart = List<Text>()
  for i in 0..closed.size {
    parts = "ÖRD{i}".chars.map(c => "{breaks[rng.below(breaks.size)]}{c}")
    apart.push("W" + parts.join(""))
  }

  for start in 0..30 {
    _ = captions.feed("{closed[start]} {apart[start + 1..start + 11].join(" ")}")
  }

  expect captions.text() == (closed[..30] + apart[30..]).join(" ")
}

test "a speech keeps just its own punctuation, however each piece is wrapped" (seed: u64) {
  var rng = random.new(seed), captions = Stitcher.new(), speech = List<Text>()
  (marks, spaces) = ([">>", "—", "-", "...", "}"], [" ", "  ", "\n", "\r\n", "\n\t", "\u{a0}"])
  for i in 0..40 {
    for _ in 0..rng.below(3) { speech.push(marks[rng.below(marks.size)]) }
    speech.push(if rng.below(3) == 0 { "\"word{i}\"" } else { "word{i}" })
  }

  for start in 0..=speech.size - 12 {
    shown = speech[start..start + 12].map(part => part + spaces[rng.below(spaces.size)])
    _ = captions.feed(shown.join(""))
  }

  written = captions.text().replace("\u{a0}", " ")
  expect written.words().list().join(" ") == speech.join(" ")
}

test "any text can be fed, and each gap is at a marker" (
  pieces: List<Text>,
  min_agreement: Percent,
  gap_marker: Text,
) {
  var captions = Stitcher.new(Options { min_words: 1, min_agreement, gap_marker }), previous = ""
  for piece in pieces {
    _ = captions.feed(previous + piece)
    previous = piece
  }

  expect captions.gaps.all(at => captions.settled[at..].starts_with(gap_marker))
}
