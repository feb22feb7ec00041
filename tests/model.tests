// A slow, plain stitcher, which tries every overlap separately and shares no code with the real
// one. It only compares bare words, so case and punctuation can't affect what it chooses.

import stitcher { Options }

// With only four words, random pieces often overlap. Some are the start, middle or end of another.
pub type Word = a | b | ab | bab

// A word as a piece has it. `rest` is its letters and what follows them.
pub data Written { word: Word, opening: Text, rest: Text }

pub type Model {
  earlier: Text = "",  // Everything up to the last gap, end or cancel.
  settled: List<Written> = [],
  tail: List<Written> = [],
  latest: List<Word> = [],
  is_first_kept: Bool = false,
  is_ended: Bool = false,
  utterance_start: Int = 0,  // Where the latest utterance starts in the text.
}

pub fn Model.new() -> Model { Model {} }

pub fn Model.settled_text(self) -> Text { @earlier + spelled(@settled) }

pub fn Model.tail_text(self) -> Text { spelled(@tail) }

pub fn Model.end_utterance(edit self) {
  if @latest.is_empty() { return }
  @earlier += spelled(@settled + @tail)
  @settled = []
  @tail = []
  @is_ended = true
}

pub fn Model.cancel_utterance(edit self) -> Int {
  removed = @tail.size
  @tail = []
  @end_utterance()
  removed
}

pub fn Model.feed(edit self, spellings: [Written], options: Options) {
  piece = bare(spellings)
  if piece.is_empty() { return }
  if piece == @latest {
    if @is_ended { return }
    for k in Int(@is_first_kept)..@tail.size {
      at = piece.size - @tail.size + k
      @tail[k] = if at == 0 { with_opening_of(@tail[k], spellings[0]) } else { spellings[at] }
    }

    return
  }

  @latest = piece
  @is_first_kept = false

  // If nothing is left of the last utterance, the new one takes its place.
  if @is_ended and @earlier.size > @utterance_start {
    @earlier += options.separator
    @utterance_start = @earlier.size
  }

  @is_ended = false

  drafts = min(options.draft_words, @tail.size)
  for dropped in 0..=drafts {
    left = copy @tail[..@tail.size - dropped]
    (i, j) = plain_best(bare(@settled + left), left.size, piece, options) else continue
    @tail = left
    text = bare(@settled + left)
    @join(
      spellings,
      Match { text, settled: @settled.size, start: text.size - i, piece, end: j },
      options,
    )
    return
  }

  firm = bare(@tail[..@tail.size - drafts])
  is_redraft = options.draft_words > 0
    and @settled.is_empty()
    and firm.size < options.min_words
    and piece.first_items(firm.size) == firm

  written = @settled + @tail
  if not written.is_empty() and not is_redraft { @earlier += spelled(written) + options.gap_marker }
  @settled = []
  @tail = spellings
}

// Writes the piece by the first rule that fits.
fn Model.join(edit self, spellings: [Written], found: Match, options: Options) {
  written = @settled + @tail
  if found.broken_open_word() is some(k) {
    @replace_from(k, with_opening_of(written[k], spellings[0]), spellings[1..])
  } else if found.end_of_settled_parts() is some(end) {
    @tail = spellings[end..]
  } else if found.cut_open_word() is some(k) {
    @replace_from(k, written[k], spellings[1..])
    @is_first_kept = true
  } else if found.start < @settled.size {
    @tail = spellings[found.cheapest_division()..]
  } else if found.cuts_word_before() {
    @settled = written[..found.start]
    @tail = spellings[1..]
  } else if (found.closed_row() else found.word_before_removal(options)) is some(k) {
    @replace_from(min(k, found.start), with_opening_of(written[k], spellings[0]), spellings[1..])
  } else {
    @replace_from(found.start, spellings[0], spellings[1..])
  }
}

// Settles the text's first k words, and puts these in place of the others.
fn Model.replace_from(edit self, k: Int, first: Written, rest: [Written]) {
  @settled = (@settled + @tail)[..k]
  @tail = [first] + rest
}

// An overlap of text[start..] with piece[..end]. The text's first `settled` words can't change.
data Match { text: List<Word>, settled: Int, start: Int, piece: List<Word>, end: Int }

fn Match.edits(self) -> Int { plain_edits(@text[@start..], @piece[..@end]) }

// The edits that it takes if the piece's first n words stand for the overlap's words before
// text[k].
fn Match.edits_if_divided(self, k: Int, n: Int) -> Int {
  plain_edits(@text[@start..k], @piece[..n]) + plain_edits(@text[k..], @piece[n..@end])
}

// The last open word that the piece's first words break up.
fn Match.broken_open_word(self) -> Int? {
  if @piece[0] == @text[@start] { return none }
  for k in reverse max(@start, @settled)..@text.size {
    for n in 2..=@end {
      if spells(@piece[..n], @text[k]) and @edits_if_divided(k + 1, n) <= @edits() { return k }
    }
  }

  none
}

// Where the piece's first row ends that breaks up the last settled word.
fn Match.end_of_settled_parts(self) -> Int? {
  if @settled == 0 or @start > @settled { return none }
  for first in 0..@end {
    for end in first + 2..=@piece.size {
      if spells(@piece[first..end], @text[@settled - 1])
          and @edits_if_divided(@settled, min(end, @end)) <= @edits() {
        return end
      }
    }
  }

  none
}

// The open words that the piece's first word could replace.
fn Match.replaced(self) -> List<Int> {
  var found = List<Int>()
  for k in max(@start, @settled)..@text.size {
    if @edits_if_divided(k + 1, 1) == @edits() { found.push(k) }
  }

  found
}

// The last of those that the first word is only the ending of.
fn Match.cut_open_word(self) -> Int? {
  @replaced().filter(k => is_only_ending(@piece[0], @text[k])).max()
}

// How many of the piece's words stand for settled text. A tie goes to the fewest.
fn Match.cheapest_division(self) -> Int {
  costs = List.filled_by(@end + 1, n => @edits_if_divided(@settled, n))
  costs.find_min_by(cost => cost) else panic("there's always a place to divide it")
}

// Whether the first word could be added, and is only the ending of the word before the overlap.
fn Match.cuts_word_before(self) -> Bool {
  @start > 0
    and is_only_ending(@piece[0], @text[@start - 1])
    and 1 + plain_edits(@text[@start..], @piece[1..@end]) == @edits()
}

// Where the first row of open words starts that spells the piece's first word, and ends with one
// that it replaces.
fn Match.closed_row(self) -> Int? {
  var starts = List<Int>()
  for last in @replaced() {
    for first in @settled..=last {
      if spells(@text[first..last + 1], @piece[0]) { starts.push(first) }
    }
  }

  starts.min()
}

// The open word that the piece starts with, if it removes the two after that one.
fn Match.word_before_removal(self, options: Options) -> Int? {
  k = @start - 2
  if k < @settled or @piece[0] != @text[k] or @piece[0] == @text[@start] { return none }
  edits = plain_edits(@text[k..], @piece[..@end])
  if meets(max(@text.size - k, @end), edits, options) { k } else { none }
}

fn spells(row: [Word], whole: Word) -> Bool { row.map(word => word.name).join("") == whole.name }

fn is_only_ending(part: Word, whole: Word) -> Bool {
  part != whole and whole.name.ends_with(part.name)
}

fn with_opening_of(earlier: Written, newer: Written) -> Written {
  if earlier.opening.ends_with(newer.opening) {
    Written { ..newer, opening: earlier.opening }
  } else {
    newer
  }
}

fn plain_best(text: [Word], open: Int, piece: [Word], options: Options) -> (Int, Int)? {
  var accepted = List<(Int, Bool, Int, Int)>()
  for i in 1..=text.size {
    for j in 1..=piece.size {
      edits = plain_edits(text.last_items(i), piece[..j])
      if meets(max(i, j), edits, options) {
        accepted.push(((max(i, j) - edits) * 1000 / (edits + 1), i <= open, i, j))
      }
    }
  }

  (_, _, i, j) = try accepted.max()
  (i, j)
}

fn meets(size: Int, edits: Int, options: Options) -> Bool {
  agreeing = size - edits
  agreeing >= options.min_words and agreeing * 100 / size >= options.min_agreement
}

fn plain_edits(from: [Word], to: [Word]) -> Int {
  var above = List.filled_by(to.size + 1, j => Int(j))
  for i, x in from {
    var row: List<Int> = [i + 1]
    for j, y in to {
      row.push(min(above[j] + Int(x != y), min(above[j + 1], row[j]) + 1))
    }

    above = row
  }

  above[to.size]
}

fn bare(words: [Written]) -> List<Word> { words.map(written => written.word) }

pub fn spelled(words: [Written]) -> Text { words.map(word => word.opening + word.rest).join("") }
