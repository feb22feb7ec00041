// Decides where a piece that's joined is written. The overlap says roughly where, but a piece's
// first words may be cut or revised. The rules for those follow `place`, in the order that it tries
// them, each with the spec function that it's checked against.

import ./distance
import ./overlap { Minimums, Overlap }
import ./rows { Rows }
import ./words

// All but `left_out` hold an open word's place in the text, and the words before that one settle.
pub type Placement =
  // The piece starts in the middle of that word, which stays.
  | cut(Size)
  // The piece starts with that word again, which keeps any opening punctuation that scrolled off.
  // It may be broken up, or closed up with the next words, and words after it may be removed.
  | same_word(Size)
  // The piece starts with another word in that one's place.
  | other_word(Size)
  // This many of the piece's words stand for settled text, and the rest replace the tail.
  | left_out(Size)

// A piece, and the text that it overlaps. Both are keys, and the text has no drafts that were
// dropped. Its open words begin at `tail_start`, and its side of the overlap at `start`.
pub data Join {
  text: [Text],
  tail_start: Size,
  start: Size,
  piece: [Text],
  found: Overlap,
  minimums: Minimums,
}
  where tail_start <= text.size,
    start < text.size and start + found.text_words == text.size,
    1 <= found.piece_words <= piece.size

// Places the piece by the first rule that fits.
pub fn Join.place(self) -> Placement {
  claim match result {
    :cut(at) | :same_word(at) | :other_word(at) => @tail_start <= at < @text.size
    :left_out(count) => count <= @piece.size
  }

  // No rule moves a piece whose overlap is exact.
  claim if @found.edits == 0 and @text[@start..] == @piece[..@found.piece_words] {
    if @start >= @tail_start {
      result == :same_word(@start)
    } else {
      result is :left_out(count) and count == @tail_start - @start
    }
  }

  // Each rule applies just if none before it does.
  claim if @find_broken_open_word() is some(at) {
    result == :same_word(at)
  } else if @find_broken_settled_word() is some(end) {
    result == :left_out(end)
  } else if any at in 0..@text.size { @is_cut_at(at) } {
    result is :cut(last)
      and @is_cut_at(last)
      and every at in last + 1..@text.size { not @is_cut_at(at) }
  } else if @is_settled_word_cut() {
    result == :left_out(1)
  } else if @start < @tail_start {
    (settled, open) = (@text[@start..@tail_start], @text[@tail_start..])
    result is :left_out(count)
      and overlap.is_dividing_point(settled, open, @piece[..@found.piece_words], count)
  } else if @find_same_letters() is some(at) {
    result == :same_word(at)
  } else if @is_removal() {
    result == :same_word(@start - 2)
  } else {
    result == :other_word(@start)
  }

  if @find_broken_open_word() is some(at) { return :same_word(at) }
  if @find_broken_settled_word() is some(end) { return :left_out(end) }
  if @find_cut_open_word() is some(at) { return :cut(at) }
  if @cuts_settled_word() { return :left_out(1) }
  if @count_settled_words() is some(count) { return :left_out(count) }
  if @find_same_letters() is some(at) { return :same_word(at) }
  if @removes_two() { return :same_word(@start - 2) }
  :other_word(@start)
}

// The text's side of the overlap.
fn Join.older(self) -> [Text] { @text[@start..] }

// The piece's side of the overlap.
fn Join.newer(self) -> [Text] { @piece[..@found.piece_words] }

// Finds the last open word that the piece's first words break up, as "e-mail" does "email". The
// overlap may start before it, since two words can as well replace two as one.
fn Join.find_broken_open_word(self) -> Size? {
  claim if result is some(at) { @tail_start <= at < @text.size }
  claim if result is some(at) {
    any count in 0..=@piece.size { @is_broken_at(at, count) }
  }

  claim every at in 0..@text.size {
    every count in 0..=@piece.size {
      if @is_broken_at(at, count) { result is some(last) and at <= last }
    }
  }

  (older, newer) = (@older(), @newer())
  if @found.edits < 2 or older[0] == newer[0] { return none }

  first_open = max(@start, @tail_start)
  (parts, wholes) = (Rows.of(@piece), rows.decomposed(@text[first_open..]))
  var broken: Size? = none
  spec var broken_into = 0
  for count in 2..newer.size + 1 {
    invariant every k in 0..@text.size {
      every n in 0..count {
        if @is_broken_at(k, n) { broken is some(last) and k <= last }
      }
    }

    letters = parts.letters(0, count)
    if not wholes.any(whole => whole.bytes == letters) { continue }

    // One pass serves every word with these letters, however many the overlap has.
    rest = newer[count..]
    steps = distance.steps_between(older, rest)
    spec before = broken
    for at in (broken else first_open)..@text.size {
      invariant if broken is some(last) {
        first_open <= last <= at and last < @text.size and @is_broken_at(last, broken_into)
      }

      invariant if before is some(k) { broken is some(last) and k <= last }
      invariant every k in 0..at {
        if @is_broken_at(k, count) { broken is some(last) and k <= last }
      }

      if wholes[at - first_open].bytes != letters { continue }
      first_edits = distance.between(@text[@start..at + 1], newer[..count])
      rest_edits = distance.to_beginnings(steps, older, at + 1 - @start, rest)[rest.size]
      proof distance.is_symmetric(@text[at + 1..], rest)
      if first_edits + rest_edits <= @found.edits {
        broken = at
        spec broken_into = count
      }
    }
  }

  broken
}

// Whether text[at] is an open word, which the overlap could replace with its parts: the first
// `count` words of the piece. That takes at least two edits.
spec fn Join.is_broken_at(self, at: Int, count: Int) -> Bool {
  max(@start, @tail_start) <= at
    and count >= 2
    and @found.edits >= 2
    and @found.divides_at(@text, @piece, at + 1, count)
    and @text[@start] != @piece[0]
    and rows.spells(@piece, 0, count, @text[at])
}

// Finds the end of the piece's first row of words that breaks up the last settled word, as
// "can not" does "cannot". If the overlap has no open words, it may end before the row does.
fn Join.find_broken_settled_word(self) -> Size? {
  claim if result is some(end) {
    any from in 0..end { @are_settled_parts(from, end) }
  }

  claim every end in 0..=@piece.size {
    every from in 0..end {
      if @are_settled_parts(from, end) { result is not none }
    }
  }

  if @tail_start == 0 or @start > @tail_start or @found.edits == 0 { return none }

  newer = @newer()
  ends = rows.find_ends(@piece, newer.size, @text[@tail_start - 1])
  if ends.is_empty() { return none }

  edits = overlap.edits_by_point(@text[@start..@tail_start], @text[@tail_start..], newer)
  ends.first_where(end => edits[min(end, newer.size)] <= @found.edits)
}

// Whether piece[from..end] are parts of the last settled word, which the overlap could count as the
// end of the settled text. An exact overlap revises no word.
spec fn Join.are_settled_parts(self, from: Int, end: Int) -> Bool {
  @tail_start > 0
    and @found.edits > 0
    and from < @found.piece_words
    and @found.divides_at(@text, @piece, @tail_start, min(end, @found.piece_words))
    and from + 2 <= end
    and rows.spells(@piece, from, end, @text[@tail_start - 1])
}

// Finds the open word that the piece starts in the middle of. It needn't be the overlap's first,
// since the "at" that's left of "at that" agrees with the word before. Looking like an ending isn't
// enough, since the "is" of "is this what" only adds a word to "this what".
fn Join.find_cut_open_word(self) -> Size? {
  claim if result is some(cut) { @is_cut_at(cut) }
  claim every at in 0..@text.size {
    if @is_cut_at(at) { result is some(cut) and at <= cut }
  }

  (older, rest) = (@older(), @newer()[1..])

  // Each word that the overlap has before the cut one takes an edit.
  candidates = older.first_items(@found.edits + 1)
  if not candidates.any(word => words.is_ending_of(@piece[0], word)) { return none }

  steps = distance.steps_between(older, rest)
  for at in reverse max(@start, @tail_start)..@start + candidates.size {
    if not words.is_ending_of(@piece[0], @text[at]) { continue }
    first_edits = distance.between(@text[@start..at + 1], @piece[..1])
    rest_edits = distance.to_beginnings(steps, older, at + 1 - @start, rest)[rest.size]
    if first_edits + rest_edits == @found.edits { return at }
  }

  none
}

// Whether text[at] is an open word, and the overlap would put its own ending in its place.
spec fn Join.is_cut_at(self, at: Int) -> Bool {
  at >= @tail_start
    and @found.puts_first_at(@text, @piece, at)
    and words.is_ending_of(@piece[0], @text[at])
}

// Whether the piece's first word is only the ending of the last settled word, and can be counted as
// added before the tail. That includes a tie, since the "is" that's left of "this is" agrees with
// the word after. An overlap that starts anywhere else pairs such an ending with its word.
fn Join.cuts_settled_word(self) -> Bool {
  claim result == @is_settled_word_cut()

  @start == @tail_start
    and @start > 0
    and @found.edits > 0
    and words.is_ending_of(@piece[0], @text[@start - 1])
    and @found.edits == 1 + distance.between(@older(), @newer()[1..])
}

// Whether the overlap could add the ending of the last settled word straight after that word.
spec fn Join.is_settled_word_cut(self) -> Bool {
  @found.text_words == @text.size - @tail_start
    and @tail_start > 0
    and @found.adds_first(@text, @piece)
    and words.is_ending_of(@piece[0], @text[@tail_start - 1])
}

// If the overlap reaches into settled text, counts the piece's words that stand for it.
fn Join.count_settled_words(self) -> Size? {
  if @start >= @tail_start { return none }
  overlap.dividing_point(@text[@start..@tail_start], @text[@tail_start..], @newer())
}

// Finds the open word that the piece's first word agrees with, or the first of a row that it closes
// up. Either ends with the overlap's first word. If an open word comes before that one, the piece's
// word is never just added, since that overlap would lose to a longer one.
fn Join.find_same_letters(self) -> Size? {
  require @tail_start <= @start

  spec open = @text[@tail_start..@start + 1]

  // Words are only closed up if they're open, and have just the first word's letters.
  claim if @text[@start] == @piece[0] { result == @start }
  claim if result is some(at) { @tail_start <= at <= @start }
  claim if result is some(at) and @text[@start] != @piece[0] {
    rows.spells(open, at - @tail_start, open.size, @piece[0])
  }

  // No such words are missed.
  claim every from in 0..open.size {
    if rows.spells(open, from, open.size, @piece[0]) {
      result is some(at) and @tail_start + from <= at
    }
  }

  if @text[@start] == @piece[0] { return @start }
  @tail_start + try rows.find_start(@text[@tail_start..@start + 1], @piece[0])
}

// Whether the piece's first word is the open word two before the overlap, with two words removed
// after it. The best overlap starts too late then, since replacing one word takes fewer edits.
fn Join.removes_two(self) -> Bool {
  claim result == @is_removal()

  from = @start - 2
  if from < @tail_start or @text[@start] == @piece[0] or @text[from] != @piece[0] { return false }

  edits = distance.between(@text[from..], @newer())
  Overlap { ..@found, text_words: @found.text_words + 2, edits }.meets(@minimums)
}

// Whether the piece's first word isn't the overlap's, but is the open word two before it, and the
// overlap from there meets the minimums too.
spec fn Join.is_removal(self) -> Bool {
  if @found.text_words + 2 > @text.size - @tail_start { return false }
  longer = @text.last_items(@found.text_words + 2)
  size = max(longer.size, @found.piece_words)
  agreeing = size - distance.edit_distance(longer, @piece[..@found.piece_words])
  longer[0] == @piece[0]
    and longer[2] != @piece[0]
    and agreeing >= @minimums.words
    and 100 * agreeing >= @minimums.percent * size
}
