// Chooses the best overlap between the end of a text and the start of a piece.

import ./distance { edit_distance }

pub type WordCount = Int where it >= 1
pub type Percent = Int where 1 <= it <= 100

// The last text_words of the text and the first piece_words of the piece are the same, apart from
// `edits` words that were replaced, added or removed. That's once `dropped` drafts have been taken
// off the text's end, and they count toward nothing else. So each method here takes the text
// without them.
pub data Overlap { text_words: Size, piece_words: Size, edits: Size, dropped: Size = 0 }

// How many words of an overlap have to agree, and what share of its longer side.
pub data Minimums { words: WordCount, percent: Percent }

internal fn Overlap.meets(self, minimums: Minimums) -> Bool {
  // The claims on a join share this test, so it's pinned down here from the side of the edits.
  spec size = max(@text_words, @piece_words)
  claim result == (@edits <= min(size - minimums.words, size * (100 - minimums.percent) / 100))

  @agreeing() >= minimums.words and 100 * @agreeing() >= minimums.percent * @longer_side()
}

fn Overlap.longer_side(self) -> Int { max(@text_words, @piece_words) }

fn Overlap.agreeing(self) -> Int { @longer_side() - @edits }

// The mean length of the runs of agreeing words, in thousandths of a word. A score that grew with
// length alone would lay one screen of similar lines over another, and lose the first as corrected.
// One that went by agreement alone would prefer two words that match by chance to a long overlap
// with one correction.
fn Overlap.score(self) -> i128 { 1000 * i128(@agreeing()) / (@edits + 1) }

// A tie goes to the longer overlap, so that a piece's first word can correct a word of the text,
// and isn't just added after it. But one within the last open_words comes first: a settled word
// can't be corrected, so the piece's word would be dropped on a guess.
internal fn Overlap.rank(self, open_words: Size) -> (i128, Bool, Int, Int) {
  (@score(), @text_words <= open_words, @text_words, @piece_words)
}

// Whether the overlap is one that this text and this piece really have.
internal spec fn Overlap.is_between(self, text: [Text], piece: [Text]) -> Bool {
  @text_words <= text.size
    and @piece_words <= piece.size
    and @edits == edit_distance(text[text.size - @text_words..], piece[..@piece_words])
}

// Whether the edits can be made so that the piece's first word is all that's left of the overlap's
// words up to and including text[at]. It then takes that word's place.
internal spec fn Overlap.puts_first_at(self, text: [Text], piece: [Text], at: Int) -> Bool {
  0 <= text.size - @text_words <= at < text.size
    and 1 <= @piece_words <= piece.size
    and @edits
      == edit_distance(text[text.size - @text_words..at + 1], piece[..1])
        + edit_distance(text[at + 1..], piece[1..@piece_words])
}

// Whether the edits can be made so that the piece's first word is added before the overlap's words.
internal spec fn Overlap.adds_first(self, text: [Text], piece: [Text]) -> Bool {
  @text_words <= text.size
    and 1 <= @piece_words <= piece.size
    and @edits == 1 + edit_distance(text[text.size - @text_words..], piece[1..@piece_words])
}

// Whether it takes no more edits if the piece's first `count` words stand for the overlap's words
// before text[at].
internal spec fn Overlap.divides_at(
  self,
  text: [Text],
  piece: [Text],
  at: Int,
  count: Int,
) -> Bool {
  start = text.size - @text_words
  0 <= start <= at <= text.size
    and 0 <= count <= @piece_words <= piece.size
    and edits_if_divided(text[start..at], text[at..], piece[..@piece_words], count) <= @edits
}

// Returns the best overlap that meets the minimums, or none if there isn't one. The last open_words
// of the text can still be corrected. The time that it takes doesn't grow with a long text.
pub fn find_best(text: [Text], open_words: Size, piece: [Text], minimums: Minimums) -> Overlap? {
  claim if result is some(found) { found.is_between(text, piece) and found.meets(minimums) }
  claim every other: Overlap {
    if other.is_between(text, piece) and other.meets(minimums) {
      result is some(found) and other.rank(open_words) <= found.rank(open_words)
    }
  }

  // A longer ending would fall short of the agreement even if the whole piece agreed with it.
  reach = 100 * piece.size / minimums.percent
  search(text.last_items(reach), open_words, piece, minimums)
}

fn search(text: [Text], open_words: Size, piece: [Text], minimums: Minimums) -> Overlap? {
  claim if result is some(found) { found.is_between(text, piece) and found.meets(minimums) }
  claim every other: Overlap {
    if other.is_between(text, piece) and other.meets(minimums) {
      result is some(found) and other.rank(open_words) <= found.rank(open_words)
    }
  }

  steps = distance.steps_between(text, piece)
  var best: Overlap? = none
  for text_words in 0..text.size + 1 {
    distances = distance.to_beginnings(steps, text, text.size - text_words, piece)
    for piece_words, edits in distances {
      invariant every other: Overlap {
        if (other.text_words, other.piece_words) < (text_words, piece_words)
            and other.is_between(text, piece)
            and other.meets(minimums) {
          best is some(found) and other.rank(open_words) <= found.rank(open_words)
        }
      }

      candidate = Overlap { text_words, piece_words, edits }
      if not candidate.meets(minimums) { continue }
      if best is some(found) and candidate.rank(open_words) <= found.rank(open_words) { continue }
      best = candidate
    }
  }

  best
}

// `revised` is a new wording of `first` followed by `second`. Returns how many of its words stand
// for `first`. A word that could go with either part goes with `second`.
pub fn dividing_point(first: [Text], second: [Text], revised: [Text]) -> Size {
  claim result <= revised.size
  claim is_dividing_point(first, second, revised, result)
  claim if revised == first + second { result == first.size } by {
    distance.zero_is_exact(first, revised[..first.size])
    distance.zero_is_exact(revised[first.size..], second)
  }

  edits = edits_by_point(first, second, revised)
  var best = 0
  for at in 1..edits.size {
    invariant every k in 0..at { edits[k] >= edits[best] }
    invariant every k in 0..best { edits[k] > edits[best] }

    if edits[at] < edits[best] { best = at }
  }

  best
}

// Returns how many edits it takes if none of `revised` stands for `first`, if one word does, and so
// on.
pub fn edits_by_point(first: [Text], second: [Text], revised: [Text]) -> List<Int> {
  claim result.size == revised.size + 1
  claim every at, edits in result { edits == edits_if_divided(first, second, revised, at) }

  first_edits = distance.to_beginnings(distance.steps_between(first, revised), first, 0, revised)
  steps = distance.steps_between(revised, second)
  var edits = List<Int>()
  for at in 0..revised.size + 1 {
    edits.push(first_edits[at] + distance.to_beginnings(steps, revised, at, second)[second.size])
  }

  edits
}

// Whether no other point takes fewer edits, and every earlier one takes more.
pub spec fn is_dividing_point(first: [Text], second: [Text], revised: [Text], point: Int) -> Bool {
  if point < 0 or point > revised.size { return false }
  fewest = edits_if_divided(first, second, revised, point)
  every at in 0..=revised.size {
    edits_if_divided(first, second, revised, at) >= if at < point { fewest + 1 } else { fewest }
  }
}

pub spec fn edits_if_divided(first: [Text], second: [Text], revised: [Text], at: Int) -> Int {
  require 0 <= at <= revised.size

  edit_distance(first, revised[..at]) + edit_distance(revised[at..], second)
}
