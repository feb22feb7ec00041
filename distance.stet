// Finds the edit distance from every ending of a text to every beginning of a piece.
//
// The usual table of edit distances would have to be filled in again for each place where the
// ending may start. But neighboring cells differ by -1, 0 or 1, and as the start moves, that
// difference only ever moves one way. So the two starts at which it changes describe it in all of
// those tables, and one pass does for them all. The idea is Tiskin's semi-local string comparison.

// The fewest words that have to be replaced, added or removed to turn a into b.
pub spec fn edit_distance(a: [Text], b: [Text]) -> Int {
  claim max(a.size - b.size, b.size - a.size) <= result <= max(a.size, b.size)
  decreases a.size + b.size

  if a.size == 0 or b.size == 0 { return a.size + b.size }
  (i, j) = (a.size - 1, b.size - 1)
  paired = edit_distance(a[..i], b[..j]) + if a[i] == b[j] { 0 } else { 1 }
  min(paired, min(edit_distance(a[..i], b), edit_distance(a, b[..j])) + 1)
}

// How one more word changes a distance, which depends on where in the text the comparison starts.
pub type Step { low: Size, high: Size } where low <= high

// A word of the piece adds this to the distance, and a word of the text subtracts it.
pub fn Step.change(self, start: Int) -> Int {
  if start < @low { -1 } else if start < @high { 0 } else { 1 }
}

// Whether steps[j] takes the distance between any ending of the text and piece[..j] to the distance
// with piece[..j + 1].
pub spec fn describes(steps: [Step], text: [Text], piece: [Text]) -> Bool {
  steps.size == piece.size
    and every j in 0..piece.size { is_down(steps[j], text, text.size, piece, j) }
}

// Takes time in proportion to text.size * piece.size, and memory in proportion to their sum.
pub fn steps_between(text: [Text], piece: [Text]) -> List<Step> {
  claim describes(result, text, piece)

  var across = List.filled_by(text.size, i => Step { low: i + 1, high: i + 1 })
  var steps = List<Step>()
  for j, word in piece {
    // `across` is the row of the table that's above this word of the piece.
    invariant every i in 0..text.size { is_across(across[i], text, i, piece, j) }

    var down = Step { low: 0, high: 0 }
    for i in 0..text.size {
      // `down` is the left side of the cell that's crossed next.
      invariant across.size == text.size and is_down(down, text, i, piece, j)

      // The steps before i have moved down past this word of the piece.
      invariant every k in 0..i { is_across(across[k], text, k, piece, j + 1) }

      // The rest haven't yet.
      invariant every k in i..text.size { is_across(across[k], text, k, piece, j) }

      // The heart of the proof: the steps into a cell decide the steps out of it, for every start.
      proof crossing_is_right(across[i], down, text, i, piece, j)
      (across[i], down) = cross_cell(across[i], down, text[i] == word)
    }

    steps.push(down)
  }

  steps
}

// Takes the steps along a cell's top and left sides, and returns those along its bottom and right.
fn cross_cell(top: Step, left: Step, words_agree: Bool) -> (Step, Step) {
  if words_agree { return (left, top) }
  bottom = Step { low: max(left.low, min(left.high, top.high)), high: max(left.high, top.high) }
  right = Step { low: min(top.low, left.low), high: max(top.low, min(top.high, left.low)) }
  (bottom, right)
}

// Returns the distance from text[start..] to each beginning of the piece, from the empty one up.
pub fn to_beginnings(steps: [Step], text: [Text], start: Size, piece: [Text]) -> List<Int> {
  proved require start <= text.size, describes(steps, text, piece)
  claim result.size == piece.size + 1
  claim every j in 0..=piece.size { result[j] == edit_distance(text[start..], piece[..j]) }

  var distances: List<Int> = [text.size - start]
  for j in 0..piece.size { distances.push(distances[j] + steps[j].change(start)) }

  distances
}

// Returns the distance from the whole text to the whole piece.
pub fn between(text: [Text], piece: [Text]) -> Int {
  claim result == edit_distance(text, piece)

  to_beginnings(steps_between(text, piece), text, 0, piece)[piece.size]
}

// Whether the step is what piece[j] adds, against the text up to i.
pub spec fn is_down(step: Step, text: [Text], i: Int, piece: [Text], j: Int) -> Bool {
  0 <= i <= text.size and 0 <= j < piece.size and step.high <= i and every start in 0..=i {
    edit_distance(text[start..i], piece[..j + 1])
      == edit_distance(text[start..i], piece[..j]) + step.change(start)
  }
}

// Whether the step is what text[i] takes away, against the piece up to j.
spec fn is_across(step: Step, text: [Text], i: Int, piece: [Text], j: Int) -> Bool {
  0 <= i < text.size and 0 <= j <= piece.size and step.high <= i + 1 and every start in 0..=i {
    edit_distance(text[start..i + 1], piece[..j])
      == edit_distance(text[start..i], piece[..j]) - step.change(start)
  }
}

pub proof fn is_symmetric(a: [Text], b: [Text]) {
  claim edit_distance(a, b) == edit_distance(b, a)
  decreases a.size + b.size

  if a.size > 0 and b.size > 0 {
    is_symmetric(a[..a.size - 1], b[..b.size - 1])
    is_symmetric(a[..a.size - 1], b)
    is_symmetric(a, b[..b.size - 1])
  }
}

pub proof fn zero_is_exact(a: [Text], b: [Text]) {
  claim (edit_distance(a, b) == 0) == (a == b)

  if a.size > 0 and b.size > 0 { zero_is_exact(a[..a.size - 1], b[..b.size - 1]) }
}

proof fn crossing_is_right(top: Step, left: Step, text: [Text], i: Int, piece: [Text], j: Int) {
  require is_across(top, text, i, piece, j), is_down(left, text, i, piece, j)
  claim is_across(cross_cell(top, left, text[i] == piece[j]).0, text, i, piece, j + 1)
  claim is_down(cross_cell(top, left, text[i] == piece[j]).1, text, i + 1, piece, j)
}
