// A row is some words that follow one another. It spells a word if it has just that word's letters,
// as "e" and "mail" spell "email". A piece can close a row up, or break a word up into one.

import unicode

// The letters of every row of some words.
pub type Rows { pub readonly parts: List<Text>, joined: List<u8>, offsets: List<Size> }
  where offsets.size == parts.size + 1
  claim @joined == @parts.join("")
  claim every at, offset in @offsets { offset == @parts[..at].join("").size }

pub fn Rows.of(keys: [Text]) -> Rows {
  claim result.parts == decomposed(keys)

  parts = decomposed(keys)
  var joined = List<u8>(), offsets: List<Size> = [0]
  offsets.reserve(parts.size)
  for at, part in parts {
    invariant joined == parts[..at].join("") and offsets.size == at + 1
    invariant every k, offset in offsets { offset == parts[..k].join("").size }

    joined.extend(part)
    offsets.push(joined.size)
  }

  Rows { parts, joined, offsets }
}

// The letters of the words in from..end. A long row takes no longer than a short one.
pub fn Rows.letters(self, from: Size, end: Size) -> [u8] {
  require from <= end <= @parts.size

  claim result == @parts[from..end].join("")

  proof rows_add_up(@parts, 0, from, end)
  proof rows_add_up(@parts, 0, end, @parts.size)
  @joined[@offsets[from]..@offsets[end]]
}

// The keys, with each accent taken off its letter, since the next key may begin with one.
pub fn decomposed(keys: [Text]) -> List<Text> { keys.map(key => unicode.nfd(key)) }

// Finds where the shortest row starts that ends with the last key, and spells `whole`.
pub fn find_start(keys: [Text], whole: Str) -> Size? {
  claim if result is some(from) { spells(keys, from, keys.size, whole) }
  claim every from in 0..keys.size {
    if spells(keys, from, keys.size, whole) { result is some(found) and from <= found }
  }

  (rows, letters) = (Rows.of(keys), unicode.nfd(whole))
  for from in reverse 0..keys.size {
    if rows.letters(from, keys.size) == letters.bytes { return from }
  }

  none
}

// Finds the end of each row of two or more keys that spells `whole`, and starts among the first
// `starts` of them.
pub fn find_ends(keys: [Text], starts: Size, whole: Str) -> List<Size> {
  require starts <= keys.size

  claim every end in result {
    any from in 0..starts { from + 2 <= end and spells(keys, from, end, whole) }
  }

  claim every from in 0..starts {
    every end in from + 2..=keys.size {
      if spells(keys, from, end, whole) { result.has(end) }
    }
  }

  (rows, letters) = (Rows.of(keys), unicode.nfd(whole))
  var ends = List<Size>()
  for from in 0..starts {
    invariant every end in ends {
      any k in 0..starts { k + 2 <= end and spells(keys, k, end, whole) }
    }

    invariant every k in 0..from {
      every end in k + 2..=keys.size {
        if spells(keys, k, end, whole) { ends.has(end) }
      }
    }

    prove every end in from..=keys.size {
      rows.parts[from..].join("") == rows.parts[from..end].join("") + rows.parts[end..].join("")
    }

    if not rows.letters(from, keys.size).starts_with(letters) { continue }
    spec earlier = ends
    for end in from + 2..keys.size + 1 {
      invariant every k in earlier { ends.has(k) }
      invariant every k in from + 2..end {
        if spells(keys, from, k, whole) { ends.has(k) }
      }

      // Every longer row starts with this one, so if this is too long, they all are.
      prove every k in end..=keys.size {
        rows.parts[from..k].join("") == rows.parts[from..end].join("") + rows.parts[end..k].join("")
      }

      row = rows.letters(from, end)
      if row.size > letters.size { break }
      if row == letters.bytes { ends.push(end) }
    }
  }

  ends
}

// Whether keys[from..end] is a row that spells `whole`.
pub spec fn spells(keys: [Text], from: Int, end: Int, whole: Str) -> Bool {
  0 <= from < end <= keys.size and decomposed(keys)[from..end].join("") == unicode.nfd(whole)
}

proof fn rows_add_up(parts: [Text], from: Int, middle: Int, end: Int) {
  require 0 <= from <= middle <= end <= parts.size

  claim parts[from..end].join("") == parts[from..middle].join("") + parts[middle..end].join("")
}
