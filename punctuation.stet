// Writes the punctuation where two pieces meet, so that none is lost or doubled.

import unicode
import ./words { char_of, is_ignored, is_letter, letters }

// Spells a word as a newer piece that starts with it does. If that piece has none of the word's
// opening punctuation, or only its ending, the rest has scrolled off, and all of it stays.
pub fn keep_opening(earlier: Str, newer: Str) -> Text {
  claim if has_shorter_opening(newer, earlier) {
    opening_of(result) == opening_of(earlier) and after_opening(result) == after_opening(newer)
  } else {
    result == newer
  }

  claim letters(result) == letters(newer)
  claim keeps_opening(earlier, newer, result)

  // Doing it twice changes nothing more.
  claim is_spelled_as(result, newer)
  claim if is_spelled_as(earlier, newer) { result == earlier } by { utf8_back(result, earlier) }

  (opening, left) = (opening_punctuation(earlier), opening_punctuation(newer))
  (whole, part) = (single_spaced(opening), single_spaced(left))
  if part != whole and whole.ends_with(part) { opening + newer[left.size..] } else { newer }
}

// Writes out a word that's to follow text from another piece. Punctuation that they share, as when
// both include the dash between them, isn't written again. A space is only added if it would
// otherwise run into the word before it, as when "5" corrects the "five" of "2020,five".
pub fn spell_after(preceding: Str, word: Str) -> Text {
  spec unshared = word.bytes[shared_size(preceding, word)..]

  claim result == unshared or result == " " + unshared
  claim letters(result) == letters(word)

  rest = word[shared_size(preceding, word)..]
  proof letters_of_join(word[..shared_size(preceding, word)], rest)
  prove letters(" ").is_empty()
  if runs_into(preceding, rest) { " " + rest } else { rest }
}

// The most bytes of punctuation that the word begins with, and `preceding` ends with. Any run of
// whitespace matches any other, since two pieces may wrap their lines differently.
fn shared_size(preceding: Str, word: Str) -> Size {
  claim word.is_boundary(result) and letters(word.bytes[..result]).is_empty()

  // Nothing is left out that the text doesn't already have there.
  claim unwrapped(utf8_chars(preceding)).ends_with(unwrapped(utf8_chars(word.bytes[..result])))

  (worded, ending) = unicode.split_suffix_where(preceding, is_ignored)
  prove preceding == worded.bytes + ending
  proof unwrapping_keeps_the_end(utf8_chars(worded), utf8_chars(ending))
  closing = single_spaced(ending)
  punctuation = opening_punctuation(word)
  var opening = "", size = 0, shared = 0
  for c in punctuation.chars {
    invariant size + _rest.size == punctuation.size and punctuation.bytes[size..] == _rest
    invariant opening == unwrapped(utf8_chars(word.bytes[..size]))
    invariant word.is_boundary(shared) and letters(word.bytes[..shared]).is_empty()
    invariant closing.ends_with(unwrapped(utf8_chars(word.bytes[..shared])))

    proof utf8_push(word.bytes[..size], Int(c))
    prove word.bytes[..size + c.utf8_size()] == word.bytes[..size] + utf8_of(Int(c))
    push_single_spaced(edit opening, c)
    size += c.utf8_size()
    if closing.ends_with(opening) and is_between_graphemes(word, size) {
      proof utf8_chars_cut(punctuation, size)
      shared = size
    }
  }

  shared
}

// Only whole graphemes are shared, so that a keycap's "#" isn't taken from under its mark.
fn is_between_graphemes(word: Str, at: Size) -> Bool {
  word.is_boundary(at) and unicode.grapheme_start(word, at) == at
}

// Whether a word that's written straight after `preceding` wouldn't be read as a word of its own.
fn runs_into(preceding: Str, word: Str) -> Bool {
  (worded, punctuation) = unicode.split_suffix_where(preceding, c => is_ignored(c))
  if worded.is_empty() or punctuation.chars.any(c => c.is_space()) { return false }

  // Only the last letter matters, and the text before it may be very long.
  ending = preceding.last_bytes(preceding.size - unicode.grapheme_start(worded, worded.size - 1))
  words.split(ending + word).keys.last() != words.key_of(word)
}

// The punctuation before a word's first letter, with any spaces in it.
pub fn opening_punctuation(word: Str) -> Text {
  claim word.starts_with(result) and letters(result).is_empty()
  claim utf8_chars(result) == opening_of(word)

  var found = ""
  for c in word.chars {
    invariant found + _rest == word and letters(found).is_empty()

    if not is_ignored(c) { break }
    proof utf8_push(found, Int(c))
    found.push_char(c)
  }

  proof opening_is(word, utf8_chars(found), utf8_chars(word.bytes[found.size..]))
  found
}

fn single_spaced(text: Str) -> Text {
  claim result == unwrapped(utf8_chars(text))

  var spaced = ""
  for c in text.chars { push_single_spaced(edit spaced, c) }

  spaced
}

fn push_single_spaced(edit text: Text, c: Char) {
  if not c.is_space() { text.push_char(c) } else if not text.ends_with(" ") { text.push(' ') }
}

// The code points before a word's first letter.
pub spec fn opening_of(word: [u8]) -> [Int] {
  codes = utf8_chars(word)
  codes[..codes.find_where(code => is_letter(code)) else codes.size]
}

spec fn after_opening(word: [u8]) -> [Int] { utf8_chars(word)[opening_of(word).size..] }

// Whether a word's opening punctuation is only the ending of another's, if it has any.
spec fn has_shorter_opening(word: [u8], other: [u8]) -> Bool {
  (part, whole) = (unwrapped(opening_of(word)), unwrapped(opening_of(other)))
  part != whole and whole.ends_with(part)
}

// Whether a word is just as a piece has it, apart from opening punctuation that has scrolled off.
pub spec fn is_spelled_as(word: [u8], newer: [u8]) -> Bool {
  word == newer
    or (has_shorter_opening(newer, word) and after_opening(word) == after_opening(newer))
}

// Whether a word still has its earlier opening punctuation, if a newer piece only starts within or
// after it.
pub spec fn keeps_opening(earlier: [u8], newer: [u8], kept: [u8]) -> Bool {
  had = unwrapped(opening_of(earlier))
  not had.ends_with(unwrapped(opening_of(newer))) or unwrapped(opening_of(kept)) == had
}

// The text of these code points, with one space for each run of whitespace.
spec fn unwrapped(codes: [Int]) -> [u8] {
  last = codes.last() else return []
  before = unwrapped(codes[..codes.size - 1])
  c = char_of(last) else return before
  if not c.is_space() { return before + utf8_of(last) }
  if before.ends_with(" ") { before } else { before + " " }
}

proof fn opening_is(word: [u8], opening: [Int], rest: [Int]) {
  require utf8_chars(word) == opening + rest, opening.filter(code => is_letter(code)).is_empty()
  require rest.is_empty() or is_letter(rest[0])

  claim opening_of(word) == opening
}

proof fn unwrapping_keeps_the_end(front: [Int], end: [Int]) {
  claim unwrapped(front + end).ends_with(unwrapped(end))

  if end.size > 0 { unwrapping_keeps_the_end(front, end[..end.size - 1]) }
}

proof fn letters_of_join(a: [u8], b: [u8]) {
  require is_utf8(a)
  claim letters(a + b) == letters(a) + letters(b)
}
