// Splits a piece of text into words, and says which words count as the same.

import unicode
import extra/ucd/breaks

// The words of a piece. Two words agree if their keys are equal. A spelling is a word as it was
// written, with the punctuation around it and the space after it, so the spellings add up to the
// piece.
pub data Words { keys: List<Text>, spellings: List<Text> } where keys.size == spellings.size

// Whitespace around the piece is dropped. A piece that's all punctuation has no words.
pub fn split(piece: Str) -> Words {
  var keys = List<Text>(), spellings = List<Text>()
  var between = ""  // The spaces and punctuation since the last word.
  for segment in breaks.split_word_bounds(unicode.trim(piece)) {
    key = key_of(segment)
    last = keys.size - 1
    if key.is_empty() {
      between.add(segment)
      continue
    }

    if keys.is_empty() {
      keys.push(key)
      spellings.push(between + segment)
    } else if between.is_empty() and starts_with_picture(key) and starts_with_picture(keys[last]) {
      // If each stroke of a ruled line were a word, the line would outvote the words beside it.
      keys[last].add(key)
      spellings[last].add(segment)
    } else {
      (closing, opening) = divide(between)
      spellings[last].add(closing)
      keys.push(key)
      spellings.push(opening + segment)
    }

    between.clear()
  }

  if not spellings.is_empty() { spellings[spellings.size - 1].add(between) }
  Words { keys, spellings }
}

// Writes out words that are to follow `preceding`. If they begin with punctuation that it ends
// with, as when two pieces both include the dash between them, that isn't written again.
pub fn spell_after(preceding: Str, spellings: [Text]) -> Text {
  text = spellings.join("")
  (punctuation, _) = unicode.split_prefix_where(text, c => is_ignored(c))
  for size in reverse 1..punctuation.size + 1 {
    if text.is_boundary(size) and preceding.ends_with(text[..size]) { return text[size..] }
  }

  text
}

// Divides what's between two words. The second only gets punctuation that follows a space and
// touches it, such as an opening quote.
fn divide(between: Str) -> (Str, Str) {
  (closing, opening) = unicode.split_suffix_where(between, c => not c.is_space())
  if closing.is_empty() { (between, "") } else { (closing, opening) }
}

fn key_of(segment: Str) -> Text {
  var kept = ""
  for c in segment.chars {
    if not is_ignored(c) { kept.push_char(c) }
  }

  unicode.name_key(kept)
}

// Signs count as punctuation, since captions use them that way, as in ">>" for a new speaker.
fn is_ignored(c: Char) -> Bool {
  c.is_space()
    or unicode.is_default_ignorable(c)
    or (unicode.is_punctuation_or_symbol(c) and not is_picture(c))
}

// Emoji, musical notes, box drawing and the like.
fn is_picture(c: Char) -> Bool { unicode.category(c) == :other_symbol }

fn starts_with_picture(key: Str) -> Bool { key.chars.first() is some(c) and is_picture(c) }
