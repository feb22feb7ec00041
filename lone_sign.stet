// Lets a piece correct a sign that stands alone between spaces, as in "costs $ 5".

import unicode
import ./punctuation { opening_punctuation, opening_of }
import ./words { is_sign, letters }

// The sign that stands alone between spaces at a text's end, with the whitespace after it. It's
// empty if there's none.
pub fn lone_sign(text: Str) -> Text {
  claim letters(result).is_empty()

  (signed, space) = unicode.split_suffix_where(text, c => c.is_space())
  (spaced, sign) = unicode.split_suffix_where(signed, is_sign)
  (_, space_before) = unicode.split_suffix_where(spaced, c => c.is_space())
  if space.is_empty() or sign.is_empty() or space_before.is_empty() { return "" }

  // It's all punctuation, and this call lets the proofs know that.
  opening_punctuation(sign + space)
}

// Takes the lone sign off a text's end, if the piece that follows starts with a different one.
pub fn without_corrected_sign(text: Str, first_word: Str) -> Str {
  claim result == text or result.bytes + lone_sign(text) == text

  // No letter is lost, and no sign either if the piece has none to put in its place.
  claim text.starts_with(result) and letters(result) == letters(text)
  claim if opening_of(first_word).is_empty() { result == text }

  earlier = lone_sign(text)
  if earlier.is_empty() { return text }

  (newer, space) = unicode.split_prefix_where(opening_punctuation(first_word), is_sign)
  if space.is_empty() or not space.chars.all(c => c.is_space()) { return text }

  // A sign's own ending is only what's left of it after a cut.
  if unicode.trim(earlier).ends_with(newer) { text } else { text.trim_suffix(earlier) }
}
