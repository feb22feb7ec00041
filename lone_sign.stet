// The rule for a sign that stands alone between spaces, as in "costs $ 5".
//
// Such a sign is spelled with the word before it, so it would settle with that word. But it's about
// the word after, so a piece that starts "€ 5" corrects it. The old sign is then taken off the
// words that settle, and the new one stays open, at the front of the tail.

import unicode
import ./punctuation { opening_of, opening_punctuation }
import ./words { Words, is_sign, letters }

// The words that a join last settled, and whether a lone sign was taken off their end.
pub type LastSettled { pub readonly text: Text, pub readonly is_sign_open: Bool }

pub fn LastSettled.of(take text: Text) -> LastSettled { LastSettled { text, is_sign_open: false } }

// Lets the piece's word that follows these words correct their lone sign, before they settle.
pub fn LastSettled.correct_sign(edit self, first_word: Str) {
  kept = without_corrected_sign(@text, first_word)
  if kept.size < @text.size { self = LastSettled { text: kept, is_sign_open: true } }
}

// Spells the piece's words after those that stand for settled text. If the sign is still open, the
// piece has it with the last word that's left out, so it has to be brought along.
pub fn LastSettled.spell_rest(self, piece: Words, left_out: Size) -> List<Text> {
  require left_out <= piece.spellings.size

  // Every word is as the piece has it, but for that sign.
  claim result.size == piece.spellings.size - left_out
  claim if not @is_sign_open or left_out == 0 { result == piece.spellings[left_out..] }
  claim if @is_sign_open and left_out > 0 and not result.is_empty() {
    result[1..] == piece.spellings[left_out + 1..]
      and result[0] == sign_at_end(piece.spellings[left_out - 1]) + piece.spellings[left_out]
  }

  claim every i, spelling in result { words.key_of(spelling) == piece.keys[left_out + i] }

  var rest = copy piece.spellings[left_out..]
  if @is_sign_open and 0 < left_out < piece.spellings.size {
    rest[0] = sign_at_end(piece.spellings[left_out - 1]) + rest[0]
    proof words.punctuation_is_ignored(rest[0], piece.spellings[left_out])
  }

  rest
}

// Takes the lone sign off a text's end, if the piece that follows starts with a different one.
pub fn without_corrected_sign(text: Str, first_word: Str) -> Str {
  claim result == text or result.bytes + sign_at_end(text) == text

  // No letter is lost, and no sign either if the piece has none to put in its place.
  claim text.starts_with(result) and letters(result) == letters(text)
  claim if opening_of(first_word).is_empty() { result == text }

  earlier = sign_at_end(text)
  if earlier.is_empty() { return text }

  (newer, space) = unicode.split_prefix_where(opening_punctuation(first_word), is_sign)
  if space.is_empty() or not space.chars.all(c => c.is_space()) { return text }

  // A sign's own ending is only what's left of it after a cut.
  if unicode.trim(earlier).ends_with(newer) { text } else { text.trim_suffix(earlier) }
}

// The sign that stands alone between spaces at a text's end, with the whitespace after it. It's
// empty if there's none.
fn sign_at_end(text: Str) -> Text {
  claim letters(result).is_empty()

  (signed, space) = unicode.split_suffix_where(text, c => c.is_space())
  (spaced, sign) = unicode.split_suffix_where(signed, is_sign)
  (_, space_before) = unicode.split_suffix_where(spaced, c => c.is_space())
  if space.is_empty() or sign.is_empty() or space_before.is_empty() { return "" }

  // It's all punctuation, and this call lets the proofs know that.
  opening_punctuation(sign + space)
}
