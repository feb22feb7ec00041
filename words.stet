// Splits a piece of text into words, and says which words count as the same.

import unicode

// The words of a piece. Two words agree if their keys are equal. A spelling is a word as it was
// written, with the punctuation around it and the space after it, so the spellings add up to the
// piece.
pub type Words { pub readonly keys: List<Text>, pub readonly spellings: List<Text> }
  where keys.size == spellings.size
  claim every i, spelling in @spellings { @keys[i] == key_of(spelling) }

// `unspaced` is a letter of a script that puts no spaces between its words. Digits are letters.
type Kind = letter | unspaced | picture

// Whitespace around the piece is dropped. A piece that's all punctuation has no words.
pub fn split(piece: Str) -> Words {
  claim result.spellings.is_empty() or result.spellings.join("") == unicode.trim(piece)
  claim if result.spellings.is_empty() { letters(unicode.trim(piece)).is_empty() }

  var spellings = List<Text>()
  var previous: Char? = none  // The first letter of the last grapheme that had one.
  var between = ""            // The spaces and punctuation since then.
  graphemes = graphemes_of(unicode.trim(piece))
  for at, grapheme in graphemes {
    invariant spellings.join("") + between == graphemes[..at].join("")
    invariant letters(between).is_empty()

    spec earlier = spellings
    prove graphemes[..at + 1].join("") == graphemes[..at].join("") + grapheme
    current = first_letter(grapheme) else {
      between.add(grapheme)
      continue
    }

    if previous is some(before) {
      edit last = spellings[spellings.size - 1]
      if is_same_word(before, between, current) or is_stacked(last, between, current) {
        last.add(between)
        last.add(grapheme)
        proof adding_to_last(earlier, spellings, between.bytes + grapheme)
      } else {
        takes_sign = unicode.is_digit(current) and may_be_unspaced(before, spellings.size == 1)
        (closing, opening) = divide(between, takes_sign)
        last.add(closing)
        proof adding_to_last(earlier, spellings, closing)
        spec closed = spellings
        spellings.push(opening + grapheme)
        prove spellings.join("") == closed.join("") + opening + grapheme
      }
    } else {
      spellings.push(between + grapheme)
    }

    previous = current
    between.clear()
  }

  if not spellings.is_empty() { spellings[spellings.size - 1].add(between) }

  Words { keys: spellings.map(spelling => key_of(spelling)), spellings }
}

// Unicode lets a mark cling to a space, as when a word is cut just before its accent. Here they're
// taken apart, or that space wouldn't separate two words.
fn graphemes_of(text: Str) -> List<Str> {
  claim result.join("") == text

  var found = List<Str>(), rest = text
  found.reserve(text.size)
  while not rest.is_empty() {
    decreases rest.size

    grapheme = first_grapheme(rest)
    found.push(grapheme)
    rest = rest[grapheme.size..]
  }

  found
}

fn first_grapheme(text: Str) -> Str {
  claim text.starts_with(result) and text.is_boundary(result.size)
  claim text.is_empty() or not result.is_empty()

  grapheme = unicode.first_graphemes(text, 1)
  for (at, c) in unicode.char_indices(grapheme) {
    if c.is_space() {
      return grapheme[..if at == 0 { c.utf8_size() } else { at }]
    }
  }

  grapheme
}

fn first_letter(text: Str) -> Char? {
  claim (result is none) == letters(text).is_empty()

  for c in text.chars {
    invariant letters(_rest) == letters(text)

    if not is_ignored(c) { return c }
  }

  none
}

fn is_same_word(before: Char, between: Str, after: Char) -> Bool {
  match (kind_of(before), kind_of(after)) {
    (:letter, :letter) => match between {
      "'" | "’" | "‘" | "´" | "`" | "＇" | "." => true
      "," => unicode.is_digit(before) and unicode.is_digit(after)
      else => between.chars.all(c => unicode.is_default_ignorable(c))
    }
    // If each stroke of a ruled line were a word, the line would outvote the words beside it.
    (:picture, :picture) => between.is_empty()
    else => false
  }
}

// Khmer and Burmese have a mark that stacks the next letter under the last. A whole stack is one
// grapheme, but what's left of it after a cut isn't, and still has to be one word.
fn is_stacked(word: Str, between: Str, after: Char) -> Bool {
  between.is_empty()
    and (word.ends_with("\u{17d2}") or word.ends_with("\u{1039}"))
    and kind_of(after) == :unspaced
}

fn kind_of(c: Char) -> Kind {
  if is_picture(c) { return :picture }

  // These Japanese letters, such as the long vowel in "コーヒー", belong to no one script.
  if c is 'ー' | 'ｰ' | '〆' | '〱'..='〵' | '〼' { return :unspaced }

  // Nor do the voicing marks, which start a word when it's cut.
  if c is '\u{3099}' | '\u{309a}' | '\u{ff9e}' | '\u{ff9f}' { return :unspaced }
  match unicode.script(c) {
    :han | :hiragana | :katakana | :thai | :lao | :khmer | :myanmar => :unspaced
    else => :letter
  }
}

// Divides what's between two words. The second gets punctuation that follows a space and touches
// it, such as an opening quote. If there's no space, it can only take the sign that touches it.
fn divide(between: Str, takes_sign: Bool) -> (Str, Str) {
  claim result.0 + result.1 == between

  (closing, opening) = unicode.split_suffix_where(between, c => not c.is_space())
  if not closing.is_empty() { return (closing, opening) }
  if takes_sign { unicode.split_suffix_where(between, is_sign) } else { (between, "") }
}

// Whether a word that ends with this may be in a script without spaces. A piece's first word may be
// cut down to an accent, which doesn't say what script its letter was in.
fn may_be_unspaced(last: Char, is_first_word: Bool) -> Bool {
  is_mark = unicode.category(last) is :nonspacing_mark | :spacing_mark | :enclosing_mark
  kind_of(last) == :unspaced or (is_first_word and is_mark)
}

// Whether a character can be part of a sign, which says something about the word after it.
pub fn is_sign(c: Char) -> Bool {
  c is '+' | '-' | '−' | '±' | '>' or unicode.category(c) == :currency_symbol
}

// What a word is compared by.
pub fn key_of(spelling: Str) -> Text { without_case(without_punctuation(spelling)) }

// Turkish pairs "I" with "ı" and "İ" with "i", and other languages pair "I" with "i". The language
// isn't known, so all four agree.
fn without_case(word: Str) -> Text {
  key = unicode.name_key(word)
  if not key.contains("ı") and not key.contains("i\u{307}") { return key }
  unicode.nfc(key.replace("ı", "i").replace("i\u{307}", "i"))
}

fn without_punctuation(spelling: Str) -> Text {
  claim never panics
  claim utf8_chars(result) == letters(spelling)

  var kept = ""
  for c in spelling.chars {
    invariant utf8_chars(kept) + letters(_rest) == letters(spelling)
    invariant kept.size + _rest.size <= spelling.size

    proof utf8_push(kept, Int(c))
    if not is_ignored(c) { kept.push_char(c) }
  }

  kept
}

// Whether one key is only the ending of another. Text can be cut among a letter's accents, which a
// key combines and reorders, so any that the part begins with aren't compared.
pub fn is_ending_of(part: Str, whole: Str) -> Bool {
  (_, rest) = unicode.split_prefix_where(part, c => unicode.category(c) == :nonspacing_mark)
  part != whole and unicode.nfd(whole).ends_with(unicode.nfd(rest))
}

// Symbols count as punctuation, since captions use them that way, as in ">>" for a new speaker.
pub fn is_ignored(c: Char) -> Bool {
  c.is_space()
    or unicode.is_default_ignorable(c)
    or (unicode.is_punctuation_or_symbol(c) and not is_picture(c))
}

// Emoji, musical notes, box drawing and the like.
fn is_picture(c: Char) -> Bool { unicode.category(c) == :other_symbol }

// The code points of a text that aren't spaces or punctuation. Digits and pictures are among them.
pub spec fn letters(text: [u8]) -> [Int] { utf8_chars(text).filter(code => is_letter(code)) }

pub spec fn is_letter(code: Int) -> Bool { char_of(code) is some(c) and not is_ignored(c) }

pub spec fn char_of(code: Int) -> Char? {
  if 0 <= code < 0x11_0000 { Char.of(u32(code)) } else { none }
}

// Two spellings with the same letters agree, whatever spaces and punctuation they have.
pub proof fn punctuation_is_ignored(a: Str, b: Str) {
  require letters(a) == letters(b)
  claim key_of(a) == key_of(b)

  // So a claim about the key of one spelling carries over to the other.
  claim if key_of(a) returns _ { key_of(b) returns _ }
  claim if key_of(b) returns _ { key_of(a) returns _ }

  if without_punctuation(a) returns bare_a and without_punctuation(b) returns bare_b {
    utf8_back(bare_a, bare_b)
  }
}

proof fn adding_to_last(before: [Text], after: [Text], added: [u8]) {
  spec last = before.size - 1

  require before.size > 0, after.size == before.size
  require after[..last] == before[..last], after[last] == before[last].bytes + added

  claim after.join("") == before.join("") + added
}
