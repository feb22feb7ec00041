import random
import unicode
import ./tests/characters { awkward_text, chars_in }

test "case and punctuation are left out of the keys" {
  expect split("Don't STOP, U.S.A.!").keys == ["dont", "stop", "usa"]
  expect split(">> “don’t” — stop… (usa)").keys == ["dont", "stop", "usa"]
  expect split("STRASSE CAFÉ ΟΔΟΣ").keys == split("Straße cafe\u{301} οδος").keys
  expect split("\u{feff}co\u{ad}operate\u{200f}").keys == ["cooperate"]
}

test "every letter agrees with its other cases" {
  for pair in unicode.case_pairs().chunks(2) {
    spelled = pair.map(code => "a{Char.of(u32(code)) else panic("a letter is a character")}b")
    expect split(spelled[0]).keys == split(spelled[1]).keys
  }
}

// These conversions don't go through the folding that the keys use.
test "every letter agrees with what it's converted to" {
  for c in chars_in(each("Lu", "Ll", "Lt")) {
    for other in [unicode.lower_char(c), unicode.upper_char(c), unicode.title_char(c)] {
      expect split("a{other}b").keys == split("a{c}b").keys
    }

    for word in ["a{c}b", "a{c}"] {
      expect split(unicode.upper(word)).keys == split(word).keys
      expect split(unicode.lower(word)).keys == split(word).keys
    }
  }
}

test "no punctuation mark or symbol around a word changes its key" {
  for mark in chars_in(each("P", "Sm", "Sc", "Sk")) {
    expect split("{mark}one{mark} {mark}two{mark}").keys == ["one", "two"]
  }
}

// The claims that no letter is lost take is_ignored's word for what a letter is.
test "no letter, mark, number or picture that can be seen is ignored" {
  ignored = chars_in(each("L", "M", "N", "So")).filter(c => is_ignored(c))
  expect ignored.all(c => unicode.is_default_ignorable(c))
}

test "accents count" { expect split("résumé").keys != split("resume").keys }

test "a word's ending ignores case and punctuation, and may start at an accent" {
  (part, whole) =
    each(("N'T", "“Don’t"), (",000", "1,000"), ("ς", "ΟΔΟΣ"), ("\u{301}s", "cafe\u{301}s"))
  expect is_ending_of(key_of(part), key_of(whole))
}

// The letters of a script, with the marks that they can carry in any order, and the one that
// stacks one on another.
data Alphabet { letters: Text, marks: Text, stacker: Text = "" }

const alphabets: List<Alphabet> = [
  Alphabet { letters: "aêIıİß7", marks: "\u{301}\u{307}\u{323}" },
  Alphabet { letters: "αΣᾳ", marks: "\u{301}\u{313}\u{345}" },
  Alphabet { letters: "בש", marks: "\u{5b8}\u{5bc}\u{5c1}" },
  Alphabet { letters: "اد", marks: "\u{64e}\u{651}\u{654}" },
  Alphabet { letters: "कष", marks: "\u{902}\u{93c}\u{93f}", stacker: "\u{94d}" },
  Alphabet { letters: "กป", marks: "\u{e35}\u{e39}\u{e48}" },
  Alphabet { letters: "សរ", marks: "\u{17b8}\u{17c9}", stacker: "\u{17d2}" },
  Alphabet { letters: "ငဂ", marks: "\u{1037}\u{103a}\u{103d}", stacker: "\u{1039}" },
  Alphabet { letters: "はｶ", marks: "\u{3099}\u{309a}\u{ff9e}\u{ff9f}" },
  Alphabet { letters: "👩💻", marks: "\u{fe0f}🏽", stacker: "\u{200d}" },
]

fn Alphabet.draw(self, edit rng: random.Rng) -> Text {
  (bases, marks) = (@letters.char_list(), @marks.char_list())
  var drawn = ""
  for i in 0..=rng.below(3) {
    if i > 0 and rng.below(2) == 0 { drawn.add(@stacker) }
    drawn.push_char(bases[rng.below(bases.size)])
    for _ in 0..rng.below(3) { drawn.push_char(marks[rng.below(marks.size)]) }
  }

  drawn
}

// The claims about cut words rest on this.
test "wherever a text is cut, one word's ending is left, and the words after it" (seed: u64) {
  var rng = random.new(seed), text = ""
  for _ in 0..6 {
    text.add(alphabets[rng.below(alphabets.size)].draw(edit rng))
  }

  whole = split(text)
  for i, spelling in whole.spellings {
    for (at, _) in unicode.char_indices(spelling) {
      left = key_of(spelling[at..])
      after_cut = split(spelling[at..] + whole.spellings[i + 1..].join("")).keys
      if left.is_empty() {
        expect after_cut == whole.keys[i + 1..]
      } else {
        expect after_cut == [left] + whole.keys[i + 1..]
        expect left == whole.keys[i] or is_ending_of(left, whole.keys[i])
      }
    }
  }
}

test "no other part of a word is its ending, and nor is all of it" {
  expect not is_ending_of(each("caf", "fé", "es", "cafés", "decafés"), "cafés")
}

test "a hyphen or a dash separates words as a space does" {
  expect split("well-known—really").keys == ["well", "known", "really"]
}

test "a comma separates words, but not digits" {
  expect split("one,two 1,000").keys == ["one", "two", "1000"]
}

test "a comma needs a digit on both sides to be inside a word" {
  expect split("in 2020,five or six,7").keys == ["in", "2020", "five", "or", "six", "7"]
}

test "the digits around a comma may be of any script" {
  expect split("१,००० ١,٠٠٠ １,０００").keys == ["१०००", "١٠٠٠", "１０００"]
}

test "only one apostrophe or period, with nothing beside it, is inside a word" {
  expect split("a{each("'", "’", "‘", "´", "`", "＇", ".")}b").keys == ["ab"]
  expect split("a{each("''", "..", ".'", "' ", " '", ". ", "/", ":", "_", "+")}b").keys
    == ["a", "b"]
}

test "punctuation stays with the word that it belongs to" {
  expect split(" - He said,\n“go” — now ! ").spellings == ["- He ", "said,\n", "“go” — ", "now !"]
}

test "after a script without spaces, a number takes the sign that touches it, and nothing else" {
  expect split("是-5到：+$7").spellings == ["是", "-5", "到：", "+$7"]
  expect split("是-(5是-a是-五“5-6 a-7").spellings
    == ["是-(", "5", "是-", "a", "是-", "五“", "5-", "6 ", "a-", "7"]
}

test "each Chinese character is a word" {
  expect split("你好，世界").spellings == ["你", "好，", "世", "界"]
}

test "each character is a word in Japanese, Thai, Lao, Khmer and Burmese, with its marks" {
  (first, second) =
    each(("ね", "こ"), ("ネ", "コ"), ("ดี", "ก"), ("ດີ", "ກ"), ("កា", "រ"), ("မြ", "န်"))
  expect split("a{first}{second}b").spellings == ["a", first, second, "b"]
}

test "the letters that both Japanese syllabaries share are words too" {
  expect split("コーヒー2杯").keys == ["コ", "ー", "ヒ", "ー", "2", "杯"]
  letter = each("ー", "ｰ", "〆", "〱", "〵", "〼")
  expect split("a{letter}{letter}b").keys == ["a", letter, letter, "b"]
}

test "other scripts put spaces between their words" {
  word = each("привет", "שלום", "مرحبا", "नमस्ते", "안녕")
  expect split("{word} {word}").keys == [word, word]
}

test "a picture is apart from a letter beside it, and from a picture that it doesn't touch" {
  expect split("la♪la ♪ ♪-♪").spellings == ["la", "♪", "la ", "♪ ", "♪-", "♪"]
}

test "a run of pictures is one word" {
  expect split("♪ la ───── 👍👍").keys == ["♪", "la", "─────", "👍👍"]
}

test "spaces and punctuation alone have no words" {
  expect split(each("", " \n\u{a0}", "...", ">> —")).keys.is_empty()
}

fn expect_nothing_lost(piece: Str) {
  found = split(piece)
  if found.keys.is_empty() {
    expect piece.chars.all(c => is_ignored(c))
  } else {
    expect found.spellings.join("") == unicode.trim(piece)
  }
}

test "the spellings add up to the piece" (piece: Text) { expect_nothing_lost(piece) }

test "the spellings add up to a piece of awkward characters" (picks: List<u8>) {
  expect_nothing_lost(awkward_text(picks))
}

test "a space separates words even if a mark follows it, or a number sign precedes it" {
  expect split("मैं \u{93f}ताब").spellings == ["मैं ", "\u{93f}ताब"]
  expect split("a\u{600} b").spellings == ["a\u{600} ", "b"]
}

test "a space separates any two texts" (left_picks: List<u8>, right_picks: List<u8>) {
  (left, right) = (awkward_text(left_picks), awkward_text(right_picks))
  for space in [" ", "\n", "\u{a0}", "\u{3000}"] {
    expect split(left + space + right).keys == split(left).keys + split(right).keys
  }
}
