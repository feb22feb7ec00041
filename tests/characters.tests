// Characters that the tests of words and of punctuation share.

import unicode

pub fn chars_in(category: Str) -> List<Char> {
  ranges = unicode.category_ranges(category) else panic("it's a category")
  var found = List<Char>()
  for range in ranges.chunks(2) {
    for code in range[0]..=range[1] {
      found.push(Char.of(u32(code)) else panic("it's a character"))
    }
  }

  found
}

const awkward: List<Char> = "aÉ7 \r\n'.-“好ก👍─\u{301}\u{200d},\u{600}".char_list()

pub fn awkward_text(picks: [u8]) -> Text {
  picks.map(pick => "{awkward[Int(pick) % awkward.size]}").join("")
}
