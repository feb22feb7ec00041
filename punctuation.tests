import ./tests/characters { awkward_text, chars_in }

test "punctuation is only left out if the preceding text ends with it" {
  expect spell_after("wait — ", "— go") == "go"
  expect spell_after("wait — now ", "— go") == "— go"
  expect spell_after("“Stop,” he said. ", "“Go") == "“Go"
}

test "no punctuation mark or symbol is left out unless the preceding text ends with it" {
  for mark in chars_in(each("P", "Sm", "Sc", "Sk")) {
    expect spell_after("one ", "{mark}two") == "{mark}two"
    expect spell_after("one{mark} ", "{mark}two") == "{mark}two"
    expect spell_after("one {mark}\n", "{mark} two") == "two"
  }
}

test "as much punctuation is left out as is shared, and no more" {
  expect spell_after("wait...", "...go") == "go"
  expect spell_after("wait..", "...go") == ".go"
  expect spell_after("wait — ", "— “go") == "“go"
}

test "a letter is never left out, even if the preceding text ends with it" {
  expect spell_after("谢", "谢") == "谢"
  expect spell_after("- no ", "- no ") == "- no "
}

test "punctuation that carries a mark is never left out" {
  expect spell_after("好,", ",\u{301}") == ",\u{301}"
  expect spell_after("press #", "#\u{fe0f}\u{20e3}") == "#\u{fe0f}\u{20e3}"
}

test "nothing is added or left out between words that were written together" (picks: List<u8>) {
  var written = ""
  for word in words.split(awkward_text(picks)).spellings {
    expect spell_after(written, word) == word
    written.add(word)
  }
}
