fn keys(text: Str) -> List<Text> { text.words().map(word => "{word}") }

test "a row's letters are its words', with each accent apart" {
  rows = Rows.of(keys("un café noir"))
  expect rows.letters(0, 2) == "uncafe\u{301}".bytes
  expect rows.letters(2, 3) == "noir".bytes
}

test "the last words spell a word only if they have just its letters" {
  expect find_start(keys("an e mail"), "email") == 1
  expect find_start(keys("an e mail"), "mail") == 2
  expect find_start(keys("an e mail"), each("ail", "nemail", "ane")) is none
}

test "each row of two or more words that spells a word is found, if it starts soon enough" {
  text = keys("can not cannot can no t can note")
  expect find_ends(text, text.size, "cannot") == [2, 6]
  expect find_ends(text, 4, "cannot") == [2, 6]
  expect find_ends(text, 3, "cannot") == [2]
}
