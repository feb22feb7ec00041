// Each letter stands for a word.
fn best(text: Str, piece: Str, words: WordCount = 2, percent: Percent = 75) -> (Int, Int, Int)? {
  found = try find_best(letters(text), text.size, letters(piece), Minimums { words, percent })
  (found.text_words, found.piece_words, found.edits)
}

fn letters(text: Str) -> List<Text> { text.chars.map(c => "{c}") }

test "an overlap is at the end of the text and the start of the piece" {
  expect best("abcde", "cdefg") == (3, 3, 0)
  expect best("abcde", "abxyz") is none
  expect best("abcde", "xyzde") is none
  expect best("", "ab") is none and best("ab", "") is none
}

test "a word may be replaced, added or removed" {
  expect best("zabcd", "axcde") == (4, 4, 1)
  expect best("zabcd", "abxcde") == (4, 5, 1)
  expect best("zabcd", "acde") == (4, 3, 1)
}

test "a differing word at either edge counts as replaced" {
  expect best("zabcd", "xbcde") == (4, 4, 1)
  expect best("zabcd", "abcxe") == (4, 4, 1)
}

test "the minimum length is inclusive, and counts only the words that agree" {
  expect best("zabc", "abcy", words: 3) == (3, 3, 0)
  expect best("zabc", "abcy", words: 4, percent: 1) is none
}

test "the minimum agreement is inclusive" {
  expect best("abcd", "abxd", percent: 75) == (4, 4, 1)
  expect best("abcd", "abxd", percent: 76) is none
}

test "a long overlap with a correction beats a short exact one" {
  expect best("abcdefab", "abcxefabg") == (8, 8, 1)
}

test "a long overlap that's refused doesn't hide a short one" {
  expect best("abcdefab", "abcxefabg", percent: 100) == (2, 2, 0)
}

test "repeated words overlap as far as they can" { expect best("zababab", "abababc") == (6, 6, 0) }

test "an overlap may reach as far back as the agreement allows" {
  expect best("zzaxbc", "abc", percent: 75) == (4, 3, 1)
  expect best("zzaxxxxxxb", "ab", percent: 25) == (8, 2, 6)
}

test "a new wording is divided where its parts meet" {
  (revised, expected) = each(("abcd", 2), ("axcd", 2), ("axbcd", 3), ("acd", 1), ("abxcd", 2))
  expect dividing_point(letters("ab"), letters("cd"), letters(revised)) == expected
}
