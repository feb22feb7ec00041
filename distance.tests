fn distances(text: [Text], start: Size, piece: [Text]) -> List<Int> {
  require start <= text.size

  to_beginnings(steps_between(text, piece), text, start, piece)
}

test "one pass gives the distances for every start" {
  text: List<Text> = ["a", "b", "c", "d"]
  piece: List<Text> = ["b", "x", "d", "e"]
  expect distances(text, 0, piece) == [4, 3, 3, 2, 3]
  expect distances(text, 1, piece) == [3, 2, 2, 1, 2]
  expect distances(text, 3, piece) == [1, 1, 2, 2, 3]
  expect distances(text, 4, piece) == [0, 1, 2, 3, 4]
}

test "either side may be empty" {
  expect distances([], 0, ["a"]) == [0, 1]
  expect distances(["a"], 0, []) == [1]
}
