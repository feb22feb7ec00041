fn stitched(pieces: [Str], options: Options = Options {}) -> Stitcher {
  var captions = Stitcher.new(options)
  for piece in pieces { _ = captions.feed(piece) }
  captions
}

test "rolling captions become one text" {
  var captions = Stitcher.new()
  expect captions.text() == ""
  expect captions.feed("the quick brown fox") == :started
  expect captions.feed("brown fox jumps over") is :joined(Overlap { text_words: 2, edits: 0, .. })
  expect captions.feed("jumps over the lazy dog") is :joined(_)
  expect captions.settled == "the quick brown fox "
  expect captions.tail() == "jumps over the lazy dog"
  expect captions.text() == "the quick brown fox jumps over the lazy dog"
  expect captions.gaps.is_empty()
}

test "a caption that only grows stays open" {
  captions = stitched(["good evening", "good evening and", "good evening and welcome"])
  expect captions.settled == "" and captions.tail() == "good evening and welcome"
}

test "newer case and punctuation win" {
  expect stitched(["oh hello world", "Hello, World! Hi."]).text() == "oh Hello, World! Hi."
}

test "newer wording wins wherever it is in the overlap" {
  piece = each(
    "their cat sat down here",
    "there hat sat down here",
    "there cat sat downstairs",
    "there black cat sat down here",
    "there sat down here",
    "there cat sat",
  )

  expect stitched(["and so there cat sat down", piece]).text() == "and so {piece}"
}

test "an overlap that's too short or too different leaves a gap, and loses no word" {
  piece = each("something else", "four five six", "one 2 3 four five")
  var captions = stitched(["one two three four"])
  expect captions.feed(piece) == :after_gap
  expect captions.settled == "one two three four [...] " and captions.tail() == piece
  expect captions.gaps == [18]
}

test "the text continues after a gap, but no overlap crosses one" {
  expect stitched(["a b", "x y z", "y z w"]).text() == "a b [...] x y z w"
  expect stitched(["a b c d", "x", "a b c d e"]).text() == "a b c d [...] x [...] a b c d e"
}

test "the options set the minimums and the marker" {
  expect stitched(["a b", "b c"], Options { min_words: 1 }).text() == "a b c"
  strict = Options { min_agreement: 100, gap_marker: "\n" }
  expect stitched(["a b c d", "a b x d"], strict).text() == "a b c d\na b x d"
}

test "text that looks like a marker isn't listed as a gap" {
  captions = stitched(["é [...] b", "c"])
  expect captions.text() == "é [...] b [...] c" and captions.gaps == [10]
}

test "a piece with no words doesn't break continuity" {
  var captions = stitched(["a b c"])
  expect captions.feed(each("", " \n", "...")) == :no_words
  expect captions.feed("b c d") is :joined(_)
  expect captions.text() == "a b c d"
}

test "line breaks are kept, and no spaces are made up" {
  expect stitched(["line one\nline two\n", "line two\nline three\n"]).text()
    == "line one\nline two\nline three"
  expect stitched(["今天天气很好", "天气很好，我们出去"]).text() == "今天天气很好，我们出去"
}

test "feeding the latest piece again adds nothing, even if it's too short to overlap" {
  piece = each("b c d", "x y z", "yes", "b c b c b c")
  var captions = stitched(["a b c", piece])
  before = captions.text()
  expect captions.feed("") == :no_words
  expect captions.feed(piece) == :repeated
  expect captions.text() == before
}

test "a repeat brings its case and punctuation" {
  expect stitched(["yes", "Yes!"]).text() == "Yes!"
}

fn log_lines(from: Size, count: Size) -> Text {
  List
    .filled_by(count, i => "INFO request {from + i} was served by the main worker pool")
    .join("\n")
}

test "a screen of similar lines joins where it scrolled to, and loses no line" {
  scrolled = each(1..10)
  expect stitched([log_lines(0, 10), log_lines(scrolled, 10)]).text() == log_lines(0, scrolled + 10)
}

test "a piece may start in settled text, and doesn't repeat it" {
  captions = stitched(["a b c d e", "d e f", "b c d e f g"])
  expect captions.settled == "a b c " and captions.tail() == "d e f g"
}

test "a correction comes too late for settled text, and still applies to the tail" {
  late = each("A B C D", "a x c d", "a b c x", "a c d", "a b x c d")
  var captions = stitched(["a b c d e f", "e f g h"])
  expect captions.feed("{late} E f y h i") is :joined(_)
  expect captions.settled == "a b c d " and captions.tail() == "E f y h i"

  expect captions.feed("{late} E f y h i") == :repeated
  expect captions.settled == "a b c d " and captions.tail() == "E f y h i"
}

test "a word that's added at the front of the tail is kept" {
  captions = stitched(["go home think it is", "think it is fine", "I think it is fine"])
  expect captions.text() == "go home I think it is fine"
}

test "the text continues after the whole tail is taken back" {
  var captions = stitched(["a b c d e f g h", "g h", "a b c d e f"])
  expect captions.tail() == ""
  expect captions.feed("e f x") is :joined(_)
  expect captions.text() == "a b c d e f x"
}

test "punctuation that two pieces share isn't doubled" {
  expect stitched(["wait — go home", "— go home now"]).text() == "wait — go home now"
  expect stitched(["Hi. >> How are", ">> How are you", "are you well"]).settled == "Hi. >> How "
  expect stitched(["你好，世界", "，世界很大"]).text() == "你好，世界很大"
  expect stitched(["said “go home", "“Go home!”"]).text() == "said “Go home!”"
}

test "a piece that starts like the gap marker is kept whole" {
  expect stitched(["a b", "[...] c d"]).tail() == "[...] c d"
}
