// Plain joins, gaps and repeats. The finer rules have their own files in tests/.

import ./tests/helpers { expect_joined, stitched }

// ---- Joins ----

test "rolling captions become one text" {
  var captions = Stitcher.new()
  expect captions.text() == ""
  expect captions.feed("the quick brown fox") == :started
  expect captions.feed("brown fox jumps over") is :joined(Overlap { text_words: 2, edits: 0, .. })
  expect captions.feed("jumps over the lazy dog") is :joined(_)
  expect captions.settled == "the quick brown fox "
  expect captions.tail() == "jumps over the lazy dog"
  expect captions.text() == "the quick brown fox jumps over the lazy dog"
  expect captions.gaps.is_empty()
}

test "a caption that only grows stays open" {
  expect_joined(
    ["good evening", "good evening and", "good evening and welcome"],
    "",
    "good evening and welcome",
  )
}

test "newer case and punctuation win" {
  expect stitched(["oh hello world", "Hello, World! Hi."]).text() == "oh Hello, World! Hi."
}

test "case is ignored in Turkish too" {
  expect stitched(["evet iyi akşamlar", "İyi akşamlar size"]).text() == "evet İyi akşamlar size"
  expect stitched(["BU IŞIK ÇOK", "ışık çok güzel"]).text() == "BU ışık çok güzel"
}

test "an apostrophe that's typed another way doesn't leave a gap" {
  expect stitched(["I don't know", "don‘t know why"]).text() == "I don‘t know why"
}

test "newer wording wins wherever it is in the overlap" {
  piece = each(
    "their cat sat down here",
    "there hat sat down here",
    "there cat sat downstairs",
    "there black cat sat down here",
    "there sat down here",
    "there cat sat",
  )

  expect stitched(["and so there cat sat down", piece]).text() == "and so {piece}"
}

test "line breaks are kept, and no spaces are made up" {
  expect stitched(["line one\nline two\n", "line two\nline three\n"]).text()
    == "line one\nline two\nline three"
  expect stitched(["今天天气很好", "天气很好，我们出去"]).text() == "今天天气很好，我们出去"
}

fn log_lines(from: Size, count: Size) -> Text {
  List
    .filled_by(count, i => "INFO request {from + i} was served by the main worker pool")
    .join("\n")
}

test "a screen of similar lines joins where it scrolled to, and loses no line" {
  scrolled = each(1..10)
  expect stitched([log_lines(0, 10), log_lines(scrolled, 10)]).text() == log_lines(0, scrolled + 10)
}

// ---- Gaps ----

test "an overlap that's too short or too different leaves a gap, and loses no word" {
  piece = each("something else", "four five six", "one 2 3 four five")
  var captions = stitched(["one two three four"])
  expect captions.feed(piece) == :after_gap
  expect captions.settled == "one two three four [...] " and captions.tail() == piece
  expect captions.gaps == [18]
}

test "the text continues after a gap, but no overlap crosses one" {
  expect stitched(["a b", "x y z", "y z w"]).text() == "a b [...] x y z w"
  expect stitched(["a b c d", "x", "a b c d e"]).text() == "a b c d [...] x [...] a b c d e"
}

test "the options set the minimums and the marker" {
  expect stitched(["a b", "b c"], Options { min_words: 1 }).text() == "a b c"
  strict = Options { min_agreement: 100, gap_marker: "\n" }
  expect stitched(["a b c d", "a b x d"], strict).text() == "a b c d\na b x d"
}

test "text that looks like a marker isn't listed as a gap" {
  captions = stitched(["é [...] b", "c"])
  expect captions.text() == "é [...] b [...] c" and captions.gaps == [10]
}

// ---- Pieces that add no words ----

test "a piece with no words doesn't break continuity" {
  var captions = stitched(["a b c"])
  expect captions.feed(each("", " \n", "...")) == :no_words
  expect captions.feed("b c d") is :joined(_)
  expect captions.text() == "a b c d"
}

test "feeding the latest piece again adds nothing, even if it's too short to overlap" {
  piece = each("b c d", "x y z", "yes", "b c b c b c")
  var captions = stitched(["a b c", piece])
  before = captions.text()
  expect captions.feed("") == :no_words
  expect captions.feed(piece) == :repeated
  expect captions.text() == before
}

test "a repeat brings its case and punctuation" {
  expect stitched(["yes", "Yes!"]).text() == "Yes!"
}

// ---- Pieces that scroll back ----

test "a piece may start in settled text, and doesn't repeat it" {
  expect_joined(["a b c d e", "d e f", "b c d e f g"], "a b c ", "d e f g")
}

test "a piece's corrections are ignored in settled text, and still apply to the tail" {
  start = each("A B C D", "a x c d", "a b c x", "a c d", "a b x c d")
  expect_joined(["a b c d e f", "e f g h", "{start} E f y h i"], "a b c d ", "E f y h i")
}

test "a word that's added at the front of the tail is kept" {
  captions = stitched(["go home think it is", "think it is fine", "I think it is fine"])
  expect captions.text() == "go home I think it is fine"
}

test "the text continues after the whole tail is taken back" {
  var captions = stitched(["a b c d e f g h", "g h", "a b c d e f"])
  expect captions.tail() == ""
  expect captions.feed("e f x") is :joined(_)
  expect captions.text() == "a b c d e f x"
}

// ---- Any stream ----

// Few enough that pieces overlap, and put together with or without anything between them.
const snippets: List<Text> = [
  "a",
  "B",
  "ab ",
  "7",
  "好",
  "ก",
  "♪",
  "🇩",
  "\u{301}",
  "\u{e35}",
  "\u{200d}",
  "\u{600}",
  " ",
  " ",
  "\n",
  ",",
  ".",
  "'",
  "-",
  " “",
  "” ",
]

type Snippet = Size where it < snippets.size

// The source grows by `back`, and its ending is shown as it is, and then with `front` before it.
data Scroll { kept: u8, front: Snippet, back: [Snippet; 4] }

test "the written text splits back into the words that were kept" (scrolls: List<Scroll>) {
  var captions = Stitcher.new(Options { min_words: 1, min_agreement: 50, gap_marker: "|" })
  var source = List<Char>()
  for scroll in scrolls {
    for snippet in scroll.back { source.extend(snippets[snippet].char_list()) }
    shown = source.last_items(6 + Int(scroll.kept) % 16).map(c => "{c}").join("")
    for piece in [shown, snippets[scroll.front] + shown] {
      _ = captions.feed(piece)
      since_gap = (captions.gaps.last() else -1) + 1
      expect words.split(captions.text()[since_gap..]).keys == captions.passage.keys
      expect words.split(captions.tail()).keys
        == captions.passage.keys.last_items(captions.passage.open.size)
    }
  }
}
