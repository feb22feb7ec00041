import ./tests/helpers { drafting, expect_joined, last_outcome, stitched }

test "rolling captions become one text" {
  var captions = Stitcher.new()
  expect captions.text() == ""
  expect captions.feed("the quick brown fox") == :started
  expect captions.feed("brown fox jumps over") is :joined(Overlap { text_words: 2, edits: 0, .. })
  expect captions.feed("jumps over the lazy dog") is :joined(_)
  expect captions.settled == "the quick brown fox "
  expect captions.tail() == "jumps over the lazy dog"
  expect captions.text() == "the quick brown fox jumps over the lazy dog"
  expect captions.gaps.is_empty()
}

test "a caption that only grows stays open" {
  expect_joined(
    ["good evening", "good evening and", "good evening and welcome"],
    "",
    "good evening and welcome",
  )
}

test "newer case and punctuation win" {
  expect stitched(["oh hello world", "Hello, World! Hi."]).text() == "oh Hello, World! Hi."
}

test "case is ignored in Turkish too" {
  expect stitched(["evet iyi akşamlar", "İyi akşamlar size"]).text() == "evet İyi akşamlar size"
  expect stitched(["BU IŞIK ÇOK", "ışık çok güzel"]).text() == "BU ışık çok güzel"
}

test "an apostrophe that's typed another way doesn't leave a gap" {
  expect stitched(["I don't know", "don‘t know why"]).text() == "I don‘t know why"
}

test "newer wording wins wherever it is in the overlap" {
  piece = each(
    "their cat sat down here",
    "there hat sat down here",
    "there cat sat downstairs",
    "there black cat sat down here",
    "there sat down here",
    "there cat sat",
  )

  expect stitched(["and so there cat sat down", piece]).text() == "and so {piece}"
}

test "an overlap that's too short or too different leaves a gap, and loses no word" {
  piece = each("something else", "four five six", "one 2 3 four five")
  var captions = stitched(["one two three four"])
  expect captions.feed(piece) == :after_gap
  expect captions.settled == "one two three four [...] " and captions.tail() == piece
  expect captions.gaps == [18]
}

test "the text continues after a gap, but no overlap crosses one" {
  expect stitched(["a b", "x y z", "y z w"]).text() == "a b [...] x y z w"
  expect stitched(["a b c d", "x", "a b c d e"]).text() == "a b c d [...] x [...] a b c d e"
}

test "the options set the minimums and the marker" {
  expect stitched(["a b", "b c"], Options { min_words: 1 }).text() == "a b c"
  strict = Options { min_agreement: 100, gap_marker: "\n" }
  expect stitched(["a b c d", "a b x d"], strict).text() == "a b c d\na b x d"
}

test "text that looks like a marker isn't listed as a gap" {
  captions = stitched(["é [...] b", "c"])
  expect captions.text() == "é [...] b [...] c" and captions.gaps == [10]
}

test "a piece with no words doesn't break continuity" {
  var captions = stitched(["a b c"])
  expect captions.feed(each("", " \n", "...")) == :no_words
  expect captions.feed("b c d") is :joined(_)
  expect captions.text() == "a b c d"
}

test "line breaks are kept, and no spaces are made up" {
  expect stitched(["line one\nline two\n", "line two\nline three\n"]).text()
    == "line one\nline two\nline three"
  expect stitched(["今天天气很好", "天气很好，我们出去"]).text() == "今天天气很好，我们出去"
}

test "feeding the latest piece again adds nothing, even if it's too short to overlap" {
  piece = each("b c d", "x y z", "yes", "b c b c b c")
  var captions = stitched(["a b c", piece])
  before = captions.text()
  expect captions.feed("") == :no_words
  expect captions.feed(piece) == :repeated
  expect captions.text() == before
}

test "a repeat brings its case and punctuation" {
  expect stitched(["yes", "Yes!"]).text() == "Yes!"
}

fn log_lines(from: Size, count: Size) -> Text {
  List
    .filled_by(count, i => "INFO request {from + i} was served by the main worker pool")
    .join("\n")
}

test "a screen of similar lines joins where it scrolled to, and loses no line" {
  scrolled = each(1..10)
  expect stitched([log_lines(0, 10), log_lines(scrolled, 10)]).text() == log_lines(0, scrolled + 10)
}

test "a piece may start in settled text, and doesn't repeat it" {
  expect_joined(["a b c d e", "d e f", "b c d e f g"], "a b c ", "d e f g")
}

test "a piece's corrections are ignored in settled text, and still apply to the tail" {
  start = each("A B C D", "a x c d", "a b c x", "a c d", "a b x c d")
  expect_joined(["a b c d e f", "e f g h", "{start} E f y h i"], "a b c d ", "E f y h i")
}

test "a word that's added at the front of the tail is kept" {
  captions = stitched(["go home think it is", "think it is fine", "I think it is fine"])
  expect captions.text() == "go home I think it is fine"
}

test "the text continues after the whole tail is taken back" {
  var captions = stitched(["a b c d e f g h", "g h", "a b c d e f"])
  expect captions.tail() == ""
  expect captions.feed("e f x") is :joined(_)
  expect captions.text() == "a b c d e f x"
}

test "punctuation that two pieces share isn't doubled" {
  expect stitched(["wait — go home", "— go home now"]).text() == "wait — go home now"
  expect stitched(["Hi. >> How are", ">> How are you", "are you well"]).settled == "Hi. >> How "
  expect stitched(["你好，世界", "，世界很大"]).text() == "你好，世界很大"
  expect stitched(["said “go home", "“Go home!”"]).text() == "said “Go home!”"
}

test "shared punctuation isn't doubled when its lines are wrapped differently" {
  expect stitched(["Hi. >>\nHow are", ">> How are you"]).text() == "Hi. >>\nHow are you"
  expect stitched(["he said, “go home", ",\r\n“go home now"]).text() == "he said, “go home now"
}

test "punctuation isn't left out as shared if the text doesn't have it there" {
  expect stitched(["it costs $40 a month", "$40 a month or more"]).text()
    == "it costs $40 a month or more"
}

test "an opening quote isn't shared with a closing one" {
  expect stitched([`say "stop" go home`, `"go home"`]).text() == `say "stop" "go home"`
}

test "a piece that starts like the gap marker is kept whole" {
  expect stitched(["a b", "[...] c d"]).tail() == "[...] c d"
}

test "a word keeps the opening punctuation that has scrolled off, through any number of pieces" {
  var captions = stitched(["It was -5 degrees out", "5 degrees out there"])
  expect captions.feed("5 degrees out there") == :repeated
  _ = captions.feed("5 degrees out there today")
  expect captions.settled == "It was " and captions.tail() == "-5 degrees out there today"
}

test "a word that keeps its opening punctuation takes the rest of its newer spelling" {
  captions = stitched([`she said ("go home now`, `"go home now") and`, `Go, home now") and left`])
  expect captions.text() == `she said ("Go, home now") and left`
}

test "a repeat keeps the opening punctuation that has scrolled off" {
  var captions = stitched(["-5 degrees out"])
  expect captions.feed("5 degrees out.") == :repeated
  expect captions.text() == "-5 degrees out."
}

test "opening punctuation may have spaces in it, and be wrapped differently" {
  (piece, expected) = each(
    (`"How are you`, `>> "How are you`),
    (`> "How are you`, `>> "How are you`),
    (">\n\"How are you", `>> "How are you`),
    (">>\n\"How are you", ">>\n\"How are you"),
  )

  expect stitched([`>> "How are`, piece]).text() == expected
}

test "different opening punctuation wins, and a later word or a corrected one can lose its own" {
  (piece, expected) = each(
    ("+5 degrees out there", "It was +5 degrees out there"),
    ("(-5 degrees out there", "It was (-5 degrees out there"),
    ("was 5 degrees out there", "It was 5 degrees out there"),
    ("It was 5 degrees out there", "It was 5 degrees out there"),
  )

  expect stitched(["It was -5 degrees out", piece]).text() == expected
  expect stitched(["It was -5 degrees out there", "6 degrees out there"]).text()
    == "It was 6 degrees out there"
}

test "a repeat doesn't keep the punctuation of a later word, even if it's the first that's open" {
  var captions =
    stitched(["It was -5 degrees out", "-5 degrees out there", "was -5 degrees out there"])
  expect captions.feed("was 5 degrees out there") == :repeated
  expect captions.settled == "It was " and captions.tail() == "5 degrees out there"
}

test "a number has its own sign in a script without spaces" {
  (first, expected) = each(("+5", "+5"), ("3", "3"), ("5", "-5"), ("-5", "-5"))
  expect_joined(
    ["明天的气温是-5度左右吧", "{first}度左右吧，请注意"],
    "明天的气温是",
    "{expected}度左右吧，请注意",
  )
  expect_joined(["这本书的价格是$25一本", "¥25一本，不贵"], "这本书的价格是", "¥25一本，不贵")
}

test "a minus that's added to the first open word is kept if the piece scrolls back" {
  expect_joined(
    ["明天的气温是5度左右", "5度左右，请注意", "气温是-5度左右，请注意保暖"],
    "明天的气温是",
    "-5度左右，请注意保暖",
  )
}

test "a number keeps its sign if a cut leaves only an accent of the word before" {
  expect_joined(["一丁\u{301}$25万丈三上", "\u{301}$25万丈三上下"], "一", "丁\u{301}$25万丈三上下")
}

test "a different sign replaces one that stands alone before the piece's first word" {
  expect_joined(["It costs $ 5 a day", "€ 5 a day now"], "It costs ", "€ 5 a day now")
  expect_joined(
    ["Good evening. >> Thank you very much", "- Thank you very much indeed"],
    "Good evening. ",
    "- Thank you very much indeed",
  )
}

test "a lone sign is replaced however the word after it is" {
  (word, first) = each(("5", "6"), ("e-mail", "email"), ("email", "e-mail"), ("“Go", "Go"))
  piece = "- {first} b c d f g h i"
  expect_joined(["so >> {word} b c d f g h", piece], "so ", piece)
}

test "punctuation stays unless it's a lone sign, and the piece has just a different one" {
  (earlier, piece, expected) = each(
    ("It costs $ 5 a day", "5 a day now", "It costs $ 5 a day now"),
    ("Bonjour ! Merci à tous", "- Merci à tous ici", "Bonjour ! - Merci à tous ici"),
    ("Hi. >> How are", "> How are you", "Hi. >> How are you"),
    ("Hi. >> How are", "— How are you", "Hi. >> — How are you"),
    ("Hi. >> How are", "- “How are you", "Hi. >> - “How are you"),
    ("It made $ -5 a day", "-5 a day now", "It made $ -5 a day now"),
    ("It made > $ 5 a day", "> $ 5 a day now", "It made > $ 5 a day now"),
    ("in C++ we can", "- we can go", "in C++ - we can go"),
    ("It costs $ 15 a day now", "€ 5 a day now too", "It costs $ 15 a day now too"),
  )

  expect stitched([earlier, piece]).text() == expected
}

test "a lone sign stays once it has settled" {
  expect_joined(
    ["It costs $ 5 a day", "5 a day now", "€ 5 a day now too"],
    "It costs $ ",
    "€ 5 a day now too",
  )
}

test "the sign that replaced a lone one is still open, even to a piece that scrolls back" {
  (first, tail) = each(
    ("5", "€ 5"),
    ("£ 5", "£ 5"),
    ("costs € 5", "€ 5"),
    ("sts € 5", "€ 5"),
    ("costs £ 5", "£ 5"),
    ("costs 5", "5"),
  )

  expect_joined(
    ["It costs $ 5 a day", "€ 5 a day now", "{first} a day now too"],
    "It costs ",
    "{tail} a day now too",
  )
}

test "a later lone sign settles as usual after one was replaced" {
  expect_joined(
    ["a $ 5 b $ 6 c", "€ 5 b $ 6 c d", "6 c d f", "b € 6 c d f g"],
    "a € 5 b $ ",
    "6 c d f g",
  )
}

test "a sign that touches its word doesn't replace a lone one" {
  expect_joined(["It costs $ 5 a day", "€5 a day now"], "It costs $ ", "€5 a day now")
}

test "the sign that replaces a lone one isn't written if the text already ends with it" {
  expect_joined(["so - $ 5 a day", "- 5 a day now"], "so - ", "5 a day now")
}

test "a lone sign that was replaced before an end or a gap doesn't affect one after it" {
  is_ended = each(true, false)
  var captions = stitched(["It costs $ 5 a day", "€ 5 a day now"])
  if is_ended { captions.end_utterance() }
  for piece in ["We pay $ 6 a week", "6 a week now", "pay $ 6 a week now too"] {
    _ = captions.feed(piece)
  }

  expect captions.tail() == "6 a week now too"
  if is_ended {
    expect captions.settled == "It costs € 5 a day now\nWe pay $ " and captions.gaps.is_empty()
  } else {
    expect captions.settled == "It costs € 5 a day now [...] We pay $ " and captions.gaps == [24]
  }
}

test "a correction doesn't run into the word before it" {
  (earlier, newer, expected) = each(
    ("In 2020,five people went home", "5 people went home", "In 2020, 5 people went home"),
    ("sing♪ la di da", "oh la di da", "sing oh la di da"),
    ("iPhone八很好用", "8很好用", "iPhone 8很好用"),
    ("so♪oh la di da", "👍 la di da", "so♪ 👍 la di da"),
    ("quick♪ a b c d e f", "ick brown a b c d e f", "quick brown a b c d e f"),
  )

  expect stitched([earlier, newer]).text() == expected
  expect stitched([earlier, newer, newer, "bye"]).settled == "{expected} [...] "
}

// Few enough that pieces overlap, and put together with or without anything between them.
const snippets: List<Text> = [
  "a",
  "B",
  "ab ",
  "7",
  "好",
  "ก",
  "♪",
  "🇩",
  "\u{301}",
  "\u{e35}",
  "\u{200d}",
  "\u{600}",
  " ",
  " ",
  "\n",
  ",",
  ".",
  "'",
  "-",
  " “",
  "” ",
]

type Snippet = Size where it < snippets.size

// The source grows by `back`, and its ending is shown as it is, and then with `front` before it.
data Scroll { kept: u8, front: Snippet, back: [Snippet; 4] }

test "the written text splits back into the words that were kept" (scrolls: List<Scroll>) {
  var captions = Stitcher.new(Options { min_words: 1, min_agreement: 50, gap_marker: "|" })
  var source = List<Char>()
  for scroll in scrolls {
    for snippet in scroll.back { source.extend(snippets[snippet].char_list()) }
    shown = source.last_items(6 + Int(scroll.kept) % 16).map(c => "{c}").join("")
    for piece in [shown, snippets[scroll.front] + shown] {
      _ = captions.feed(piece)
      since_gap = (captions.gaps.last() else -1) + 1
      expect words.split(captions.text()[since_gap..]).keys == captions.passage.keys
      expect words.split(captions.tail()).keys
        == captions.passage.keys.last_items(captions.passage.open.size)
    }
  }
}
