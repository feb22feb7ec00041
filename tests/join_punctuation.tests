// Punctuation where two pieces meet.

import ./helpers { stitched }

// ---- Punctuation and spaces between the two pieces ----

test "punctuation that two pieces share isn't doubled" {
  expect stitched(["wait — go home", "— go home now"]).text() == "wait — go home now"
  expect stitched(["Hi. >> How are", ">> How are you", "are you well"]).settled == "Hi. >> How "
  expect stitched(["你好，世界", "，世界很大"]).text() == "你好，世界很大"
  expect stitched(["said “go home", "“Go home!”"]).text() == "said “Go home!”"
}

test "shared punctuation isn't doubled when its lines are wrapped differently" {
  expect stitched(["Hi. >>\nHow are", ">> How are you"]).text() == "Hi. >>\nHow are you"
  expect stitched(["he said, “go home", ",\r\n“go home now"]).text() == "he said, “go home now"
}

test "punctuation isn't left out as shared if the text doesn't have it there" {
  expect stitched(["it costs $40 a month", "$40 a month or more"]).text()
    == "it costs $40 a month or more"
}

test "an opening quote isn't shared with a closing one" {
  expect stitched([`say "stop" go home`, `"go home"`]).text() == `say "stop" "go home"`
}

test "a piece that starts like the gap marker is kept whole" {
  expect stitched(["a b", "[...] c d"]).tail() == "[...] c d"
}

test "a correction doesn't run into the word before it" {
  (earlier, newer, expected) = each(
    ("In 2020,five people went home", "5 people went home", "In 2020, 5 people went home"),
    ("sing♪ la di da", "oh la di da", "sing oh la di da"),
    ("iPhone八很好用", "8很好用", "iPhone 8很好用"),
    ("so♪oh la di da", "👍 la di da", "so♪ 👍 la di da"),
    ("quick♪ a b c d e f", "ick brown a b c d e f", "quick brown a b c d e f"),
  )

  expect stitched([earlier, newer]).text() == expected
  expect stitched([earlier, newer, newer, "bye"]).settled == "{expected} [...] "
}

// ---- Opening punctuation that has scrolled off ----

test "a word keeps the opening punctuation that has scrolled off, through any number of pieces" {
  var captions = stitched(["It was -5 degrees out", "5 degrees out there"])
  expect captions.feed("5 degrees out there") == :repeated
  _ = captions.feed("5 degrees out there today")
  expect captions.settled == "It was " and captions.tail() == "-5 degrees out there today"
}

test "a word that keeps its opening punctuation takes the rest of its newer spelling" {
  captions = stitched([`she said ("go home now`, `"go home now") and`, `Go, home now") and left`])
  expect captions.text() == `she said ("Go, home now") and left`
}

test "a repeat keeps the opening punctuation that has scrolled off" {
  var captions = stitched(["-5 degrees out"])
  expect captions.feed("5 degrees out.") == :repeated
  expect captions.text() == "-5 degrees out."
}

test "opening punctuation may have spaces in it, and be wrapped differently" {
  (piece, expected) = each(
    (`"How are you`, `>> "How are you`),
    (`> "How are you`, `>> "How are you`),
    (">\n\"How are you", `>> "How are you`),
    (">>\n\"How are you", ">>\n\"How are you"),
  )

  expect stitched([`>> "How are`, piece]).text() == expected
}

test "different opening punctuation wins, and a later word or a corrected one can lose its own" {
  (piece, expected) = each(
    ("+5 degrees out there", "It was +5 degrees out there"),
    ("(-5 degrees out there", "It was (-5 degrees out there"),
    ("was 5 degrees out there", "It was 5 degrees out there"),
    ("It was 5 degrees out there", "It was 5 degrees out there"),
  )

  expect stitched(["It was -5 degrees out", piece]).text() == expected
  expect stitched(["It was -5 degrees out there", "6 degrees out there"]).text()
    == "It was 6 degrees out there"
}

test "a repeat doesn't keep the punctuation of a later word, even if it's the first that's open" {
  var captions =
    stitched(["It was -5 degrees out", "-5 degrees out there", "was -5 degrees out there"])
  expect captions.feed("was 5 degrees out there") == :repeated
  expect captions.settled == "It was " and captions.tail() == "5 degrees out there"
}
