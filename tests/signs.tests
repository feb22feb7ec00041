// Signs that a later piece corrects.

import ./helpers { expect_joined, stitched }

// ---- A number's sign in a script without spaces ----

test "a number has its own sign in a script without spaces" {
  (first, expected) = each(("+5", "+5"), ("3", "3"), ("5", "-5"), ("-5", "-5"))
  expect_joined(
    ["明天的气温是-5度左右吧", "{first}度左右吧，请注意"],
    "明天的气温是",
    "{expected}度左右吧，请注意",
  )
  expect_joined(["这本书的价格是$25一本", "¥25一本，不贵"], "这本书的价格是", "¥25一本，不贵")
}

test "a minus that's added to the first open word is kept if the piece scrolls back" {
  expect_joined(
    ["明天的气温是5度左右", "5度左右，请注意", "气温是-5度左右，请注意保暖"],
    "明天的气温是",
    "-5度左右，请注意保暖",
  )
}

test "a number keeps its sign if a cut leaves only an accent of the word before" {
  expect_joined(["一丁\u{301}$25万丈三上", "\u{301}$25万丈三上下"], "一", "丁\u{301}$25万丈三上下")
}

// ---- A sign that stands alone between spaces ----

test "a different sign replaces one that stands alone before the piece's first word" {
  expect_joined(["It costs $ 5 a day", "€ 5 a day now"], "It costs ", "€ 5 a day now")
  expect_joined(
    ["Good evening. >> Thank you very much", "- Thank you very much indeed"],
    "Good evening. ",
    "- Thank you very much indeed",
  )
}

test "a lone sign is replaced however the word after it is" {
  (word, first) = each(("5", "6"), ("e-mail", "email"), ("email", "e-mail"), ("“Go", "Go"))
  piece = "- {first} b c d f g h i"
  expect_joined(["so >> {word} b c d f g h", piece], "so ", piece)
}

test "punctuation stays unless it's a lone sign, and the piece has just a different one" {
  (earlier, piece, expected) = each(
    ("It costs $ 5 a day", "5 a day now", "It costs $ 5 a day now"),
    ("Bonjour ! Merci à tous", "- Merci à tous ici", "Bonjour ! - Merci à tous ici"),
    ("Hi. >> How are", "> How are you", "Hi. >> How are you"),
    ("Hi. >> How are", "— How are you", "Hi. >> — How are you"),
    ("Hi. >> How are", "- “How are you", "Hi. >> - “How are you"),
    ("It made $ -5 a day", "-5 a day now", "It made $ -5 a day now"),
    ("It made > $ 5 a day", "> $ 5 a day now", "It made > $ 5 a day now"),
    ("in C++ we can", "- we can go", "in C++ - we can go"),
    ("It costs $ 15 a day now", "€ 5 a day now too", "It costs $ 15 a day now too"),
  )

  expect stitched([earlier, piece]).text() == expected
}

test "a lone sign stays once it has settled" {
  expect_joined(
    ["It costs $ 5 a day", "5 a day now", "€ 5 a day now too"],
    "It costs $ ",
    "€ 5 a day now too",
  )
}

test "the sign that replaced a lone one is still open, even to a piece that scrolls back" {
  (first, tail) = each(
    ("5", "€ 5"),
    ("£ 5", "£ 5"),
    ("costs € 5", "€ 5"),
    ("sts € 5", "€ 5"),
    ("costs £ 5", "£ 5"),
    ("costs 5", "5"),
  )

  expect_joined(
    ["It costs $ 5 a day", "€ 5 a day now", "{first} a day now too"],
    "It costs ",
    "{tail} a day now too",
  )
}

test "a later lone sign settles as usual after one was replaced" {
  expect_joined(
    ["a $ 5 b $ 6 c", "€ 5 b $ 6 c d", "6 c d f", "b € 6 c d f g"],
    "a € 5 b $ ",
    "6 c d f g",
  )
}

test "a sign that touches its word doesn't replace a lone one" {
  expect_joined(["It costs $ 5 a day", "€5 a day now"], "It costs $ ", "€5 a day now")
}

test "the sign that replaces a lone one isn't written if the text already ends with it" {
  expect_joined(["so - $ 5 a day", "- 5 a day now"], "so - ", "5 a day now")
}

test "a lone sign that was replaced before an end or a gap doesn't affect one after it" {
  is_ended = each(true, false)
  var captions = stitched(["It costs $ 5 a day", "€ 5 a day now"])
  if is_ended { captions.end_utterance() }
  for piece in ["We pay $ 6 a week", "6 a week now", "pay $ 6 a week now too"] {
    _ = captions.feed(piece)
  }

  expect captions.tail() == "6 a week now too"
  if is_ended {
    expect captions.settled == "It costs € 5 a day now\nWe pay $ " and captions.gaps.is_empty()
  } else {
    expect captions.settled == "It costs € 5 a day now [...] We pay $ " and captions.gaps == [24]
  }
}
