// Follows a speech recognizer. README.md shows this example.

import stitcher { Options, Stitcher }

fn main() {
  var speech = Stitcher.new(Options { draft_words: 3 })
  _ = speech.feed("Could")
  _ = speech.feed("Good even")  // This replaces the first guess.
  _ = speech.feed("Good evening.")
  speech.end_utterance()

  _ = speech.feed("uh huh")  // This was only a cough.
  removed = speech.cancel_utterance()
  Console.print("{removed} words removed")  // 2 words removed

  _ = speech.feed("we will meet at the station at tea for tree")
  if speech.feed("meet at the station at two forty three") is :joined(overlap) {
    Console.print("{overlap.dropped} drafts dropped")  // 2 drafts dropped
  }

  speech.end_utterance()

  // Good evening.
  // we will meet at the station at two forty three
  Console.print(speech.settled)
}
