// Joins three captions. README.md shows this example.

import stitcher { Stitcher }

fn main() {
  var captions = Stitcher.new()
  _ = captions.feed("Good evening, and welcome to the whether")
  _ = captions.feed("and welcome to the weather report.")
  _ = captions.feed("sunny again by Friday")

  Console.print(captions.settled)   // Good evening, and welcome to the weather report. [...]
  Console.print(captions.tail())    // sunny again by Friday
  Console.print("{captions.gaps}")  // [48]
}
