// Reads one piece from each line of standard input, and prints the text as it settles.

import io
import stitcher { Stitcher }

fn main() {
  var captions = Stitcher.new()
  io.each_stdin_line(line => {
    printed = captions.settled.size
    _ = captions.feed(line.utf8_lossy())
    io.write_stdout(captions.settled[printed..])
  })

  // No piece is left that could correct the tail.
  io.write_stdout("{captions.tail()}\n")
}
