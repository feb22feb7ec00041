// Runs a long stream of short pieces, and a few long pieces, through the built package.

import stitcher { Stitcher }

// Every piece but the first lacks its first `cut` letters.
fn check_rebuilt(total: Size, piece_size: Size, step: Size, cut: Size) {
  require step > 0, piece_size <= total

  speech = List.filled_by(total, i => "word{i}")
  var captions = Stitcher.new()
  for start in 0..=total - piece_size by step {
    piece = speech[start..start + piece_size].join(" ")
    _ = captions.feed(if start == 0 { piece } else { piece[cut..] })
  }

  if captions.text() != speech.join(" ") { panic("the text wasn't rebuilt from its pieces") }
}

fn main() {
  for cut in [0, 2] {
    check_rebuilt(total: 200_000, piece_size: 16, step: 4, cut: cut)
    check_rebuilt(total: 8_000, piece_size: 4_000, step: 2_000, cut: cut)
  }
}
