import system { FakeLog, FakeStdout }

const source: Str = embed "live.stet"
const readme: Str = embed "../README.md"

test "the example prints what its comments say" {
  with Stdout, Console = FakeStdout.new(), Log = FakeLog.new() {
    main()
    expect Stdout.out.utf8_lossy()
      == "2 words removed\n2 drafts dropped\n"
        + "Good evening.\nwe will meet at the station at two forty three\n"
  }
}

test "README.md shows this example" {
  (_, body) = source.cut_text("fn main")
  expect body is some(code) and readme.contains(code)
}
