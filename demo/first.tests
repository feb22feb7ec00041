import system { FakeLog, FakeStdout }

const source: Str = embed "first.stet"
const readme: Str = embed "../README.md"

test "the example prints what its comments say" {
  with Stdout, Console = FakeStdout.new(), Log = FakeLog.new() {
    main()
    expect Stdout.out.utf8_lossy()
      == "Good evening, and welcome to the weather report. [...] \nsunny again by Friday\n[48]\n"
  }
}

test "README.md shows this example" {
  (_, body) = source.cut_text("fn main")
  expect body is some(code) and readme.contains(code)
}
