import system { FakeLog, FakeStdin, FakeStdout }

const captions: [u8] = embed "captions.txt"

test "the sample captions are printed as one text" {
  var stdout = FakeStdout.new()
  code = with Stdin = FakeStdin.new(captions), Stdout = edit stdout, Log = FakeLog.new() { main() }
  expect code == 0
  expect stdout.out.utf8_lossy()
    == "Good evening, and welcome to the weather report. Rain is on its way [...] "
      + "sunny again by Friday.\n"
}
