import system { FakeLog, FakeStdout }

test "the survey is smoothed, and the well stays" {
  var stdout = FakeStdout.new()
  code = with Console = edit stdout, Log = FakeLog.new() { main() }
  expect code == 0

  printed = stdout.out.utf8_lossy()
  expect printed.lines()[3] == ".~~~#~..#..~....##.#####   ~~~~~~.....~.....#######"
  expect printed.ends_with("That's 111 for readings and 54 for borders.\n")
}
