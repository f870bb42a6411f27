import system { FakeLog, FakeStdin, FakeStdout }
import ../tests/helpers { shop_name }

// Returns the exit code and what was printed.
fn run(input: [u8]) -> (Int, Text) {
  var stdout = FakeStdout.new()
  code = with Console = edit stdout, Log = FakeLog.new(), Stdin = FakeStdin.new(input) { main() }
  (code, stdout.out.utf8_lossy())
}

const sample: [u8] = embed "sample.log"

test "the sample log has five templates" {
  (code, output) = run(sample)
  expect code == 0
  expect output.lines() == [
    "       4  Jan <*> <*> <*> Failed password for invalid user <*> from <*> port <*>",
    "       3  Jan <*> <*> <*> Accepted <*> for <*> from <*> port <*>",
    "       2  Jan <*> <*> <*> Connection closed by <*> [preauth]",
    "       2  Jan <*> <*> kernel: <*> link is <*>",
    "       1  Jan <*> <*> backup: wrote <*> files in <*>",
  ]
}

test "the messages of evicted clusters are counted on the last line" {
  var input = "7 AAA\n"
  for number in 0..=1_000 { input.add("7 {shop_name(number)}\n") }
  (code, output) = run(input)
  lines = output.lines()
  expect code == 0 and lines.size == 1_001
  expect lines[0] == "       1  <*> AAB" and lines[999] == "       1  <*> BMM"
  expect lines[1_000] == "       2  (in evicted clusters)"
}

test "no input prints nothing" { expect run([]) == (0, "") }

test "a line that isn't text is refused" { expect run([0xff, '\n']) == (1, "") }
