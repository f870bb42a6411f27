import system { FakeLog, FakeStdin, FakeStdout }

// Returns the exit code and what was printed.
fn run(input: [u8]) -> (Int, Text) {
  var stdout = FakeStdout.new()
  code = with Console = edit stdout, Log = FakeLog.new(), Stdin = FakeStdin.new(input) { main() }
  (code, stdout.out.utf8_lossy())
}

const sample: [u8] = embed "sample.log"

test "the sample log has five templates" {
  (code, output) = run(sample)
  expect code == 0
  expect output.lines() == [
    "       4  Jan <*> <*> <*> Failed password for invalid user <*> from <*> port <*>",
    "       3  Jan <*> <*> <*> Accepted <*> for <*> from <*> port <*>",
    "       2  Jan <*> <*> <*> Connection closed by <*> [preauth]",
    "       2  Jan <*> <*> kernel: <*> link is <*>",
    "       1  Jan <*> <*> backup: wrote <*> files in <*>",
  ]
}

test "a line that isn't text is refused" { expect run([0xff, '\n']) == (1, "") }
