// These tests run the real main on a fake terminal. Time is simulated, so waiting takes no time.
import sockets { FakeSignals }
import system { FakeDisk, FakeEnv, FakeLog, FakeStdin, FakeStdout }
import unix { FakeTerminal }

fn disk_with_example() -> FakeDisk {
  var disk = FakeDisk.new()
  disk.files["trace.json"] = copy example
  disk
}

const example: [u8] = embed "../examples/login.json"

with Env = FakeEnv { vars: Map(), arguments: ["trace.json"] },
  Fs, Disk = disk_with_example(),
  Log = FakeLog.new(),
  Signals = FakeSignals.new(),
  Stdin = FakeStdin { input: [], stays_open: true },
  Stdout, Console = FakeStdout.new(),
  Terminal = FakeTerminal.new()

test "q quits, and the terminal is put back" {
  // If the q were lost, the program would rightly keep running.
  run_as_written()
  Stdin.after(2s, "q")
  expect main() == 0 and Terminal.mode is :normal
  expect Stdout.out.contains("/login")
}

test "Ctrl-C isn't a success" {
  run_as_written()
  Stdin.after(1s, "\x03")
  expect main() == 130
}

test "the terminal is put back after SIGTERM" {
  run_as_written()  // If the signal were lost, the program would rightly keep running.
  Signals.after(1s, :term)
  _ = main()
  expect Terminal.mode is :normal and Signals.exit_signal == :term
}

test "a run with no terminal is refused, with the reason" {
  Terminal.attached = false
  expect main() == 1 and Log.lines.any(line => line.contains("can't use the terminal"))
}

test "a missing file is refused, with the reason" {
  Env.arguments = ["other.json"]
  expect main() == 1 and Log.lines.any(line => line.contains("no such file"))
}

test "a damaged file is refused with what's wrong, without taking over the screen" {
  Fs.files["trace.json"] = copy `{"resourceSpans":[{"scopeSpans":[{"spans":[{}]}]}]}`.bytes
  expect main() == 1 and Stdout.out.is_empty()
  expect Log.lines.any(line => line.contains("spans[0].startTimeUnixNano"))
}

test "a batch that can't be read is refused by its line and its list" {
  lines = `{"resourceSpans":[]}` + "\n" + `{"resourceSpans":[{"scope_spans":[{}]}]}`
  Fs.files["trace.json"] = copy lines.bytes
  expect main() == 1
  expect Log.lines.any(line => line.contains("line 2") and line.contains("scope_spans"))
}

test "a file whose first line is damaged is refused with where its JSON goes wrong" {
  lines = `{"resourceSpans":[` + ("\n" + `{"resourceSpans":[]}`).repeat(2)
  Fs.files["trace.json"] = copy lines.bytes
  expect main() == 1 and Log.lines.any(line => line.contains("syntax error at line 3, column 1"))
}

test "a file without the trace that was asked for is refused, with the reason" {
  Env.arguments = ["trace.json", "--trace", "1234"]
  expect main() == 1 and Log.lines.any(line => line.contains("no trace with that id"))
}

test "the demo needs no file" {
  run_as_written()
  Env.arguments = ["--demo"]
  Stdin.after(1s, "q")
  expect main() == 0 and Stdout.out.contains("/checkout")
}

test "the command line needs either a file or the demo" {
  Env.arguments = each([], ["trace.json", "--demo"], ["--demo", "--trace", "1"])
  expect main() == 2 and Stdout.out.is_empty()
}
