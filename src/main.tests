// These tests run the real main on a fake terminal. Time is simulated, so waiting takes no time.
import sockets { FakeSignals }
import system { FakeDisk, FakeEnv, FakeLog, FakeStdin, FakeStdout }
import unix { FakeTerminal }

with Env = FakeEnv { vars: Map.of_pairs([("TZ", "UTC")]), arguments: ["book.json"] },
  Fs, Disk, FileInfo, FileControl = FakeDisk.new(),
  Log = FakeLog.new(),
  Signals = FakeSignals.new(),
  Stdin = FakeStdin { input: [], stays_open: true },
  Stdout, Console = FakeStdout.new(),
  Terminal = FakeTerminal.new()

test "q quits, and the terminal is put back" {
  // If the q were lost, the program would rightly keep running.
  run_as_written()
  Stdin.after(2s, "q")
  expect main() == 0 and Terminal.mode is :normal
  expect Stdout.out.contains("Ladder")
}

test "Ctrl-C isn't a success" {
  run_as_written()
  Stdin.after(1s, "\x03")
  expect main() == 130
}

test "the terminal is put back after SIGTERM" {
  run_as_written()  // If the signal were lost, the program would rightly keep running.
  Signals.after(1s, :term)
  _ = main()
  expect Terminal.mode is :normal and Signals.exit_signal == :term
}

test "it says so if there's no terminal" {
  Terminal.attached = false
  expect main() == 1 and Log.lines.any(line => line.contains("can't use the terminal"))
}

test "a file that isn't a book is left alone" {
  run_as_written()
  Fs.files["book.json"] = copy "shopping list".bytes
  expect main() == 1 and Fs.files["book.json"] == "shopping list"
  expect Log.lines.any(line => line.contains("can't read the book"))
}

test "an Alt key doesn't close a form or quit" {
  run_as_written()
  Stdin.after(1s, "nAnnex")
  Stdin.after(2s, each("\x1bq", "\x1bb", "\x1b\x1b"))
  Stdin.after(3s, "\t2\r")
  Stdin.after(4s, "q")
  expect main() == 0
  expect Fs.files.get("book.json") is some(saved) and saved.contains("Annex")
}

test "Esc by itself closes a form" {
  run_as_written()
  Stdin.after(1s, "nAnnex")
  Stdin.after(2s, "\x1b")
  Stdin.after(2100ms, "q")
  expect main() == 0 and not Fs.files.has("book.json")
}
