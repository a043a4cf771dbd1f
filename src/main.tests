// These tests run the real main on a fake terminal. Time is simulated, so waiting takes no time.
import sockets { FakeSignals }
import system { FakeEnv, FakeLog, FakeStdin, FakeStdout }
import unix { FakeTerminal }
import ./feeds { sample_files }

with Env = FakeEnv { vars: Map(), arguments: ["feed", "--date", "2027-01-08"] },
  Fs, Disk, FileInfo, FileControl = sample_files().disk(),
  Log = FakeLog.new(),
  Signals = FakeSignals.new(),
  Stdin = FakeStdin { input: [], stays_open: true },
  Stdout, Console = FakeStdout.new(),
  Terminal = FakeTerminal.new()

test "Ctrl-Q quits, and the terminal is put back" {
  // If the key were lost, the program would rightly keep running.
  run_as_written()
  Stdin.after(2s, "\x11")
  expect main() == 0 and Terminal.mode is :normal
  expect Stdout.out.contains("Fri 8 Jan 2027")
}

test "Ctrl-C isn't a success" {
  run_as_written()
  Stdin.after(1s, "\x03")
  expect main() == 130
}

test "the terminal is put back after SIGTERM" {
  run_as_written()  // If the signal were lost, the program would rightly keep running.
  Signals.after(1s, :term)
  _ = main()
  expect Terminal.mode is :normal and Signals.exit_signal == :term
}

test "it says so if there's no terminal" {
  Terminal.attached = false
  expect main() == 1 and Log.lines.any(line => line.contains("can't use the terminal"))
}

test "a damaged feed is refused before the screen opens" {
  run_as_written()
  Fs.files["feed/trips.txt"].extend("\n9,weekday,extra,,\n")
  expect main() == 1 and Stdout.out.is_empty()
  expect Log.lines.any(
    line => line.contains(`trips.txt, line 18: route_id "9" isn't in routes.txt`)
  )
}

test "it names a file that's missing" {
  run_as_written()
  io.remove("feed/stop_times.txt")
  expect main() == 1 and Log.lines.any(line => line.contains("feed/stop_times.txt"))
}
