// These tests run the real main on a fake terminal. Time is simulated, so waiting takes no time.
import sockets { FakeSignals }
import system { FakeEnv, FakeLog, FakeStdin, FakeStdout }
import unix { FakeTerminal }
import extra/tui

with Env = FakeEnv.new(),
  Log = FakeLog.new(),
  Signals = FakeSignals.new(),
  Stdin = FakeStdin { input: [], stays_open: true },
  Stdout, Console = FakeStdout.new(),
  Terminal = FakeTerminal.new()

test "q quits, and the terminal is put back" {
  // If the q were lost, the program would rightly keep running.
  run_as_written()
  Stdin.after(1s, "\r")
  Stdin.after(2s, "w")
  Stdin.after(3s, "qq")
  expect main() == 0 and Terminal.mode is :normal
  expect Stdout.out.contains(" GO ")
}

test "Ctrl-C isn't a success" {
  run_as_written()
  Stdin.after(1s, "\x03")
  expect main() == 130
}

test "the terminal is put back after SIGTERM" {
  run_as_written()  // If the signal were lost, the program would rightly keep running.
  Signals.after(1s, :term)
  _ = main()
  expect Terminal.mode is :normal and Signals.exit_signal == :term
}

test "it says so if there's no terminal" {
  Terminal.attached = false
  expect main() == 1 and Log.lines.any(line => line.contains("can't use the terminal"))
}

test "a whole rush takes three minutes, and --seed picks it" {
  run_as_written()
  Env.arguments = ["--seed", "77"]
  Stdin.after(1s, "\r")
  Stdin.after(182s, "q")
  expect main() == 0 and Stdout.out.contains("RUSH HOUR 77 IS OVER")
}

test "the game doesn't start with a seed that's out of range, or isn't a number" {
  (seed, complaint) = each(
    ("4294967296", "--seed must be from 0 to 4294967295"),
    ("-1", "--seed must be from 0 to 4294967295"),
    ("cow", "--seed has to be an integer"),
  )
  Env.arguments = ["--seed", seed]
  expect main() == 2 and Log.lines.any(line => line.contains(complaint))
  expect Stdout.out.is_empty()
}

// Types each of these at its time in rush 8, and returns the screen as it is two seconds later.
fn screen_after(typed: [(Duration, Str)]) -> Text {
  run_as_written()
  Env.arguments = ["--seed", "8"]
  Stdout.out.clear()
  Stdin.after(0s, "\r")
  for (time, keys) in typed { Stdin.after(time, keys) }
  Stdin.after(typed[typed.size - 1].0 + 2s, "\x03")
  _ = main()

  // The game's screen goes when the terminal is put back.
  (drawn, _) = Stdout.out.cut_bytes("\x1b[?1049l")
  var pane = tui.Pane(80, 24, 0)
  _ = pane.push(drawn)
  pane.frame(0).text()
}

test "Esc pauses and resumes, even if W or the up arrow follows at once" {
  (key, gap) = (each("w", "\x1b[A"), each(0ms, 30ms))
  typed = [(1s, "\x1b"), (1s + gap, key), (2s, "\x1b"), (2s + gap, key)]
  paused = screen_after(typed[..2])
  expect paused.contains("PAUSED") and paused.contains("North HALT")
  resumed = screen_after(typed)
  expect not resumed.contains("PAUSED") and resumed.contains("North  GO")
}

test "an arrow alone never pauses, even if its bytes come apart" {
  (rest, gap) = (each("[A", "OA"), each(0ms, 30ms))
  text = screen_after([(1s, "\x1b"), (1s + gap, rest)])
  expect not text.contains("PAUSED") and text.contains("North  GO")
}

test "Esc pauses whichever key follows at once, and then that key acts" {
  set_time_limit(120s)
  printable = List.filled_by(95, i => "{Char(u8(32 + i))}")
  keys = printable + ["\r", "\t", "\x7f", "é", "\x1b", "\x1b[B", "\x1bOC", "\x1b[15~"]
  (key, gap) = (keys[each(0..keys.size)], each(0ms, 30ms))
  text = screen_after([(1s, "\x1b"), (1s + gap, key[..])])
  if key is "q" | "Q" {
    expect Stdin.scheduled.size == 1  // It has quit before the Ctrl-C.
  } else if key is "p" | "P" | "\r" | "\x1b" {
    expect not text.contains("PAUSED") and text.contains("Time left    2:58")
  } else {
    expect text.contains("PAUSED") and text.contains("North HALT")
  }
}
