// These tests run the real main on a fake terminal. Time is simulated, so waiting takes no time.
import clock { FakeRandom }
import sockets { FakeSignals }
import system { FakeEnv, FakeLog, FakeStdin, FakeStdout }
import unix { FakeTerminal }
import extra/tui

with Env = FakeEnv.new(),
  Log = FakeLog.new(),
  Signals = FakeSignals.new(),
  Stdin = FakeStdin { input: [], stays_open: true },
  Stdout, Console = FakeStdout.new(),
  Terminal = FakeTerminal.new()

// Runs the program for this long, and returns what's then on the screen.
fn screen_after(time: Duration) -> Text {
  Stdout.out = []
  Stdin.after(time, "\x03")
  expect main() == 130

  // Leaving the alternate screen would wipe it.
  (drawn, _) = Stdout.out.cut_bytes("\x1b[?1049l")
  var screen = tui.Pane.new(80, 24, 0)
  _ = screen.push(drawn)
  screen.frame(0).text()
}

// The screen three seconds after a first step, on a machine whose randomness has this seed.
fn screen_with_seed(seed: u64) -> Text {
  Stdin.after(1s, "\rd")
  with Random = FakeRandom { seed } { screen_after(4s) }
}

test "Q and then Y quits, and the terminal is put back" {
  // If a key were lost, the program would rightly keep running.
  run_as_written()
  Stdin.after(1s, "\r")
  Stdin.after(2s, "q")
  Stdin.after(3s, "y")
  expect main() == 0 and Terminal.mode is :normal
  expect Stdout.out.contains("Coal") and Stdout.out.contains("Quit the game?")
}

test "keys that were typed ahead do nothing on a terminal that's too small, until it grows" {
  run_as_written()
  (Terminal.columns, Terminal.rows) = (60, 15)
  Stdin.after(0s, "\rd r")
  Terminal.after(1s, 80, 24)
  Signals.after(1s, :winch)
  Stdin.after(2s, "q")
  expect main() == 0 and Stdout.out.contains("THE SLIME HAS THE KEY")
}

test "Ctrl-C isn't a success, and works on a terminal that's too small" {
  run_as_written()
  Terminal.columns = each(80, 60)
  Stdin.after(1s, "\x03")
  expect main() == 130
}

test "the terminal is put back after SIGTERM" {
  run_as_written()  // If the signal were lost, the program would rightly keep running.
  Signals.after(1s, :term)
  _ = main()
  expect Terminal.mode is :normal and Signals.exit_signal == :term
}

test "the program says so if there's no terminal" {
  Terminal.attached = false
  expect main() == 1 and Log.lines.any(line => line.contains("can't use the terminal"))
}

test "--cellar chooses where to start" {
  run_as_written()
  Env.arguments = ["--cellar", "5"]
  Stdin.after(1s, "q")
  expect main() == 0 and Stdout.out.contains("Undercroft")
}

test "the sixth cellar explains its gate, and E does nothing there before the first step" {
  run_as_written()
  Env.arguments = ["--cellar", "6"]
  Stdin.after(1s, "\r")
  Stdin.after(2s, "e")
  screen = screen_after(7s)
  expect screen.contains("Cellar 6 of 8") and screen.contains("E drops it")
  expect screen.contains("1:30") and screen.lines()[2..19].count(row => row.contains("::")) == 5
}

test "with NO_COLOR, a dropped gate looks like nothing else, and a restart opens it" {
  run_as_written()
  Env.arguments = ["--cellar", "7"]
  Env.vars = Map.of_pairs([("TERM", "xterm-256color"), ("NO_COLOR", "1")])
  restarts = each(false, true)
  Stdin.after(1s, "\rde")
  if restarts { Stdin.after(1.5s, "ry") }
  board = screen_after(2s).lines()[2..20].join("\n")
  expect board.count("██") == if restarts { 0 } else { 4 }
  expect board.lines().count(row => row.contains(":")) == if restarts { 8 } else { 4 }
}

test "a cellar that doesn't exist is refused" {
  Env.arguments = ["--cellar", each("0", "9")]
  expect main() == 2 and Log.lines.any(line => line.contains("no such cellar"))
}

test "with NO_COLOR, the floor above the player is marked as lit until the lantern is hooded" {
  run_as_written()
  Env.vars = Map.of_pairs([("TERM", "xterm-256color"), ("NO_COLOR", "1")])
  is_hooded = each(false, true)
  Stdin.after(1s, if is_hooded { "\r " } else { "\r" })
  screen = screen_after(2s)
  rows = screen.lines()
  row = rows.find_where(line => line.contains("@")) else panic("no player in {screen}")
  column = rows[row].char_list().find('@') else panic("no player in {screen}")
  expect (rows[row - 1].char_list()[column] == '·') == not is_hooded
  expect screen.contains("·") == not is_hooded and rows[row].ends_with("  []")
}

test "the light's mark is drawn in 16 and 256 colors too, and not in true color" {
  run_as_written()
  (term, color_term, is_marked) =
    each(("xterm", "", true), ("xterm-256color", "", true), ("xterm", "truecolor", false))
  Env.vars["TERM"] = term
  if not color_term.is_empty() { Env.vars["COLORTERM"] = color_term }
  Stdin.after(1s, "\r")
  expect screen_after(2s).contains("·") == is_marked
}

test "the slime takes another course in each run, though the keys are the same" {
  run_as_written()
  screens = List.filled_by(4, seed => screen_with_seed(u64(seed)))
  expect Set.of(screens).size == screens.size

  // Nothing but the randomness set those runs apart.
  expect screen_with_seed(0) == screens[0]
}
