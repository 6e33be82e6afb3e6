// The water's gauge and the clock.
import extra/tui { Color, Frame }
import ../helpers/screen { Screen }

// The colors of the gauge's water and of the clock, which must show this time.
fn water_colors(frame: Frame, clock: Str) -> Set<Color> {
  row = frame.text().lines().find_where(line => line.contains("Water ")) else panic("no gauge")
  runs = frame.runs()[row].filter(run => run.text.contains("█") or run.text.contains(":"))
  expect runs.any(run => run.text.contains("█")) and runs.any(run => run.text.contains(clock))
  Set.of(runs.map(run => run.style.color))
}

test "the water rises with the clock" {
  var screen = Screen.new()
  _ = screen.type_keys("\rw")
  for _ in 0..8 { expect screen.type_keys("").contains("1:30") }
  expect screen.type_keys("").contains("1:29")
}

test "the water's gauge fills as the time runs out" {
  var screen = Screen.new(), text = screen.type_keys("\r")
  expect text.contains("Water ░░░░░░░░░░░░░░░░ 1:30")
  _ = screen.type_keys("w")
  for _ in 1..225 { text = screen.type_keys("") }
  expect text.contains("Water ████░░░░░░░░░░░░ 1:08")
}

test "the water waits for the first step, however often Enter is pressed" {
  var screen = Screen.new(), text = screen.type_keys("\r\r")
  for _ in 0..20 { text = screen.type_keys("") }
  expect text.contains("1:30") and text.contains("The water starts to rise at your first step.")
}

test "the water's gauge and the clock are blue down to 0:16, and red from 0:15 on" {
  var screen = Screen.new()
  _ = screen.type_keys("\rw")

  // It takes three seconds for the gauge to show any water.
  _ = screen.wait(2.9s)
  for seconds in reverse 1..=87 {
    clock = "{seconds / 60}:{(seconds % 60).zero_pad(2)}"
    color: Color = if seconds >= 16 { :blue } else { :red }
    for _ in 0..10 {
      expect water_colors(screen.frame(), clock) == Set.of([color])
      _ = screen.type_keys("")
    }
  }

  expect water_colors(screen.frame(), "0:00") == Set.of([Color.red])
}
