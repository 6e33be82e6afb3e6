// The water's gauge and the clock.
import ../helpers/screen { Screen }

test "the water rises with the clock" {
  var screen = Screen.new()
  _ = screen.type_keys("\rw")
  for _ in 0..8 { expect screen.type_keys("").contains("1:30") }
  expect screen.type_keys("").contains("1:29")
}

test "the water's gauge fills as the time runs out" {
  var screen = Screen.new(), text = screen.type_keys("\r")
  expect text.contains("Water ░░░░░░░░░░░░░░░░ 1:30")
  _ = screen.type_keys("w")
  for _ in 1..225 { text = screen.type_keys("") }
  expect text.contains("Water ████░░░░░░░░░░░░ 1:08")
}

test "the water waits for the first step, however often Enter is pressed" {
  var screen = Screen.new(), text = screen.type_keys("\r\r")
  for _ in 0..20 { text = screen.type_keys("") }
  expect text.contains("1:30") and text.contains("The water starts to rise at your first step.")
}
