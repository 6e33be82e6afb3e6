// The cards of the title, the pause and the endings. questions.tests has those that ask.
import ../helpers/bot { Chaser, Gatekeeper }
import ../helpers/screen { Screen }

test "the game opens with the instructions, and Enter shows the cellar" {
  var screen = Screen.new()
  expect screen.type_keys("").contains("THE SLIME HAS THE KEY")
  text = screen.type_keys("\r")
  for part in [
    "The Coal Hole",
    "@*",
    "o╖",
    "╫╫",
    "[]",
    "1:30",
    "██████│██████████ 21  drops below 9",
    "21 cells in 1 blob",
  ] {
    expect text.contains(part)
  }
}

test "the title card shows the glyphs, and is whole on the smallest terminal" {
  var screen = Screen.new()
  screen.session.resize((78, 19))
  text = screen.type_keys("")
  for part in ["@* you", "o╖ the key", "╫╫ a grate", "[] the door", "╭─", "─╯"] {
    expect text.contains(part)
  }
}

test "a cellar can be won from the keyboard" {
  (number, ending) = each((1, "THE DOOR SWINGS OPEN"), (5, "THE DOOR SWINGS OPEN"))
  var screen = Screen.new(number)
  _ = screen.type_keys("\r")
  text = screen.play_to_end(Chaser {})
  expect text.contains(ending)
  expect text.contains("You got out with {screen.app.game.time_left()} to spare.")
}

test "a deep cellar can be won from the keyboard, and the last one leads to daylight" {
  (number, ending) =
    each((6, "THE DOOR SWINGS OPEN"), (7, "THE DOOR SWINGS OPEN"), (8, "DAYLIGHT AT LAST"))
  var screen = Screen.new(number)
  _ = screen.type_keys("\r")
  expect screen.play_to_end(Gatekeeper.new()).contains(ending)
}

test "a player who waits too long is told so" {
  var screen = Screen.new(), text = screen.type_keys("\rw")
  while screen.app.phase is not :over { text = screen.type_keys("") }
  expect text.contains("THE WATER CLOSES OVER YOU") and text.contains("0:00")
}
