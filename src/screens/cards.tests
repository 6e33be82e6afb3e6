// The cards of the title, the pause and the endings. questions.tests has those that ask.
import ../helpers/bot { Chaser, Gatekeeper }
import ../helpers/screen { Screen }

// The lines of the card that's showing, without its frame and its blank lines.
fn card_in(text: Str) -> List<Text> {
  lines = text.lines()
  top = lines.find_where(line => line.contains("╭")) else panic("no card in {text}")
  bottom = lines.find_where(line => line.contains("╰")) else panic("no card in {text}")
  lines[top + 1..bottom]
    .map(line => "{(line.split_text("│").get(1) else panic("no frame in {text}")).trim()}")
    .filter(line => not line.is_empty())
}

test "the game opens with the instructions, and Enter shows the cellar" {
  var screen = Screen.new()
  expect screen.type_keys("").contains("THE SLIME HAS THE KEY")
  text = screen.type_keys("\r")
  for part in [
    "The Coal Hole",
    "@*",
    "o╖",
    "╫╫",
    "[]",
    "1:30",
    "██████│██████████ 21  drops below 9",
    "21 cells in 1 blob",
  ] {
    expect text.contains(part)
  }
}

test "the title card shows the glyphs, and is whole on the smallest terminal" {
  var screen = Screen.new()
  screen.session.resize((78, 19))
  text = screen.type_keys("")
  for part in ["@* you", "o╖ the key", "╫╫ a grate", "[] the door", "╭─", "─╯"] {
    expect text.contains(part)
  }
}

test "the title's card and the pause's end with their keys" {
  var screen = Screen.new()
  expect card_in(screen.type_keys("")).last() == "Enter begin   Q quit"
  expect card_in(screen.type_keys("\rwp")) == ["PAUSED", "Enter resume   R restart   Q quit"]
}

test "a cellar can be won from the keyboard" {
  (number, ending) = each((1, "THE DOOR SWINGS OPEN"), (5, "THE DOOR SWINGS OPEN"))
  var screen = Screen.new(number)
  _ = screen.type_keys("\r")
  text = screen.play_to_end(Chaser {})
  expect text.contains(ending)
  expect text.contains("You got out with {screen.app.game.time_left()} to spare.")
}

test "a deep cellar can be won from the keyboard, and the last one leads to daylight" {
  (number, ending) =
    each((6, "THE DOOR SWINGS OPEN"), (7, "THE DOOR SWINGS OPEN"), (8, "DAYLIGHT AT LAST"))
  var screen = Screen.new(number)
  _ = screen.type_keys("\r")
  expect screen.play_to_end(Gatekeeper.new()).contains(ending)
}

test "the card out of cellar 7 leads on, and the one out of cellar 8 offers to play again" {
  (number, lines) = each(
    (7, ["The stairs lead up to another cellar.", "Enter go on   R replay   Q quit"]),
    (8, ["Far below, something wet goes looking for another key.", "Enter play again   Q quit"]),
  )
  var screen = Screen.new(number)
  _ = screen.type_keys("\r")
  card = card_in(screen.play_to_end(Gatekeeper.new()))
  expect card.size == 4 and card[2] == lines[0] and card[3] == lines[1]
}

test "a player who waits too long is told so" {
  var screen = Screen.new(), text = screen.type_keys("\rw")
  while screen.app.phase is not :over { text = screen.type_keys("") }
  expect text.contains("THE WATER CLOSES OVER YOU") and text.contains("0:00")
}

test "the card of a drowning says whether the player had the key, and offers another try" {
  (keys, line) = each(("", "The slime doesn't mind the water."), ("g", "You had the key, too."))
  var screen = Screen.with_key("@.#K", 1, 0)
  _ = screen.type_at_once(keys)
  expect card_in(screen.wait(90s))
    == ["THE WATER CLOSES OVER YOU", line, "Enter try again   Q quit"]
}
