// A Session runs the view with no terminal.
import extra/tui { Frame }
import ./app { CellarNumber }
import ./bot

type Screen { app: App, session: ui.Session }

fn Screen.new(number: CellarNumber = 1) -> Screen {
  Screen { app: App.new(number, 1), session: ui.Session.new((80, 24)) }
}

fn Screen.frame(edit self) -> Frame {
  @session.render((edit provider) => with ui.View = edit provider { show(edit @app) })
}

// Types the keys, lets a tick pass, and returns what's then on the screen.
fn Screen.type_keys(edit self, keys: Str) -> Text {
  @session.send_keys(keys)
  _ = @frame()
  @session.advance(tick_time)
  @frame().text()
}

table letter_for(direction: Direction) -> Str {
  :up    => "w"
  :down  => "s"
  :left  => "a"
  :right => "d"
}

fn Screen.take_bots_turn(edit self) -> Text {
  @type_keys(bot.next_step(@app.game).map(direction => letter_for(direction)) else "")
}

test "it opens with the instructions, and Enter shows the cellar" {
  var screen = Screen.new()
  expect screen.type_keys("").contains("THE SLIME HAS THE KEY")
  text = screen.type_keys("\r")
  for part in ["The Coal Hole", "@*", "o╖", "╫╫", "[]", "1:30", "Key's blob 21   drops below 9"] {
    expect text.contains(part)
  }
}

test "arrows, WASD and HJKL all move the player" {
  (direction, keys) = each(
    (Direction.up, ["\x1b[A", "w", "W", "k"]),
    (Direction.down, ["\x1b[B", "s", "S", "j"]),
    (Direction.right, ["\x1b[C", "d", "D", "l"]),
    (Direction.left, ["\x1b[D", "a", "A", "h"]),
  )
  var screen = Screen.new()
  start = screen.app.game.player
  _ = screen.type_keys("\r{keys[each(0..4)]}")
  expect screen.app.game.player == start.step(direction)
}

test "Space hoods the lantern, and opens it again" {
  var screen = Screen.new()
  expect screen.type_keys("\r ").contains("@.")
  expect screen.type_keys(" ").contains("@*")
}

test "the water rises with the clock" {
  var screen = Screen.new()
  _ = screen.type_keys("\rw")
  for _ in 0..8 { expect screen.type_keys("").contains("1:30") }
  expect screen.type_keys("").contains("1:29")
}

test "a stray Q or R only pauses, and a second one acts" {
  var screen = Screen.new()
  expect screen.type_keys("\rwr").contains("PAUSED")
  _ = screen.type_keys("r")
  expect screen.app.phase == :ready
  expect screen.type_keys("wq").contains("PAUSED") and not screen.session.has_quit()
  _ = screen.type_keys("q")
  expect screen.session.has_quit()
}

test "P pauses and resumes" {
  var screen = Screen.new()
  expect screen.type_keys("\rwp").contains("PAUSED")
  expect not screen.type_keys("p").contains("PAUSED")
}

test "a cellar can be won from the keyboard" {
  (number, ending) = each((1, "THE DOOR SWINGS OPEN"), (5, "DAYLIGHT AT LAST"))
  var screen = Screen.new(number), text = screen.type_keys("\r")
  while screen.app.phase is not :over { text = screen.take_bots_turn() }
  expect text.contains(ending)
}

test "a player who waits too long is told so" {
  var screen = Screen.new(), text = screen.type_keys("\rw")
  while screen.app.phase is not :over { text = screen.type_keys("") }
  expect text.contains("THE WATER CLOSES OVER YOU") and text.contains("0:00")
}
