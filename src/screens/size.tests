// Terminals that are just big enough, and those that are too small.
import ../board
import ../helpers/bot { Chaser }
import ../helpers/screen { Screen, game_keys }
import ../hud

// The title, a cellar before and after its first step, each question, a pause and an ending.
fn every_kind_of_screen() -> List<Screen> {
  var screens = List<Screen>()
  for keys in ["", "\r ", "\rq", "\rw", "\rwp", "\rwq", "\rwr"] {
    var screen = Screen.new()
    _ = screen.type_keys(keys)
    screens.push(screen)
  }

  var won = Screen.new()
  _ = won.type_keys("\r")
  _ = won.play_to_end(Chaser {})
  screens + [won]
}

// What's on the screen after the terminal has shrunk, been typed at and grown again, or none if the
// game has quit. The keys come right behind the change of size, before anything is drawn.
fn after_shrinking(take screen: Screen, size: (Int, Int), keys: Str) -> Text? {
  screen.session.resize(size)
  _ = screen.type_keys(keys)
  if screen.session.has_quit() { return none }
  screen.session.resize((80, 24))
  screen.frame().text()
}

test "every cellar fits a terminal of 80 by 24" {
  var screen = Screen.new(each(1, 2, 3, 4, 5, 6, 7, 8))
  expect screen.type_keys("\r").contains("P pause   Q quit")
  expect screen.app.game.cellar.tiles.width * board.columns_per_spot <= hud.width
}

test "a cellar is shown whole on the smallest terminal that takes it, and not on a smaller one" {
  (number, rows) = each((1, 19), (2, 21), (3, 21), (4, 22), (5, 22), (6, 23), (7, 24), (8, 24))
  var screen = Screen.new(number)
  screen.session.resize((78, rows))
  text = screen.type_keys("\r")
  expect text.contains("Cellar {number} of 8") and text.contains("P pause   Q quit")
  screen.session.resize(each((77, rows), (78, rows - 1)))
  expect screen.type_keys("").contains("at least 78 by {rows}")
}

test "the game waits while the terminal is too small, and can still be left" {
  var screen = Screen.new()
  _ = screen.type_keys("\rw")
  screen.session.resize((60, 24))
  time_left = screen.app.game.time_left()
  expect screen.type_keys("").contains("at least 78 by 19")
  for keys in ["", "\r", "p"] { _ = screen.type_keys(keys) }
  expect screen.app.game.time_left() == time_left

  screen.session.resize((78, 19))
  expect screen.type_keys("").contains("PAUSED")
  screen.session.resize((78, 18))
  _ = screen.type_keys("q")
  expect screen.session.has_quit()
}

test "keys don't skip the instructions while the terminal is too small" {
  var screen = Screen.new()
  screen.session.resize((60, 15))
  expect screen.type_keys("\rd r").contains("press Q to quit")
  screen.session.resize((80, 24))
  expect screen.type_keys("").contains("THE SLIME HAS THE KEY")
}

test "a question can't be answered while the terminal is too small" {
  var screen = Screen.new()
  _ = screen.type_keys("\ra")
  _ = screen.wait(2s)
  asking = screen.type_keys("r")
  screen.session.resize((60, 15))
  _ = screen.type_keys("y")
  _ = screen.wait(2s)
  screen.session.resize((80, 24))
  expect screen.type_keys("") == asking and asking.contains("Restart this cellar?")
}

test "keys stop at a next cellar that's too tall for the terminal" {
  var screen = Screen.new()
  screen.session.resize((78, 19))
  _ = screen.type_keys("\r")
  _ = screen.play_to_end(Chaser {})
  expect screen.type_keys("\rw ").contains("at least 78 by 21")
  expect screen.app.number == 2 and screen.app.phase == :ready and not screen.app.game.is_hooded
}

test "on a terminal that's too small, Q quits at once and no other key does anything" {
  set_time_limit(120s)
  size = each((77, 24), (80, 18), (1, 1))
  for screen in every_kind_of_screen() {
    untouched = after_shrinking(screen, size, "") else panic("it quit by itself")
    for key in game_keys() + ["\x1b", "\x1bq"] {
      expected: Text? = if key == "q" or key == "Q" { none } else { untouched }
      expect after_shrinking(screen, size, key) == expected
    }
  }
}

test "any keys can be typed on a screen of any size" (keys: List<u8>, columns: u8, rows: u8) {
  var screen = Screen.new(each(1, 7))
  screen.session.resize((Int(columns), Int(rows)))
  for key in keys.first_items(40) {
    _ = screen.type_keys(
      ["w", "a", "s", "d", " ", "\r", "p", "r", "\x1b", "x", "y", "n", "e", "f", "g"][key % 15]
    )
  }
}
