// Quitting and restarting, and the questions that come first.
import extra/tui { Key }
import ../helpers/bot { Chaser }
import ../helpers/screen { Screen, game_keys }

test "holding Q or R only asks, and the cellar waits for the answer" {
  (key, question) = each(("q", "Quit the game?"), ("r", "Restart this cellar?"))
  var screen = Screen.new(3)
  _ = screen.type_keys("\ra")
  expect screen.wait(2s).contains("1:18")
  asking = screen.hold(key)
  expect not screen.session.has_quit() and asking.contains("1:18")
  expect asking.contains(question) and asking.contains("Y yes   N no")
  expect screen.wait(5s) == asking
}

test "no one key, however long it's held, quits or restarts a cellar that's under way" {
  set_time_limit(120s)
  keys = game_keys() + ["\x1b"]
  var screen = Screen.new()
  _ = screen.type_keys(each("\rw", "\rwp"))
  time_left = screen.app.game.time_left()
  _ = screen.hold(keys[each(0..keys.size)])
  expect not screen.session.has_quit() and screen.app.game.time_left() <= time_left
}

test "before the first step Q asks to quit, and after a no the water still waits" {
  var screen = Screen.new()
  waiting = screen.type_keys("\r")
  expect screen.type_keys("q").contains("Quit the game?") and not screen.session.has_quit()
  _ = screen.type_keys(each("n", "\r", "p", "\x1b"))
  expect screen.wait(5s) == waiting and waiting.contains("1:30")
}

test "a no resumes the same game, whether the question came in play or in a pause" {
  var screen = Screen.new(3)
  _ = screen.type_keys("\ra")
  playing = screen.wait(2s)
  _ = screen.type_keys(each("r", "pq"))
  _ = screen.wait(1s)
  screen.session.send_event(
    :key(each(Key.char('n'), :char('N'), :enter, :char('p'), :escape), :plain)
  )
  expect screen.frame().text() == playing and screen.app.phase == :playing
}

test "R and then Y gives a fresh cellar, which waits for the first step" {
  var screen = Screen.new(3)
  fresh = screen.type_keys("\r")
  _ = screen.type_keys("a")
  _ = screen.wait(2s)
  _ = screen.type_keys(each("ry", "RY", "qry", "pryy"))
  expect screen.wait(1s) == fresh and fresh.contains("1:20") and not screen.session.has_quit()
}

test "Q and then Y quits" {
  var screen = Screen.new()
  _ = screen.type_keys(each("\rq", "\rwq", "\rwpQ", "\rwrq"))
  expect not screen.session.has_quit()
  _ = screen.type_keys(each("y", "Y"))
  expect screen.session.has_quit()
}

test "Q or R changes the question, and other keys neither answer it nor are saved up" {
  var screen = Screen.new()
  _ = screen.type_keys("\rw")
  start = screen.app.game.player
  expect screen.type_keys("q").contains("Quit the game?")
  asking = screen.type_keys("r")
  for keys in ["w", " ", "\x1by", "\x1bY", "\x1bn", "\x1b\r", "\x1bq"] {
    expect screen.type_keys(keys) == asking and asking.contains("Restart this cellar?")
  }

  for keys in ["\r", "y", "n"] {
    _ = screen.type_keys(keys)
    expect screen.app.phase == :playing and not screen.session.has_quit()
  }

  expect screen.app.game.player == start and not screen.app.game.is_hooded
}

test "Alt-Esc, which arrives as two presses of Esc, takes a question away but doesn't resume" {
  var screen = Screen.new()
  _ = screen.type_keys("\rw")
  paused = screen.type_keys("p")
  _ = screen.type_keys(each("q", "r"))
  expect screen.type_keys("\x1b\x1b") == paused and not screen.session.has_quit()
}

test "before the first step R restarts at once, but does nothing while the question shows" {
  var screen = Screen.new()
  asking = screen.type_keys("\r q")
  for keys in ["r", "w", " ", "\x1by"] { expect screen.type_keys(keys) == asking }
  expect screen.type_keys("n").contains("@.")
  expect screen.type_keys("r").contains("@*") and screen.app.phase == :ready
}

test "Q quits at once from the title and from an ending" {
  var screen = Screen.new()
  if each(false, true) {
    _ = screen.type_keys("\r")
    _ = screen.play_to_end(Chaser {})
  }

  _ = screen.type_keys("q")
  expect screen.session.has_quit()
}
