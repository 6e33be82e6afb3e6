// Casting the boathook with G, and the hint that foretells it.
import ../grid { Spot }
import ../helpers/bot { Gatekeeper }
import ../helpers/screen { Screen, hook_hint }
import ../levels { levels }

const open_floor = """
  D@.....#K
  .......##
  .........
  """

// Presses G, and returns whether that got the key. It must change nothing else, and the hint must
// have foretold it.
fn Screen.hooks(edit self, key: Str = "g") -> Bool {
  (before, shown) = (copy @app.game, @frame().text())
  text = @type_at_once(key)
  expect @app.game.player == before.player and @app.game.slime.cells == before.slime.cells
  expect @app.game.time_left() == before.time_left()
  expect shown.contains(hook_hint) == (@app.game.key != before.key)
  if @app.game.key == before.key {
    expect text == shown
    return false
  }

  expect @app.game.key == :held and text.contains("You have the key")
  true
}

test "G gets a key that's 3 spots east but not 4, and the door then opens" {
  var screen = Screen.with_key(open_floor, 4, 0)
  expect screen.frame().text().contains("The key has dropped! Snatch it!") and not screen.hooks()
  _ = screen.type_keys("d")
  expect screen.hooks()
  _ = screen.type_keys("a")
  expect screen.type_keys("a").contains("THE DOOR SWINGS OPEN")
}

test "G gets a key that's 2 east and 2 south, but not one that's 3 east and 1 south" {
  expect Screen.with_key(open_floor, 2, 2).hooks()
  expect not Screen.with_key(open_floor, 3, 1).hooks()
}

test "G leaves the key in a blob of 9, and takes it from a blob of 8" {
  expect not Screen.with_key("..sss\n@.Kss\n..sss", 2, 0).hooks()
  var screen = Screen.with_key("..sss\n@.Kss\n..ss.", 2, 0)
  expect screen.hooks() and screen.frame().text().contains("8 cells in 1 blob")
}

test "with the lantern hooded, G gets a key off a grate, or from beyond one" {
  var screen = each(Screen.with_key("=#K\n.##\n...\n@..", 0, -3), Screen.with_key("@=.#K", 2, 0))
  expect screen.type_at_once(" ").contains("@.") and screen.hooks()
}

test "G gets a key from beyond a piece of slime" { expect Screen.with_key(".sK@", -3, 0).hooks() }

test "G does nothing in a pause or at a question, and a capital G gets the key after a no" {
  (card, title, answer) =
    each(("p", "PAUSED", "p"), ("q", "Quit the game?", "n"), ("r", "Restart this cellar?", "n"))
  var screen = Screen.with_key(open_floor, 2, 0)
  expect screen.type_keys(card).contains(title) and not screen.hooks()
  _ = screen.type_keys(answer)
  expect screen.hooks("G")
}

test "G does nothing under the title or before the first step, even with the key in reach" {
  var screen = Screen.with_key(open_floor, 2, 0, :title)
  expect not screen.hooks()
  _ = screen.type_keys("\r")
  expect not screen.hooks() and screen.app.phase == :ready
  _ = screen.type_keys("s")
  expect screen.hooks()
}

test "G neither uses up a step nor loses one that's waiting" {
  var screen = Screen.with_key(open_floor, 2, 0)
  _ = screen.type_at_once(each("gss", "sgs", "ssg"))
  expect screen.app.game.key == :held and screen.app.game.player == Spot { x: 1, y: 1 }
  _ = screen.type_keys("")
  expect screen.app.game.player == Spot { x: 1, y: 2 }
}

test "a key behind a wall or a shut gate is left there, and the hint doesn't name G" {
  var screen =
    each(Screen.with_key("@#.#K", 2, 0), Screen.with_key(".#.#K\n.|.##\n@|...\n.|...\n.#...", 2, 0))
  expect screen.type_at_once("e").contains("The key has dropped! Snatch it!") and not screen.hooks()
}

test "in every cellar, a player who holds G gets the key just when the hint says so" {
  set_time_limit(120s)
  number = each(1..=8)
  var screen = Screen.new(number), player = Gatekeeper.new()
  _ = screen.type_keys("\r")
  while not screen.hooks() {
    expect screen.app.game.key is not :held and screen.app.phase is not :over
    _ = screen.take_turn(edit player)
  }
}

test "the line of keys names G within 78 columns, and G doesn't start the clock" {
  (number, keys) = each(
    (1, "Arrows or WASD run   Space lantern hood   G boathook   P pause   Q quit"),
    (8, "Arrows/WASD   Space hood   G hook   E drop gate   F wind up   P pause   Q quit"),
  )
  var screen = Screen.new(number)
  screen.session.resize((78, 24))
  waiting = screen.type_keys("\r")
  expect waiting.lines().any(line => line.trim() == keys)
  _ = screen.type_keys("g")
  expect screen.wait(5s) == waiting and screen.app.game.time_left() == levels[number - 1].flood_time
}
