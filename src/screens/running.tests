// The keys that run and work the hood.
import ../grid { Direction }
import ../helpers/screen { Screen }

test "arrows, WASD and HJKL all move the player" {
  (direction, keys) = each(
    (Direction.up, ["\x1b[A", "w", "W", "k"]),
    (Direction.down, ["\x1b[B", "s", "S", "j"]),
    (Direction.right, ["\x1b[C", "d", "D", "l"]),
    (Direction.left, ["\x1b[D", "a", "A", "h"]),
  )
  var screen = Screen.new()
  start = screen.app.game.player
  _ = screen.type_keys("\r{keys[each(0..4)]}")
  expect screen.app.game.player == start.step(direction)
}

test "a key that repeats every 10 ms gives ten steps a second, and pausing gives no more" {
  keys = each("d", "dpp")
  var screen = Screen.new(5)
  _ = screen.type_keys("\r")
  start = screen.app.game.player
  for _ in 0..100 {
    screen.session.advance(10ms)
    screen.session.send_keys(keys)
    _ = screen.frame()
  }

  steps = screen.app.game.player.x - start.x
  expect if keys == "d" { steps == 10 } else { 1 <= steps <= 10 }
}

test "Space hoods the lantern, and opens it again" {
  var screen = Screen.new()
  expect screen.type_keys("\r ").contains("@.")
  expect screen.type_keys(" ").contains("@*")
}
