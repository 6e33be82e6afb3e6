// A Session runs the view with no terminal.
import ./levels { Level }

// Returns the text on the screen after these keys are typed.
fn screen_after(keys: Str) -> Text {
  var game = Game.new(
    Level {
      name: "Test",
      carry_size: 2,
      flood_time: 90s,
      picture: "#####\n#...#\n=.@.D\n#...#\n#####\nKss..",
    },
    1,
  )
  var session = ui.Session.new((80, 24))
  session.send_keys(keys)
  session.render((edit provider) => with ui.View = edit provider { show(edit game) }).text()
}

test "the screen shows the cellar and the player" { expect screen_after("").contains("╫╫  @*  []") }

test "arrows, WASD and HJKL all move the player" {
  expect screen_after(each("\x1b[D", "a", "A", "h")).contains("╫╫@*    []")
  expect screen_after(each("\x1b[C", "d", "l")).contains("╫╫    @*[]")
  expect screen_after(each("\x1b[A", "w", "k")).contains("┬┴  @*  ┬┴")
  expect screen_after(each("w\x1b[B", "ws", "wj")) == screen_after("")
}

test "Space hoods the lantern, and opens it again" {
  expect screen_after(" ").contains("@.") and screen_after("  ").contains("@*")
}

test "the screen shows the key, its blob's size and the size that it drops below" {
  expect screen_after("").contains("o╖░░░░")
  expect screen_after("").contains("Key's blob 3   drops below 2")
}

test "the screen shows how long is left" { expect screen_after("").contains("Water 1:30") }
