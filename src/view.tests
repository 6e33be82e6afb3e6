import ./app { Phase }
import ./helpers/bot { Fidget, Gatekeeper }
import ./helpers/onlooker
import ./helpers/screen { Screen, game_keys, hook_hint }

test "it opens with the instructions, and Enter shows the cellar" {
  var screen = Screen.new()
  expect screen.type_keys("").contains("THE SLIME HAS THE KEY")
  text = screen.type_keys("\r")
  for part in [
    "The Coal Hole",
    "@*",
    "o╖",
    "╫╫",
    "[]",
    "1:30",
    "██████│██████████ 21  drops below 9",
    "21 cells in 1 blob",
  ] {
    expect text.contains(part)
  }
}

test "the title card shows the glyphs, and is whole on the smallest terminal" {
  var screen = Screen.new()
  screen.session.resize((78, 19))
  text = screen.type_keys("")
  for part in ["@* you", "o╖ the key", "╫╫ a grate", "[] the door", "╭─", "─╯"] {
    expect text.contains(part)
  }
}

test "arrows, WASD and HJKL all move the player" {
  (direction, keys) = each(
    (Direction.up, ["\x1b[A", "w", "W", "k"]),
    (Direction.down, ["\x1b[B", "s", "S", "j"]),
    (Direction.right, ["\x1b[C", "d", "D", "l"]),
    (Direction.left, ["\x1b[D", "a", "A", "h"]),
  )
  var screen = Screen.new()
  start = screen.app.game.player
  _ = screen.type_keys("\r{keys[each(0..4)]}")
  expect screen.app.game.player == start.step(direction)
}

test "Space hoods the lantern, and opens it again" {
  var screen = Screen.new()
  expect screen.type_keys("\r ").contains("@.")
  expect screen.type_keys(" ").contains("@*")
}

test "the water rises with the clock" {
  var screen = Screen.new()
  _ = screen.type_keys("\rw")
  for _ in 0..8 { expect screen.type_keys("").contains("1:30") }
  expect screen.type_keys("").contains("1:29")
}

test "the water's gauge fills as the time runs out" {
  var screen = Screen.new(), text = screen.type_keys("\r")
  expect text.contains("Water ░░░░░░░░░░░░░░░░ 1:30")
  _ = screen.type_keys("w")
  for _ in 1..225 { text = screen.type_keys("") }
  expect text.contains("Water ████░░░░░░░░░░░░ 1:08")
}

test "the water waits for the first step, however often Enter is pressed" {
  var screen = Screen.new(), text = screen.type_keys("\r\r")
  for _ in 0..20 { text = screen.type_keys("") }
  expect text.contains("1:30") and text.contains("The water starts to rise at your first step.")
}

test "holding Q or R only asks, and the cellar waits for the answer" {
  (key, question) = each(("q", "Quit the game?"), ("r", "Restart this cellar?"))
  var screen = Screen.new(3)
  _ = screen.type_keys("\ra")
  expect screen.wait(2s).contains("1:18")
  asking = screen.hold(key)
  expect not screen.session.has_quit() and asking.contains("1:18")
  expect asking.contains(question) and asking.contains("Y yes   N no")
  expect screen.wait(5s) == asking
}

test "no one key, however long it's held, quits or restarts a cellar that's under way" {
  set_time_limit(120s)
  keys = game_keys() + ["\x1b"]
  var screen = Screen.new()
  _ = screen.type_keys(each("\rw", "\rwp"))
  time_left = screen.app.game.time_left()
  _ = screen.hold(keys[each(0..keys.size)])
  expect not screen.session.has_quit() and screen.app.game.time_left() <= time_left
}

test "before the first step Q asks too, and after a no the water still waits" {
  var screen = Screen.new()
  waiting = screen.type_keys("\r")
  expect screen.type_keys("q").contains("Quit the game?") and not screen.session.has_quit()
  _ = screen.type_keys(each("n", "\r", "p", "\x1b"))
  expect screen.wait(5s) == waiting and waiting.contains("1:30")
}

test "a no resumes the same game, whether the question came in play or in a pause" {
  var screen = Screen.new(3)
  _ = screen.type_keys("\ra")
  playing = screen.wait(2s)
  _ = screen.type_keys(each("r", "pq"))
  _ = screen.wait(1s)
  screen.session.send_event(
    :key(each(Key.char('n'), :char('N'), :enter, :char('p'), :escape), :plain)
  )
  expect screen.frame().text() == playing and screen.app.phase == :playing
}

test "R and then Y gives a fresh cellar, which waits for the first step" {
  var screen = Screen.new(3)
  fresh = screen.type_keys("\r")
  _ = screen.type_keys("a")
  _ = screen.wait(2s)
  _ = screen.type_keys(each("ry", "RY", "qry", "pryy"))
  expect screen.wait(1s) == fresh and fresh.contains("1:20") and not screen.session.has_quit()
}

test "Q and then Y quits" {
  var screen = Screen.new()
  _ = screen.type_keys(each("\rq", "\rwq", "\rwpQ", "\rwrq"))
  expect not screen.session.has_quit()
  _ = screen.type_keys(each("y", "Y"))
  expect screen.session.has_quit()
}

test "Q or R changes the question, and other keys neither answer it nor are saved up" {
  var screen = Screen.new()
  _ = screen.type_keys("\rw")
  start = screen.app.game.player
  expect screen.type_keys("q").contains("Quit the game?")
  asking = screen.type_keys("r")
  for keys in ["w", " ", "\x1by", "\x1bY", "\x1bn", "\x1b\r", "\x1bq"] {
    expect screen.type_keys(keys) == asking and asking.contains("Restart this cellar?")
  }

  for keys in ["\r", "y", "n"] {
    _ = screen.type_keys(keys)
    expect screen.app.phase == :playing and not screen.session.has_quit()
  }

  expect screen.app.game.player == start and not screen.app.game.is_hooded
}

test "Alt-Esc, which arrives as two presses of Esc, takes a question away but doesn't resume" {
  var screen = Screen.new()
  _ = screen.type_keys("\rw")
  paused = screen.type_keys("p")
  _ = screen.type_keys(each("q", "r"))
  expect screen.type_keys("\x1b\x1b") == paused and not screen.session.has_quit()
}

test "before the first step R restarts at once, but does nothing while the question shows" {
  var screen = Screen.new()
  asking = screen.type_keys("\r q")
  for keys in ["r", "w", " ", "\x1by"] { expect screen.type_keys(keys) == asking }
  expect screen.type_keys("n").contains("@.")
  expect screen.type_keys("r").contains("@*") and screen.app.phase == :ready
}

test "Q quits at once from the title and from an ending" {
  var screen = Screen.new()
  if each(false, true) {
    _ = screen.type_keys("\r")
    while screen.app.phase is not :over { _ = screen.take_bots_turn() }
  }

  _ = screen.type_keys("q")
  expect screen.session.has_quit()
}

test "P pauses and resumes" {
  var screen = Screen.new()
  expect screen.type_keys("\rwp").contains("PAUSED")
  expect not screen.type_keys("p").contains("PAUSED")
}

test "Esc pauses, even if the next key comes with it" {
  var screen = Screen.new()
  _ = screen.type_keys("\rw")
  expect screen.type_keys("\x1bd").contains("PAUSED")
}

test "Esc pauses with any of the game's keys, resumes only alone, and never ends the game" {
  keys = game_keys() + [""]
  next_key = keys[each(0..keys.size)]
  var screen = Screen.new()
  _ = screen.type_keys("\rw")
  for phase in [Phase.paused, if next_key.is_empty() { :playing } else { :paused }] {
    _ = screen.type_keys("\x1b{next_key}")
    expect screen.app.phase == phase and not screen.session.has_quit()
  }
}

test "Alt-Tab leaves a paused game paused" {
  var screen = Screen.new()
  _ = screen.type_keys("\rwp")
  expect screen.type_keys("\x1b\t").contains("PAUSED")
}

test "no shortcut that's meant for another program changes a paused game, or answers a question" {
  keys = [Key.enter, :escape, :tab, :left, :function(4)][..]
    + "pqryndefg 1".char_list().map(letter => Key.char(letter))
  var screen = Screen.new()
  paused = screen.type_keys(each("\rwp", "\rwq", "\rwr"))
  for mods in tui.Mods.all.filter(mods => mods.has_alt or mods.has_ctrl or mods.has_super) {
    for key in keys {
      screen.session.send_event(:key(key, mods))
      _ = screen.frame()
      expect screen.app.phase == :paused and not screen.session.has_quit()
    }
  }

  expect screen.type_keys("") == paused
}

test "keys leave the screen of a paused game as it is, and aren't saved up" {
  var screen = Screen.new()
  paused = screen.type_keys("\rwp")
  paused_at = screen.app.game.player
  expect screen.type_keys(each("w", "aa", " ", "\x1b[B", "x")) == paused
  for keys in ["p", "", ""] { _ = screen.type_keys(keys) }
  expect screen.app.game.player == paused_at and not screen.app.game.is_hooded
}

test "a key that repeats every 10 ms gives ten steps a second, and pausing gives no more" {
  keys = each("d", "dpp")
  var screen = Screen.new(5)
  _ = screen.type_keys("\r")
  start = screen.app.game.player
  for _ in 0..100 {
    screen.session.advance(10ms)
    screen.session.send_keys(keys)
    _ = screen.frame()
  }

  steps = screen.app.game.player.x - start.x
  expect if keys == "d" { steps == 10 } else { 1 <= steps <= 10 }
}

test "a cellar can be won from the keyboard" {
  (number, ending) = each((1, "THE DOOR SWINGS OPEN"), (5, "THE DOOR SWINGS OPEN"))
  var screen = Screen.new(number), text = screen.type_keys("\r")
  while screen.app.phase is not :over { text = screen.take_bots_turn() }
  expect text.contains(ending)
  expect text.contains("You got out with {screen.app.game.time_left()} to spare.")
}

test "a deep cellar can be won from the keyboard, and the last one leads to daylight" {
  (number, ending) =
    each((6, "THE DOOR SWINGS OPEN"), (7, "THE DOOR SWINGS OPEN"), (8, "DAYLIGHT AT LAST"))
  var screen = Screen.new(number), text = screen.type_keys("\r"), player = Gatekeeper.new()
  while screen.app.phase is not :over { text = screen.take_turn(player.next_turn(screen.app.game)) }
  expect text.contains(ending)
}

test "a player who waits too long is told so" {
  var screen = Screen.new(), text = screen.type_keys("\rw")
  while screen.app.phase is not :over { text = screen.type_keys("") }
  expect text.contains("THE WATER CLOSES OVER YOU") and text.contains("0:00")
}

// Reads the numbers from "Key's blob ██│█░░░ 21  drops below 9".
fn shown_sizes(text: Str) -> (Int, Int)? {
  (before, after) = text.cut_text("  drops below ")
  blob_size = try (try before.words().last()).to_int()
  (blob_size, try (try (try after).words().first()).to_int())
}

test "the key is loose exactly when the size on the screen is below the limit on the screen" {
  var screen = Screen.new(each(1, 2, 3, 4, 5)), text = screen.type_keys("\r"), has_dropped = false
  while screen.app.game.key is not :held and screen.app.phase is not :over {
    (size, limit) = shown_sizes(text) else panic("no sizes in {text}")
    expect (screen.app.game.key is :dropped(_)) == (size < limit)
    expect text.contains("Snatch it!") == (size < limit and not screen.app.game.can_hook())
    expect text.contains(hook_hint) == (size < limit and screen.app.game.can_hook())
    expect text.contains("o╖")
    if size < limit { has_dropped = true }
    text = screen.take_bots_turn()
  }

  expect has_dropped and text.contains("You have the key") and text.contains("Run to the door!")
}

// Holds what's drawn against the numbers beside it, and against the spec. Returns what it saw.
fn expect_honest(frame: Frame, total: Int, limit: Int) -> onlooker.Sighting {
  text = frame.text()
  seen = onlooker.look_at(frame)

  // If one cell is missing, it has to be under the key, and the key's size has to bear that out.
  var cells = copy seen.slime
  if cells.size < total and seen.key is some(at) { cells.add(at) }
  expect cells.size == total
  blobs = onlooker.blobs_of(cells)
  expect text.contains(" {total} cells in {blobs.size} blob")

  expect text.contains("You have the key") == (seen.key is none)
  var carrier = Set<onlooker.Place>()
  if seen.key is some(at) {
    own = blobs.first_where(blob => blob.has(at)) else Set()
    expect shown_sizes(text) == (own.size, limit)
    share = (32 * own.size + total) / (2 * total)  // Its share of 16, to the nearest.
    mark = (32 * (limit - 1) + total) / (2 * total)
    filled = if own.size >= limit { max(share, mark + 1) } else { share }
    bar = List.filled_by(
      16,
      i => "{if i == mark { "│" } else { "" }}{if i < filled { "█" } else { "░" }}",
    )
    expect text.contains("Key's blob {bar.join("")} ")
    expect seen.is_key_swallowed == (own.size >= limit)
    if own.size >= limit { carrier = own.filter(place => place != at) }
  }

  expect seen.bright == carrier
  seen
}

test "the slime that's drawn never gains or loses a cell, and the key drops by its drawn blob" {
  set_time_limit(120s)
  (number, total, limit) = each((1, 21, 9), (2, 28, 7), (3, 36, 6), (4, 43, 4), (5, 56, 3))
  seed = each(2..5)
  var screen = Screen.new(number, seed), player = Fidget.new(seed), ticks = 0
  var has_dropped = false, has_split = false
  _ = screen.type_keys("\r")
  while screen.app.phase is not :over {
    seen = expect_honest(screen.frame(), total, limit)
    if seen.key is not none and not seen.is_key_swallowed { has_dropped = true }
    if seen.is_key_swallowed and seen.bright != seen.slime { has_split = true }
    if ticks < 150 {
      _ = screen.take_turn(player.next_turn(screen.app.game))
    } else if screen.app.game.is_hooded {
      _ = screen.type_keys(" ")  // The plain bot never touches the hood.
    } else {
      _ = screen.take_bots_turn()
    }

    ticks += 1
  }

  expect has_dropped and has_split
}

test "the screen is as honest in the deep cellars, while gates cut the slime" {
  set_time_limit(120s)
  (number, total, limit) = each((6, 31, 10), (7, 38, 8), (8, 48, 7))
  var screen = Screen.new(number, each(2..4)), player = Gatekeeper.new(), has_dropped = false
  _ = screen.type_keys("\r")
  while screen.app.phase is not :over {
    seen = expect_honest(screen.frame(), total, limit)
    if seen.key is not none and not seen.is_key_swallowed { has_dropped = true }
    _ = screen.take_turn(player.next_turn(screen.app.game))
  }

  expect has_dropped
}

test "every cellar fits a terminal of 80 by 24" {
  var screen = Screen.new(each(1, 2, 3, 4, 5, 6, 7, 8))
  expect screen.type_keys("\r").contains("P pause   Q quit")
  expect screen.app.game.cellar.tiles.width * board.columns_per_spot <= hud.width
}

test "the game waits while the terminal is too small, and can still be left" {
  var screen = Screen.new()
  _ = screen.type_keys("\rw")
  screen.session.resize((60, 24))
  time_left = screen.app.game.time_left()
  expect screen.type_keys("").contains("at least 78 by 19")
  for keys in ["", "\r", "p"] { _ = screen.type_keys(keys) }
  expect screen.app.game.time_left() == time_left

  screen.session.resize((78, 19))
  expect screen.type_keys("").contains("PAUSED")
  screen.session.resize((78, 18))
  _ = screen.type_keys("q")
  expect screen.session.has_quit()
}

test "keys don't skip the instructions while the terminal is too small" {
  var screen = Screen.new()
  screen.session.resize((60, 15))
  expect screen.type_keys("\rd r").contains("press Q to quit")
  screen.session.resize((80, 24))
  expect screen.type_keys("").contains("THE SLIME HAS THE KEY")
}

test "a question can't be answered while the terminal is too small" {
  var screen = Screen.new()
  _ = screen.type_keys("\ra")
  _ = screen.wait(2s)
  asking = screen.type_keys("r")
  screen.session.resize((60, 15))
  _ = screen.type_keys("y")
  _ = screen.wait(2s)
  screen.session.resize((80, 24))
  expect screen.type_keys("") == asking and asking.contains("Restart this cellar?")
}

test "keys stop at a next cellar that's too tall for the terminal" {
  var screen = Screen.new()
  screen.session.resize((78, 19))
  _ = screen.type_keys("\r")
  while screen.app.phase is not :over { _ = screen.take_bots_turn() }
  expect screen.type_keys("\rw ").contains("at least 78 by 21")
  expect screen.app.number == 2 and screen.app.phase == :ready and not screen.app.game.is_hooded
}

// The title, a cellar before and after its first step, each question, a pause and an ending.
fn every_kind_of_screen() -> List<Screen> {
  var screens = List<Screen>()
  for keys in ["", "\r ", "\rq", "\rw", "\rwp", "\rwq", "\rwr"] {
    var screen = Screen.new()
    _ = screen.type_keys(keys)
    screens.push(screen)
  }

  var won = Screen.new()
  _ = won.type_keys("\r")
  while won.app.phase is not :over { _ = won.take_bots_turn() }
  screens + [won]
}

// What's on the screen after the terminal has shrunk, been typed at and grown again, or none if the
// game has quit. The keys come right behind the change of size, before anything is drawn.
fn after_shrinking(take screen: Screen, size: (Int, Int), keys: Str) -> Text? {
  screen.session.resize(size)
  _ = screen.type_keys(keys)
  if screen.session.has_quit() { return none }
  screen.session.resize((80, 24))
  screen.frame().text()
}

test "on a terminal that's too small, Q quits at once and no other key does anything" {
  set_time_limit(120s)
  size = each((77, 24), (80, 18), (1, 1))
  for screen in every_kind_of_screen() {
    untouched = after_shrinking(screen, size, "") else panic("it quit by itself")
    for key in game_keys() + ["\x1b", "\x1bq"] {
      expected: Text? = if key == "q" or key == "Q" { none } else { untouched }
      expect after_shrinking(screen, size, key) == expected
    }
  }
}

test "a cellar is shown whole on the smallest terminal that takes it, and not on a smaller one" {
  (number, rows) = each((1, 19), (2, 21), (3, 21), (4, 22), (5, 22), (6, 23), (7, 24), (8, 24))
  var screen = Screen.new(number)
  screen.session.resize((78, rows))
  text = screen.type_keys("\r")
  expect text.contains("Cellar {number} of 8") and text.contains("P pause   Q quit")
  screen.session.resize(each((77, rows), (78, rows - 1)))
  expect screen.type_keys("").contains("at least 78 by {rows}")
}

test "any keys can be typed on a screen of any size" (keys: List<u8>, columns: u8, rows: u8) {
  var screen = Screen.new(each(1, 7))
  screen.session.resize((Int(columns), Int(rows)))
  for key in keys.first_items(40) {
    _ = screen.type_keys(
      ["w", "a", "s", "d", " ", "\r", "p", "r", "\x1b", "x", "y", "n", "e", "f", "g"][key % 15]
    )
  }
}
