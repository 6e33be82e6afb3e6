import random
import ./app { CellarNumber, Phase }
import ./game { Game, with_key_in_hand }
import ./gate { GateState }
import ./grid { Spot }
import ./helpers/bot { Fidget, Gatekeeper }
import ./helpers/onlooker
import ./helpers/samples { jumble }
import ./helpers/screen { Screen, game_keys }
import ./levels { Level, levels }

test "it opens with the instructions, and Enter shows the cellar" {
  var screen = Screen.new()
  expect screen.type_keys("").contains("THE SLIME HAS THE KEY")
  text = screen.type_keys("\r")
  for part in [
    "The Coal Hole",
    "@*",
    "o╖",
    "╫╫",
    "[]",
    "1:30",
    "██████│██████████ 21  drops below 9",
    "21 cells in 1 blob",
  ] {
    expect text.contains(part)
  }
}

test "the title card shows the glyphs, and is whole on the smallest terminal" {
  var screen = Screen.new()
  screen.session.resize((78, 19))
  text = screen.type_keys("")
  for part in ["@* you", "o╖ the key", "╫╫ a grate", "[] the door", "╭─", "─╯"] {
    expect text.contains(part)
  }
}

test "arrows, WASD and HJKL all move the player" {
  (direction, keys) = each(
    (Direction.up, ["\x1b[A", "w", "W", "k"]),
    (Direction.down, ["\x1b[B", "s", "S", "j"]),
    (Direction.right, ["\x1b[C", "d", "D", "l"]),
    (Direction.left, ["\x1b[D", "a", "A", "h"]),
  )
  var screen = Screen.new()
  start = screen.app.game.player
  _ = screen.type_keys("\r{keys[each(0..4)]}")
  expect screen.app.game.player == start.step(direction)
}

test "Space hoods the lantern, and opens it again" {
  var screen = Screen.new()
  expect screen.type_keys("\r ").contains("@.")
  expect screen.type_keys(" ").contains("@*")
}

test "the water rises with the clock" {
  var screen = Screen.new()
  _ = screen.type_keys("\rw")
  for _ in 0..8 { expect screen.type_keys("").contains("1:30") }
  expect screen.type_keys("").contains("1:29")
}

test "the water's gauge fills as the time runs out" {
  var screen = Screen.new(), text = screen.type_keys("\r")
  expect text.contains("Water ░░░░░░░░░░░░░░░░ 1:30")
  _ = screen.type_keys("w")
  for _ in 1..225 { text = screen.type_keys("") }
  expect text.contains("Water ████░░░░░░░░░░░░ 1:08")
}

test "the water waits for the first step, however often Enter is pressed" {
  var screen = Screen.new(), text = screen.type_keys("\r\r")
  for _ in 0..20 { text = screen.type_keys("") }
  expect text.contains("1:30") and text.contains("The water starts to rise at your first step.")
}

test "holding Q or R only asks, and the cellar waits for the answer" {
  (key, question) = each(("q", "Quit the game?"), ("r", "Restart this cellar?"))
  var screen = Screen.new(3)
  _ = screen.type_keys("\ra")
  expect screen.wait(2s).contains("1:18")
  asking = screen.hold(key)
  expect not screen.session.has_quit() and asking.contains("1:18")
  expect asking.contains(question) and asking.contains("Y yes   N no")
  expect screen.wait(5s) == asking
}

test "no one key, however long it's held, quits or restarts a cellar that's under way" {
  set_time_limit(120s)
  keys = game_keys() + ["\x1b"]
  var screen = Screen.new()
  _ = screen.type_keys(each("\rw", "\rwp"))
  time_left = screen.app.game.time_left()
  _ = screen.hold(keys[each(0..keys.size)])
  expect not screen.session.has_quit() and screen.app.game.time_left() <= time_left
}

test "before the first step Q asks too, and after a no the water still waits" {
  var screen = Screen.new()
  waiting = screen.type_keys("\r")
  expect screen.type_keys("q").contains("Quit the game?") and not screen.session.has_quit()
  _ = screen.type_keys(each("n", "\r", "p", "\x1b"))
  expect screen.wait(5s) == waiting and waiting.contains("1:30")
}

test "a no resumes the same game, whether the question came in play or in a pause" {
  var screen = Screen.new(3)
  _ = screen.type_keys("\ra")
  playing = screen.wait(2s)
  _ = screen.type_keys(each("r", "pq"))
  _ = screen.wait(1s)
  screen.session.send_event(
    :key(each(Key.char('n'), :char('N'), :enter, :char('p'), :escape), :plain)
  )
  expect screen.frame().text() == playing and screen.app.phase == :playing
}

test "R and then Y gives a fresh cellar, which waits for the first step" {
  var screen = Screen.new(3)
  fresh = screen.type_keys("\r")
  _ = screen.type_keys("a")
  _ = screen.wait(2s)
  _ = screen.type_keys(each("ry", "RY", "qry", "pryy"))
  expect screen.wait(1s) == fresh and fresh.contains("1:20") and not screen.session.has_quit()
}

test "Q and then Y quits" {
  var screen = Screen.new()
  _ = screen.type_keys(each("\rq", "\rwq", "\rwpQ", "\rwrq"))
  expect not screen.session.has_quit()
  _ = screen.type_keys(each("y", "Y"))
  expect screen.session.has_quit()
}

test "Q or R changes the question, and other keys neither answer it nor are saved up" {
  var screen = Screen.new()
  _ = screen.type_keys("\rw")
  start = screen.app.game.player
  expect screen.type_keys("q").contains("Quit the game?")
  asking = screen.type_keys("r")
  for keys in ["w", " ", "\x1by", "\x1bY", "\x1bn", "\x1b\r", "\x1bq"] {
    expect screen.type_keys(keys) == asking and asking.contains("Restart this cellar?")
  }

  for keys in ["\r", "y", "n"] {
    _ = screen.type_keys(keys)
    expect screen.app.phase == :playing and not screen.session.has_quit()
  }

  expect screen.app.game.player == start and not screen.app.game.is_hooded
}

test "Alt-Esc, which arrives as two presses of Esc, takes a question away but doesn't resume" {
  var screen = Screen.new()
  _ = screen.type_keys("\rw")
  paused = screen.type_keys("p")
  _ = screen.type_keys(each("q", "r"))
  expect screen.type_keys("\x1b\x1b") == paused and not screen.session.has_quit()
}

test "before the first step R restarts at once, but does nothing while the question shows" {
  var screen = Screen.new()
  asking = screen.type_keys("\r q")
  for keys in ["r", "w", " ", "\x1by"] { expect screen.type_keys(keys) == asking }
  expect screen.type_keys("n").contains("@.")
  expect screen.type_keys("r").contains("@*") and screen.app.phase == :ready
}

test "Q quits at once from the title and from an ending" {
  var screen = Screen.new()
  if each(false, true) {
    _ = screen.type_keys("\r")
    while screen.app.phase is not :over { _ = screen.take_bots_turn() }
  }

  _ = screen.type_keys("q")
  expect screen.session.has_quit()
}

test "P pauses and resumes" {
  var screen = Screen.new()
  expect screen.type_keys("\rwp").contains("PAUSED")
  expect not screen.type_keys("p").contains("PAUSED")
}

test "Esc pauses, even if the next key comes with it" {
  var screen = Screen.new()
  _ = screen.type_keys("\rw")
  expect screen.type_keys("\x1bd").contains("PAUSED")
}

test "Esc pauses with any of the game's keys, resumes only alone, and never ends the game" {
  keys = game_keys() + [""]
  next_key = keys[each(0..keys.size)]
  var screen = Screen.new()
  _ = screen.type_keys("\rw")
  for phase in [Phase.paused, if next_key.is_empty() { :playing } else { :paused }] {
    _ = screen.type_keys("\x1b{next_key}")
    expect screen.app.phase == phase and not screen.session.has_quit()
  }
}

test "Alt-Tab leaves a paused game paused" {
  var screen = Screen.new()
  _ = screen.type_keys("\rwp")
  expect screen.type_keys("\x1b\t").contains("PAUSED")
}

test "no shortcut that's meant for another program changes a paused game, or answers a question" {
  keys = [Key.enter, :escape, :tab, :left, :function(4)][..]
    + "pqryndefg 1".char_list().map(letter => Key.char(letter))
  var screen = Screen.new()
  paused = screen.type_keys(each("\rwp", "\rwq", "\rwr"))
  for mods in tui.Mods.all.filter(mods => mods.has_alt or mods.has_ctrl or mods.has_super) {
    for key in keys {
      screen.session.send_event(:key(key, mods))
      _ = screen.frame()
      expect screen.app.phase == :paused and not screen.session.has_quit()
    }
  }

  expect screen.type_keys("") == paused
}

test "keys leave the screen of a paused game as it is, and aren't saved up" {
  var screen = Screen.new()
  paused = screen.type_keys("\rwp")
  paused_at = screen.app.game.player
  expect screen.type_keys(each("w", "aa", " ", "\x1b[B", "x")) == paused
  for keys in ["p", "", ""] { _ = screen.type_keys(keys) }
  expect screen.app.game.player == paused_at and not screen.app.game.is_hooded
}

test "a key that repeats every 10 ms gives ten steps a second, and pausing gives no more" {
  keys = each("d", "dpp")
  var screen = Screen.new(5)
  _ = screen.type_keys("\r")
  start = screen.app.game.player
  for _ in 0..100 {
    screen.session.advance(10ms)
    screen.session.send_keys(keys)
    _ = screen.frame()
  }

  steps = screen.app.game.player.x - start.x
  expect if keys == "d" { steps == 10 } else { 1 <= steps <= 10 }
}

test "a cellar can be won from the keyboard" {
  (number, ending) = each((1, "THE DOOR SWINGS OPEN"), (5, "THE DOOR SWINGS OPEN"))
  var screen = Screen.new(number), text = screen.type_keys("\r")
  while screen.app.phase is not :over { text = screen.take_bots_turn() }
  expect text.contains(ending)
  expect text.contains("You got out with {screen.app.game.time_left()} to spare.")
}

test "a deep cellar can be won from the keyboard, and the last one leads to daylight" {
  (number, ending) =
    each((6, "THE DOOR SWINGS OPEN"), (7, "THE DOOR SWINGS OPEN"), (8, "DAYLIGHT AT LAST"))
  var screen = Screen.new(number), text = screen.type_keys("\r"), player = Gatekeeper.new()
  while screen.app.phase is not :over { text = screen.take_turn(player.next_turn(screen.app.game)) }
  expect text.contains(ending)
}

fn Screen.gate_states(self) -> List<GateState> { @app.game.gates.all.map(gate => gate.state) }

// Cellar 7 after one step, which is in reach of its second gate.
fn Screen.by_a_gate() -> Screen {
  var screen = Screen.new(7)
  _ = screen.type_keys("\rd")
  screen
}

test "a deep cellar explains its gates before the first step, and names their keys" {
  number = each(6, 7, 8)
  text = Screen.new(number).type_keys("\r")
  for part in [
    "Cellar {number} of 8",
    "a gate :: cuts it, and keeps the pieces apart.",
    "The nearest within 7 spots is marked ◆◆. E drops it, and F slowly winds it up.",
    "The water starts to rise at your first step.",
    "E drop gate   F wind up",
  ] {
    expect text.contains(part)
  }
}

test "in play, the hint speaks of gates, and a line says what the marked one is doing" {
  var screen = Screen.by_a_gate()
  expect screen.type_keys("").contains("Herd the slime through a gate")
  expect screen.type_keys("").contains("The marked gate is open.")
  expect screen.type_keys("e").contains("The marked gate is down.")
  expect screen.type_keys("f").contains("The marked gate is being wound up: 1.9s")
  expect Screen.new(6).type_keys("\rd").contains("No gate is in reach.")
}

test "holding E drops the gate once, and holding F winds it up once" {
  var screen = Screen.by_a_gate()
  _ = screen.type_keys(each("", " "))
  (drop, wind) = each(("e", "f"), ("E", "F"))
  for _ in 0..2 { _ = screen.hold(drop) }
  expect screen.gate_states() == [:open, :dropped]
  for _ in 0..3 { _ = screen.hold(wind) }
  expect screen.gate_states() == [:open, :open]
}

test "winding takes two seconds of play, whatever is pressed meanwhile, and waits in a pause" {
  var screen = Screen.by_a_gate()
  _ = screen.type_keys("e")
  _ = screen.type_keys("f")
  _ = screen.wait(900ms)
  _ = screen.type_keys("efp")
  _ = screen.wait(5s)
  _ = screen.type_keys("p")
  expect screen.wait(800ms).contains("^^")
  expect not screen.wait(100ms).contains("^^") and screen.gate_states() == [:open, :open]
}

test "E does nothing before the first step, and neither E nor F does under a card" {
  var screen = Screen.new(7)
  waiting = screen.type_keys("e\r")
  _ = screen.type_keys("e")
  expect screen.wait(5s) == waiting and screen.gate_states() == [:open, :open]

  card = each("p", "q", "r")
  _ = screen.type_keys("d{card}e\r")
  expect screen.gate_states() == [:open, :open]
  _ = screen.type_keys("e{card}f\r")
  expect screen.gate_states() == [:open, :dropped]
}

test "a restart opens every gate" {
  var screen = Screen.by_a_gate()
  _ = screen.type_keys("e")
  _ = screen.type_keys("ry")
  expect screen.gate_states() == [:open, :open]
}

test "in a cellar without gates, E and F change nothing, and the screen doesn't name them" {
  var pressed = Screen.new(3), untouched = Screen.new(3)
  for keys in ["\r", "a", "", "a"] {
    text = pressed.type_keys("{keys}ef")
    expect text == untouched.type_keys(keys)
    expect not text.contains("gate") and not text.contains(" E ") and not text.contains(" F ")
  }
}

const open_floor = """
  D@.....#K
  .......##
  .........
  """

const hook_hint = "The key is in reach! Hook it with G!"

// Presses G, and returns whether that got the key. It must change nothing else, and the hint must
// have foretold it.
fn Screen.hooks(edit self, key: Str = "g") -> Bool {
  (before, shown) = (copy @app.game, @frame().text())
  text = @type_at_once(key)
  expect @app.game.player == before.player and @app.game.slime.cells == before.slime.cells
  expect @app.game.time_left() == before.time_left()
  expect shown.contains(hook_hint) == (@app.game.key != before.key)
  if @app.game.key == before.key {
    expect text == shown
    return false
  }

  expect @app.game.key == :held and text.contains("You have the key")
  true
}

test "G gets a key that's 3 spots east but not 4, and the door then opens" {
  var screen = Screen.with_key(open_floor, 4, 0)
  expect screen.frame().text().contains("The key has dropped! Snatch it!") and not screen.hooks()
  _ = screen.type_keys("d")
  expect screen.hooks()
  _ = screen.type_keys("a")
  expect screen.type_keys("a").contains("THE DOOR SWINGS OPEN")
}

test "G gets a key that's 2 east and 2 south, but not one that's 3 east and 1 south" {
  expect Screen.with_key(open_floor, 2, 2).hooks()
  expect not Screen.with_key(open_floor, 3, 1).hooks()
}

test "G leaves the key in a blob of 9, and takes it from a blob of 8" {
  expect not Screen.with_key("..sss\n@.Kss\n..sss", 2, 0).hooks()
  var screen = Screen.with_key("..sss\n@.Kss\n..ss.", 2, 0)
  expect screen.hooks() and screen.frame().text().contains("8 cells in 1 blob")
}

test "with the lantern hooded, G gets a key off a grate, or from beyond one" {
  var screen = each(Screen.with_key("=#K\n.##\n...\n@..", 0, -3), Screen.with_key("@=.#K", 2, 0))
  expect screen.type_at_once(" ").contains("@.") and screen.hooks()
}

test "G gets a key from beyond a piece of slime" { expect Screen.with_key(".sK@", -3, 0).hooks() }

test "G does nothing in a pause or at a question, and a capital G gets the key after a no" {
  (card, title, answer) =
    each(("p", "PAUSED", "p"), ("q", "Quit the game?", "n"), ("r", "Restart this cellar?", "n"))
  var screen = Screen.with_key(open_floor, 2, 0)
  expect screen.type_keys(card).contains(title) and not screen.hooks()
  _ = screen.type_keys(answer)
  expect screen.hooks("G")
}

test "G does nothing under the title or before the first step, even with the key in reach" {
  var screen = Screen.with_key(open_floor, 2, 0, :title)
  expect not screen.hooks()
  _ = screen.type_keys("\r")
  expect not screen.hooks() and screen.app.phase == :ready
  _ = screen.type_keys("s")
  expect screen.hooks()
}

test "G neither uses up a step nor loses one that's waiting" {
  var screen = Screen.with_key(open_floor, 2, 0)
  _ = screen.type_at_once(each("gss", "sgs", "ssg"))
  expect screen.app.game.key == :held and screen.app.game.player == Spot { x: 1, y: 1 }
  _ = screen.type_keys("")
  expect screen.app.game.player == Spot { x: 1, y: 2 }
}

test "a key behind a wall or a shut gate is left there, and the hint doesn't name G" {
  var screen =
    each(Screen.with_key("@#.#K", 2, 0), Screen.with_key(".#.#K\n.|.##\n@|...\n.|...\n.#...", 2, 0))
  expect screen.type_at_once("e").contains("The key has dropped! Snatch it!") and not screen.hooks()
}

test "in every cellar, a player who holds G gets the key just when the hint says so" {
  set_time_limit(120s)
  number = each(1..=8)
  var screen = Screen.new(number), player = Gatekeeper.new()
  _ = screen.type_keys("\r")
  while not screen.hooks() {
    expect screen.app.game.key is not :held and screen.app.phase is not :over
    _ = screen.take_turn(player.next_turn(screen.app.game))
  }
}

const run_hint = "Run to the door!"
const blocked_hint = "Slime in the way? Hood the lantern with Space, or go around it."

// The line above the line of keys.
fn hint_in(text: Str) -> Text {
  lines = text.lines()
  keys = lines.find_where(line => line.contains("P pause")) else panic("no keys in {text}")
  "{lines[keys - 1].trim()}"
}

// Neither piece can leave its niche, since it would join the other in the light.
const niches = """
  ###Ks###
  #@.....D
  ###ss###
  """

// The player has hooked the key, and just stepped between the niches, at a tick.
fn Screen.between_niches() -> Screen {
  var screen = Screen.with_key(niches, 1, 0)
  screen.session.resize((78, 24))
  _ = screen.type_keys("gd")
  expect hint_in(screen.type_at_once("d")) == run_hint
  screen
}

// Presses the keys at each tick for this long, in which the hint must only say to run.
fn Screen.is_told_to_run(edit self, keys: Str, time: Duration) -> Bool {
  for _ in 0..time.ms() / tick_time.ms() {
    if hint_in(@type_keys(keys)) != run_hint { return false }
  }

  true
}

test "after a second of pressing against slime with the key, the hint says what to do" {
  var screen = Screen.between_niches()
  expect screen.is_told_to_run("w", 900ms)
  expect hint_in(screen.type_keys("w")) == blocked_hint
}

test "that hint goes while the lantern is hooded, and for a second after a step" {
  var screen = Screen.between_niches()
  expect hint_in(screen.wait(1s)) == blocked_hint
  expect hint_in(screen.type_at_once(" ")) == run_hint
  expect hint_in(screen.type_at_once(" ")) == blocked_hint
  expect hint_in(screen.type_at_once("d")) == run_hint and screen.is_told_to_run("", 900ms)
  expect hint_in(screen.type_keys("")) == blocked_hint
}

test "time under a card doesn't count toward that hint" {
  var screen = Screen.between_niches()
  expect screen.is_told_to_run("w", 500ms)
  _ = screen.type_at_once(each("p", "q", "r"))
  expect not screen.wait(5s).contains(blocked_hint)
  expect hint_in(screen.type_at_once("\r")) == run_hint and screen.is_told_to_run("w", 400ms)
  screen.session.advance(99ms)
  expect hint_in(screen.frame().text()) == run_hint
  screen.session.advance(1ms)
  expect hint_in(screen.frame().text()) == blocked_hint
}

test "slime at a corner isn't in the way" {
  var screen = Screen.with_key("###K\n#.@#\n####", -1, 0)
  expect screen.is_told_to_run("g", 3s)
}

test "without the key, slime beside the player doesn't change the hint, until it's hooked" {
  var screen = Screen.with_key("####K##\nD...@..\n#######", 2, 0)
  for _ in 0..30 { expect hint_in(screen.type_keys("")) == hook_hint }
  expect hint_in(screen.type_at_once("g")) == blocked_hint
}

// A jumbled little cellar, in which the player may begin with the key.
fn Screen.in_a_jumble(seed: Int) -> Screen {
  game = Game.new(Level { ..levels[0], picture: jumble(seed) }, seed)
  Screen.of(if seed % 2 == 0 { with_key_in_hand(game) } else { game }, :ready)
}

test "whatever is pressed, the hint tells of slime in the way exactly when the player is held up" {
  set_time_limit(120s)
  var kinds = Set<[Bool; 5]>()
  for seed in 0..60 {
    var screen = Screen.in_a_jumble(seed), rng = random.new(seed), stood = 0s
    for _ in 0..300 {
      (spot, was_playing) = (screen.app.game.player, screen.app.phase is :playing)
      is_tick = rng.chance(0.7)
      keys = ["w", "a", "s", "d", "wd", "sa", " ", " ", "g", "p", "r", "\r", "\r", "\r"]
      text = if is_tick {
        screen.type_keys("")
      } else {
        screen.type_at_once(keys[rng.below(keys.size)])
      }

      game = screen.app.game
      if is_tick and was_playing { stood += 100ms }
      if game.player != spot or screen.app.phase is :ready { stood = 0s }

      is_touched = game.slime.cells.any(cell => cell.distance_to(game.player) == 1.0)
      is_running = screen.app.phase is :playing and game.key is :held
      is_held_up = is_running and not game.is_hooded and stood >= 1s and is_touched
      expect text.contains(blocked_hint) == is_held_up
      expect text.contains(run_hint) == (is_running and not is_held_up)
      kinds.add([
        screen.app.phase is :playing,
        game.key is :held,
        game.is_hooded,
        stood >= 1s,
        is_touched,
      ])
    }
  }

  // Each of the five conditions was seen with every mix of the others.
  expect kinds.size == 32
}

test "a player who does as the hint says gets past a cell that plugs the way in cellar 5" {
  set_time_limit(120s)
  var screen = Screen.new(5, each(1150, 1185)), text = screen.type_keys("\r"), was_told = false
  while screen.app.phase is not :over {
    if hint_in(text) == blocked_hint {
      was_told = true
      _ = screen.type_at_once(" ")
      _ = screen.wait(1s)
      _ = screen.type_at_once(" ")
    }

    text = screen.take_bots_turn()
  }

  expect text.contains("THE DOOR SWINGS OPEN") and was_told
}

test "the line of keys names G within 78 columns, and G doesn't start the clock" {
  (number, keys) = each(
    (1, "Arrows or WASD run   Space lantern hood   G boathook   P pause   Q quit"),
    (8, "Arrows/WASD   Space hood   G hook   E drop gate   F wind up   P pause   Q quit"),
  )
  var screen = Screen.new(number)
  screen.session.resize((78, 24))
  waiting = screen.type_keys("\r")
  expect waiting.lines().any(line => line.trim() == keys)
  _ = screen.type_keys("g")
  expect screen.wait(5s) == waiting and screen.app.game.time_left() == levels[number - 1].flood_time
}

test "a player who waits too long is told so" {
  var screen = Screen.new(), text = screen.type_keys("\rw")
  while screen.app.phase is not :over { text = screen.type_keys("") }
  expect text.contains("THE WATER CLOSES OVER YOU") and text.contains("0:00")
}

// Reads the numbers from "Key's blob ██│█░░░ 21  drops below 9".
fn shown_sizes(text: Str) -> (Int, Int)? {
  (before, after) = text.cut_text("  drops below ")
  blob_size = try (try before.words().last()).to_int()
  (blob_size, try (try (try after).words().first()).to_int())
}

test "the key is loose exactly when the size on the screen is below the limit on the screen" {
  var screen = Screen.new(each(1, 2, 3, 4, 5)), text = screen.type_keys("\r"), has_dropped = false
  while screen.app.game.key is not :held and screen.app.phase is not :over {
    (size, limit) = shown_sizes(text) else panic("no sizes in {text}")
    expect (screen.app.game.key is :dropped(_)) == (size < limit)
    expect text.contains("Snatch it!") == (size < limit and not screen.app.game.can_hook())
    expect text.contains(hook_hint) == (size < limit and screen.app.game.can_hook())
    expect text.contains("o╖")
    if size < limit { has_dropped = true }
    text = screen.take_bots_turn()
  }

  expect has_dropped and text.contains("You have the key") and text.contains("Run to the door!")
}

// Holds what's drawn against the numbers beside it, and against the spec. Returns what it saw.
fn expect_honest(frame: Frame, total: Int, limit: Int) -> onlooker.Sighting {
  text = frame.text()
  seen = onlooker.look_at(frame)

  // If one cell is missing, it has to be under the key, and the key's size has to bear that out.
  var cells = copy seen.slime
  if cells.size < total and seen.key is some(at) { cells.add(at) }
  expect cells.size == total
  blobs = onlooker.blobs_of(cells)
  expect text.contains(" {total} cells in {blobs.size} blob")

  expect text.contains("You have the key") == (seen.key is none)
  var carrier = Set<onlooker.Place>()
  if seen.key is some(at) {
    own = blobs.first_where(blob => blob.has(at)) else Set()
    expect shown_sizes(text) == (own.size, limit)
    share = (32 * own.size + total) / (2 * total)  // Its share of 16, to the nearest.
    mark = (32 * (limit - 1) + total) / (2 * total)
    filled = if own.size >= limit { max(share, mark + 1) } else { share }
    bar = List.filled_by(
      16,
      i => "{if i == mark { "│" } else { "" }}{if i < filled { "█" } else { "░" }}",
    )
    expect text.contains("Key's blob {bar.join("")} ")
    expect seen.is_key_swallowed == (own.size >= limit)
    if own.size >= limit { carrier = own.filter(place => place != at) }
  }

  expect seen.bright == carrier
  seen
}

test "the slime that's drawn never gains or loses a cell, and the key drops by its drawn blob" {
  set_time_limit(120s)
  (number, total, limit) = each((1, 21, 9), (2, 28, 7), (3, 36, 6), (4, 43, 4), (5, 56, 3))
  seed = each(2..5)
  var screen = Screen.new(number, seed), player = Fidget.new(seed), ticks = 0
  var has_dropped = false, has_split = false
  _ = screen.type_keys("\r")
  while screen.app.phase is not :over {
    seen = expect_honest(screen.frame(), total, limit)
    if seen.key is not none and not seen.is_key_swallowed { has_dropped = true }
    if seen.is_key_swallowed and seen.bright != seen.slime { has_split = true }
    if ticks < 150 {
      _ = screen.take_turn(player.next_turn(screen.app.game))
    } else if screen.app.game.is_hooded {
      _ = screen.type_keys(" ")  // The plain bot never touches the hood.
    } else {
      _ = screen.take_bots_turn()
    }

    ticks += 1
  }

  expect has_dropped and has_split
}

test "the screen is as honest in the deep cellars, while gates cut the slime" {
  set_time_limit(120s)
  (number, total, limit) = each((6, 31, 10), (7, 38, 8), (8, 48, 7))
  var screen = Screen.new(number, each(2..4)), player = Gatekeeper.new(), has_dropped = false
  _ = screen.type_keys("\r")
  while screen.app.phase is not :over {
    seen = expect_honest(screen.frame(), total, limit)
    if seen.key is not none and not seen.is_key_swallowed { has_dropped = true }
    _ = screen.take_turn(player.next_turn(screen.app.game))
  }

  expect has_dropped
}

test "every cellar fits a terminal of 80 by 24" {
  var screen = Screen.new(each(1, 2, 3, 4, 5, 6, 7, 8))
  expect screen.type_keys("\r").contains("P pause   Q quit")
  expect screen.app.game.cellar.tiles.width * board.columns_per_spot <= hud.width
}

test "the game waits while the terminal is too small, and can still be left" {
  var screen = Screen.new()
  _ = screen.type_keys("\rw")
  screen.session.resize((60, 24))
  time_left = screen.app.game.time_left()
  expect screen.type_keys("").contains("at least 78 by 19")
  for keys in ["", "\r", "p"] { _ = screen.type_keys(keys) }
  expect screen.app.game.time_left() == time_left

  screen.session.resize((78, 19))
  expect screen.type_keys("").contains("PAUSED")
  screen.session.resize((78, 18))
  _ = screen.type_keys("q")
  expect screen.session.has_quit()
}

test "keys don't skip the instructions while the terminal is too small" {
  var screen = Screen.new()
  screen.session.resize((60, 15))
  expect screen.type_keys("\rd r").contains("press Q to quit")
  screen.session.resize((80, 24))
  expect screen.type_keys("").contains("THE SLIME HAS THE KEY")
}

test "a question can't be answered while the terminal is too small" {
  var screen = Screen.new()
  _ = screen.type_keys("\ra")
  _ = screen.wait(2s)
  asking = screen.type_keys("r")
  screen.session.resize((60, 15))
  _ = screen.type_keys("y")
  _ = screen.wait(2s)
  screen.session.resize((80, 24))
  expect screen.type_keys("") == asking and asking.contains("Restart this cellar?")
}

test "keys stop at a next cellar that's too tall for the terminal" {
  var screen = Screen.new()
  screen.session.resize((78, 19))
  _ = screen.type_keys("\r")
  while screen.app.phase is not :over { _ = screen.take_bots_turn() }
  expect screen.type_keys("\rw ").contains("at least 78 by 21")
  expect screen.app.number == 2 and screen.app.phase == :ready and not screen.app.game.is_hooded
}

// The title, a cellar before and after its first step, each question, a pause and an ending.
fn every_kind_of_screen() -> List<Screen> {
  var screens = List<Screen>()
  for keys in ["", "\r ", "\rq", "\rw", "\rwp", "\rwq", "\rwr"] {
    var screen = Screen.new()
    _ = screen.type_keys(keys)
    screens.push(screen)
  }

  var won = Screen.new()
  _ = won.type_keys("\r")
  while won.app.phase is not :over { _ = won.take_bots_turn() }
  screens + [won]
}

// What's on the screen after the terminal has shrunk, been typed at and grown again, or none if the
// game has quit. The keys come right behind the change of size, before anything is drawn.
fn after_shrinking(take screen: Screen, size: (Int, Int), keys: Str) -> Text? {
  screen.session.resize(size)
  _ = screen.type_keys(keys)
  if screen.session.has_quit() { return none }
  screen.session.resize((80, 24))
  screen.frame().text()
}

test "on a terminal that's too small, Q quits at once and no other key does anything" {
  set_time_limit(120s)
  size = each((77, 24), (80, 18), (1, 1))
  for screen in every_kind_of_screen() {
    untouched = after_shrinking(screen, size, "") else panic("it quit by itself")
    for key in game_keys() + ["\x1b", "\x1bq"] {
      expected: Text? = if key == "q" or key == "Q" { none } else { untouched }
      expect after_shrinking(screen, size, key) == expected
    }
  }
}

test "a cellar is shown whole on the smallest terminal that takes it, and not on a smaller one" {
  (number, rows) = each((1, 19), (2, 21), (3, 21), (4, 22), (5, 22), (6, 23), (7, 24), (8, 24))
  var screen = Screen.new(number)
  screen.session.resize((78, rows))
  text = screen.type_keys("\r")
  expect text.contains("Cellar {number} of 8") and text.contains("P pause   Q quit")
  screen.session.resize(each((77, rows), (78, rows - 1)))
  expect screen.type_keys("").contains("at least 78 by {rows}")
}

test "any keys can be typed on a screen of any size" (keys: List<u8>, columns: u8, rows: u8) {
  var screen = Screen.new(each(1, 7))
  screen.session.resize((Int(columns), Int(rows)))
  for key in keys.first_items(40) {
    _ = screen.type_keys(
      ["w", "a", "s", "d", " ", "\r", "p", "r", "\x1b", "x", "y", "n", "e", "f", "g"][key % 15]
    )
  }
}
