// The hint above the line of keys. hook.tests has the one that names G.
import random
import ../game { Game, tick_time, with_key_in_hand }
import ../helpers/bot { Chaser }
import ../helpers/samples { jumble }
import ../helpers/screen { Screen, hook_hint }
import ../levels { Level, levels }

const run_hint = "Run to the door!"
const blocked_hint = "Slime in the way? Hood the lantern with Space, or go around it."

// Neither piece can leave its niche, since it would join the other in the light.
const niches = """
  ###Ks###
  #@.....D
  ###ss###
  """

// The line above the line of keys.
fn hint_in(text: Str) -> Text {
  lines = text.lines()
  keys = lines.find_where(line => line.contains("P pause")) else panic("no keys in {text}")
  "{lines[keys - 1].trim()}"
}

// The player has hooked the key, and just stepped between the niches, at a tick.
fn Screen.between_niches() -> Screen {
  var screen = Screen.with_key(niches, 1, 0)
  screen.session.resize((78, 24))
  _ = screen.type_keys("gd")
  expect hint_in(screen.type_at_once("d")) == run_hint
  screen
}

// The slime is walled up in this many pieces, of which the first carries the key.
fn Screen.with_pieces(count: Int, has_gate: Bool) -> Screen {
  way_in = if has_gate { "#---#" } else { "....." }
  picture = "@{way_in}#Kssssssss{"#s".repeat(count - 1)}"
  game = Game.new(Level { ..levels[0], picture }, 1)
  expect game.slime.blobs().size == count and game.key is :swallowed(_)
  Screen.of(game, :playing)
}

// A jumbled little cellar, in which the player may begin with the key.
fn Screen.in_a_jumble(seed: Int) -> Screen {
  game = Game.new(Level { ..levels[0], picture: jumble(seed) }, seed)
  Screen.of(if seed % 2 == 0 { with_key_in_hand(game) } else { game }, :ready)
}

// Presses the keys at each tick for this long, in which the hint must only say to run.
fn Screen.is_told_to_run(edit self, keys: Str, time: Duration) -> Bool {
  for _ in 0..time.ms() / tick_time.ms() {
    if hint_in(@type_keys(keys)) != run_hint { return false }
  }

  true
}

test "in cellar 4, while the slime is whole, the hint says where to press it" {
  var screen = Screen.new(4)
  text = screen.type_keys("\rd")
  expect text.contains("in 1 blob") and not screen.app.game.is_hooded
  expect hint_in(text) == "Press the slime against a grate, or into a corner."
}

test "once the slime has split, the hint says to go after the key's piece, with any gates" {
  (has_gate, hint) = each(
    (false, "It's split! Shave the piece with the key again before they merge."),
    (true, "It's split! Keep the pieces apart with gates, and cut the key's piece again."),
  )
  expect hint_in(Screen.with_pieces(each(2, 3), has_gate).type_keys("")) == hint
}

test "while the slime carries the key, a hooded lantern has its own hint, split or not, gates or not" {
  var screen = Screen.with_pieces(each(1, 2, 3), has_gate: each(false, true))
  expect hint_in(screen.type_keys(" ")) == "Your lantern is hooded, and the slime is at ease."
}

test "after a second of pressing against slime with the key, the hint says what to do" {
  var screen = Screen.between_niches()
  expect screen.is_told_to_run("w", 900ms)
  expect hint_in(screen.type_keys("w")) == blocked_hint
}

test "the hint of slime in the way goes while the lantern is hooded, and for a second after a step" {
  var screen = Screen.between_niches()
  expect hint_in(screen.wait(1s)) == blocked_hint
  expect hint_in(screen.type_at_once(" ")) == run_hint
  expect hint_in(screen.type_at_once(" ")) == blocked_hint
  expect hint_in(screen.type_at_once("d")) == run_hint and screen.is_told_to_run("", 900ms)
  expect hint_in(screen.type_keys("")) == blocked_hint
}

test "time under a card doesn't count toward the hint of slime in the way" {
  var screen = Screen.between_niches()
  expect screen.is_told_to_run("w", 500ms)
  _ = screen.type_at_once(each("p", "q", "r"))
  expect not screen.wait(5s).contains(blocked_hint)
  expect hint_in(screen.type_at_once("\r")) == run_hint and screen.is_told_to_run("w", 400ms)
  screen.session.advance(99ms)
  expect hint_in(screen.frame().text()) == run_hint
  screen.session.advance(1ms)
  expect hint_in(screen.frame().text()) == blocked_hint
}

test "slime at a corner isn't in the way" {
  var screen = Screen.with_key("###K\n#.@#\n####", -1, 0)
  expect screen.is_told_to_run("g", 3s)
}

test "without the key, slime beside the player doesn't change the hint, until it's hooked" {
  var screen = Screen.with_key("####K##\nD...@..\n#######", 2, 0)
  for _ in 0..30 { expect hint_in(screen.type_keys("")) == hook_hint }
  expect hint_in(screen.type_at_once("g")) == blocked_hint
}

test "whatever is pressed, the hint tells of slime in the way exactly when the player is blocked" {
  set_time_limit(120s)
  var kinds = Set<[Bool; 5]>()
  for seed in 0..60 {
    var screen = Screen.in_a_jumble(seed), rng = random.new(seed), stood = 0s
    for _ in 0..300 {
      (spot, was_playing) = (screen.app.game.player, screen.app.phase is :playing)
      is_tick = rng.chance(0.7)
      keys = ["w", "a", "s", "d", "wd", "sa", " ", " ", "g", "p", "r", "\r", "\r", "\r"]
      text = if is_tick {
        screen.type_keys("")
      } else {
        screen.type_at_once(keys[rng.below(keys.size)])
      }

      game = screen.app.game
      if is_tick and was_playing { stood += 100ms }
      if game.player != spot or screen.app.phase is :ready { stood = 0s }

      is_touched = game.slime.cells.any(cell => cell.distance_to(game.player) == 1.0)
      is_running = screen.app.phase is :playing and game.key is :held
      is_blocked = is_running and not game.is_hooded and stood >= 1s and is_touched
      expect text.contains(blocked_hint) == is_blocked
      expect text.contains(run_hint) == (is_running and not is_blocked)
      kinds.add([
        screen.app.phase is :playing,
        game.key is :held,
        game.is_hooded,
        stood >= 1s,
        is_touched,
      ])
    }
  }

  // Each of the five conditions was seen with every mix of the others.
  expect kinds.size == 32
}

test "a player who does as the hint says gets past a cell that plugs the way in cellar 5" {
  set_time_limit(120s)
  var screen = Screen.new(5, each(1150, 1185)), text = screen.type_keys("\r"), was_told = false
  var player = Chaser {}
  while screen.app.phase is not :over {
    if hint_in(text) == blocked_hint {
      was_told = true
      _ = screen.type_at_once(" ")
      _ = screen.wait(1s)
      _ = screen.type_at_once(" ")
    }

    text = screen.take_turn(edit player)
  }

  expect text.contains("THE DOOR SWINGS OPEN") and was_told
}
