import ./helpers/samples { game_of, spot }

// Only this file may reach into a Game, so these do that for the other files' tests.

// Has the slime lie on these spots, with the key at that one. A picture can't put them in a gate.
pub fn with_slime(take game: Game, cells: [Spot], key_spot: Spot) -> Game {
  slime = Slime.new(cells)
  Game { ..game, slime, key: settle(key_spot, slime, game.carry_size) }
}

pub fn with_key_at(game: Game, key_spot: Spot) -> Game {
  with_slime(game, game.slime.cells.keys(), key_spot)
}

pub fn with_key_in_hand(take game: Game) -> Game { Game { ..game, key: :held } }

pub fn with_player_at(take game: Game, player: Spot) -> Game { Game { ..game, player } }

pub fn with_gates(take game: Game, take gates: Gates) -> Game { Game { ..game, gates } }

pub fn with_hide(take game: Game, hide: Hide) -> Game { Game { ..game, hide } }

pub fn hide_of(game: Game) -> Hide { game.hide }

pub fn rng_of(game: Game) -> Rng { game.rng }

test "the player walks on the floor, and is stopped by all else" {
  var game = game_of("K#.\n=@.\n.D.")
  game.walk(each(Direction.up, :left, :down))
  expect game.player == Spot { x: 1, y: 1 }
  game.walk(:right)
  expect game.player == Spot { x: 2, y: 1 }
  game.walk(:right)
  expect game.player == Spot { x: 2, y: 1 }
}

test "the slime is in the player's way" {
  var game = game_of("@sK")
  game.walk(:right)
  expect game.player == Spot { x: 0, y: 0 }
}

test "the light goes with the player, unless the lantern is hooded" {
  var game = game_of("@..K")
  game.walk(:right)
  expect game.light().glare(game.player) == 1.0
  game.toggle_hood()
  expect game.light().glare(game.player) == 0.0
}

test "a blob of exactly the carrying size keeps the key, and one cell fewer drops it" {
  var game = game_of("Kssss.\n.....@")
  game.ooze(Flow { from: spot(3, 0), to: spot(5, 0) })
  expect game.key == :swallowed(spot(0, 0))
  game.ooze(Flow { from: spot(2, 0), to: spot(4, 1) })
  expect game.key == :dropped(spot(0, 0))
}

test "only the key's own blob counts, and not cells that meet it at a corner" {
  expect game_of("Ks...\n..sss\n@.sss").key == :dropped(spot(0, 0))
  expect game_of("Kss.s\n@...s").key == :swallowed(spot(0, 0))
}

test "the key slips into the next cell when its own drains away" {
  var game = game_of("Kss.@")
  game.ooze(Flow { from: spot(0, 0), to: spot(3, 0) })
  expect game.key == :swallowed(spot(1, 0))
}

test "a puddle leaves a dropped key behind, and a big enough blob swallows it again" {
  var game = game_of("K..ss@")
  game.ooze(Flow { from: spot(0, 0), to: spot(2, 0) })
  game.ooze(Flow { from: spot(4, 0), to: spot(1, 0) })
  expect game.key == :dropped(spot(0, 0))
  game.ooze(Flow { from: spot(3, 0), to: spot(0, 0) })
  expect game.key == :swallowed(spot(0, 0))
}

test "the player snatches a dropped key from under a puddle, but not a swallowed one" {
  var game = game_of("@Ks")
  game.walk(:right)
  expect game.key == :held and game.player == spot(0, 0)

  game = game_of("@Kss")
  game.walk(:right)
  expect game.key == :swallowed(spot(1, 0))
}

test "the player snatches a key from between a grate's bars" {
  var game = game_of("@=Ks#.", carry_size: 2)
  game.ooze(Flow { from: spot(3, 0), to: spot(1, 0) })
  game.ooze(Flow { from: spot(2, 0), to: spot(5, 0) })
  expect game.key == :dropped(spot(1, 0))
  game.walk(:right)
  expect game.key == :held and game.player == spot(0, 0)
}

test "the key drifts all through a blob that can't move" {
  var game = game_of("@#Kss\n##sss"), visited = Set<Spot>()
  for _ in 0..600 {
    game.tick()
    :swallowed(at) = game.key else panic("the key fell out")
    visited.add(at)
  }

  expect visited == game.slime.cells
}

test "the door opens only for the key" {
  var game = game_of("D@K")
  game.walk(:left)
  expect game.outcome == :undecided
  for direction in [Direction.right, :left] { game.walk(direction) }
  expect game.outcome == :escaped
}

test "the player drowns at the last tick, and then can't get out" {
  var game = game_of("D@K")
  game.walk(:right)
  for _ in 0..999 { game.tick() }
  expect game.outcome == :undecided and game.time_left() == 100ms
  game.tick()
  expect game.outcome == :drowned and game.water_level() == 1.0
  game.walk(:left)
  expect game.outcome == :drowned
}

test "the water can't catch a player who has escaped" {
  var game = game_of("D@K")
  for direction in [Direction.right, :left] { game.walk(direction) }
  for _ in 0..1001 { game.tick() }
  expect game.outcome == :escaped and game.time_left() == 100s
}
