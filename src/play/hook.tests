// What the boathook gets in a game, and what stops it. src/hook.tests has the shape of its reach.
import ../game { Game, with_key_at, with_slime }
import ../grid { Direction }
import ../helpers/samples { beside_a_gate, game_of, shut_spots, spot, wait }

// Casts the hook, which must change nothing but the key, and returns whether it got that.
fn hooks(take game: Game) -> Bool {
  before = copy game
  game.cast_hook()
  expect game.key == if before.can_hook() { :held } else { before.key }
  expect game.player == before.player and game.slime.cells == before.slime.cells
  expect game.ticks_left == before.ticks_left and game.outcome == before.outcome
  game.key != before.key
}

test "the hook passes slime and grates, but not a wall or the door" {
  for picture in ["@..K", "@s.K", "@=.K", "@==K"] { expect hooks(game_of(picture)) }
  for picture in ["@...K", "@#K", "@.#K", "@D.K"] { expect not hooks(game_of(picture)) }
}

test "the hook takes the key from under a puddle, but not from a blob that can carry it" {
  expect hooks(game_of("@.Ks")) and not hooks(game_of("@.Kss"))
}

test "a shut gate stops the hook, until it's wound all the way up" {
  var game = game_of("..#..\n..|##\n.@|K#\n..|##\n..#..")
  expect hooks(game)
  game.drop_gate()
  expect not hooks(game)
  game.wind_gate()
  wait(edit game, 1.9s)
  expect not hooks(game)
  game.tick()
  expect hooks(game)
}

test "the hook gets a key out of a dropped gate, whose spot then shuts, but not along the gate" {
  var game = game_of(beside_a_gate)
  game = with_key_at(game, spot(2, 3))
  game.drop_gate()
  expect shut_spots(game) == [true, true, false]
  game.cast_hook()
  expect game.key == :held and shut_spots(game) == [true, true, true]

  game = game_of(beside_a_gate)
  game = with_key_at(game, spot(2, 3))
  for direction in [Direction.up, :right] { game.walk(direction) }
  game.drop_gate()
  expect shut_spots(game) == [false, true, false] and not hooks(game)
}

test "the hook passes a spot of a dropped gate that slime still holds open" {
  var game = game_of(beside_a_gate)
  game = with_slime(game, [spot(2, 2)], spot(3, 2))
  game.drop_gate()
  expect shut_spots(game) == [true, false, true] and hooks(game)
}

test "a player who has drowned can't hook the key" {
  var game = game_of("@=K")
  wait(edit game, 99.9s)
  expect hooks(game)
  game.tick()
  expect game.outcome == :drowned and not hooks(game)
}
