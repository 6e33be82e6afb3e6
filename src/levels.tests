import graph
import ./bot
import ./game { Game }
import ./grid { Direction }

test "every cellar starts with one blob, which carries the key" {
  level = levels[each(0..levels.size)]
  game = Game.new(level, 1)
  expect level.picture.lines().all(row => row.size == game.cellar.tiles.width)
  expect game.slime.blobs().size == 1 and game.key is :swallowed(_)
}

test "the player can get at the door, and at every spot where the key could drop" {
  game = Game.new(levels[each(0..levels.size)], 1)
  in_reach = graph.reachable([game.player], spot => {
    if game.cellar.tile(spot) is :floor { Direction.all.map(way => spot.step(way)) } else { [] }
  })

  expect game.cellar.tiles.spots().count(spot => game.cellar.tile(spot) is :door) == 1
  for spot in game.cellar.tiles.spots() {
    expect game.cellar.tile(spot) is :wall or in_reach.has(spot)
  }
}

test "a player who chases the key gets out of every cellar in time" {
  set_time_limit(120s)
  var game = Game.new(levels[each(0..levels.size)], each(0..4))
  while game.outcome is :undecided {
    if bot.next_step(game) is some(direction) { game.walk(direction) }
    game.tick()
  }

  expect game.outcome == :escaped
}

test "the key never drops for a player who stands still" {
  set_time_limit(120s)
  var game = Game.new(levels[each(0..levels.size)], each(0..2))
  while game.outcome is :undecided {
    game.tick()
    expect game.key is :swallowed(_)
  }
}
