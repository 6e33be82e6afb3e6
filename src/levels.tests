import graph
import ./game { Game }
import ./grid { Direction }
import ./helpers/bot { Angler, Chaser, Gatekeeper, Player }
import ./helpers/playthrough { play, play_to_end }

fn escapes(level: Level, seed: Int, take player: any Player) -> Bool {
  play_to_end(Game.new(level, seed), player).outcome is :escaped
}

// The player starts afresh at each try.
fn escapes_in_20_tries<P: Player + Copy>(number: Int, player: P) -> Int {
  List.filled_by(20, seed => seed).count(seed => escapes(levels[number - 1], seed, player))
}

test "every cellar starts with one blob, which carries the key" {
  level = levels[each(0..levels.size)]
  game = Game.new(level, 1)
  expect level.picture.lines().all(row => row.size == game.cellar.tiles.width)
  expect game.slime.blobs().size == 1 and game.key is :swallowed(_)
}

test "the player can get at the door, and at every spot where the key could drop" {
  game = Game.new(levels[each(0..levels.size)], 1)
  in_reach = graph.reachable([game.player], spot => {
    if game.cellar.tile(spot) is :floor { Direction.all.map(way => spot.step(way)) } else { [] }
  })

  expect game.cellar.tiles.spots().count(spot => game.cellar.tile(spot) is :door) == 1
  for spot in game.cellar.tiles.spots() {
    expect game.cellar.tile(spot) is :wall or in_reach.has(spot)
  }
}

test "the first five cellars have no gate, the sixth has one, and the others have several" {
  expect levels.map(level => Game.new(level, 1).gates.all.size) == [0, 0, 0, 0, 0, 1, 2, 4]
  expect Set.of(levels.map(level => level.name)).size == 8
  expect levels.all(level => level.picture.contains("="))
}

// So whichever gates are shut, the player can walk up to the one that's in the way and wind it.
test "each gate runs between two walls, and is the one in reach from every spot beside it" {
  game = Game.new(levels[each(5..8)], 1)
  for index, gate in game.gates.all {
    expect gate.posts().all(post => game.cellar.tile(post) is :wall)
    for spot in gate.spots {
      expect spot.ring().all(near => game.gates.in_reach(near) == index)
      expect Direction.all.count(way => game.cellar.tile(spot.step(way)) is :floor) >= 3
    }
  }
}

test "a player who chases the key gets out of each of the first five cellars in time" {
  set_time_limit(120s)
  expect escapes(levels[each(0..5)], each(0..4), Chaser {})
}

test "the slime of each deep cellar parts on its grates, with no gate dropped" {
  set_time_limit(120s)
  level = levels[each(5..8)]
  expect List.filled_by(20, seed => seed).any(seed => {
    play(Game.new(level, seed), Chaser {}).any(tick => tick.after.slime.blobs().size > 1)
  })
}

// README.md gives these counts. The rule is 5 at most for the chaser, and 15 at least with gates.
test "in 20 tries, a player who only chases the key seldom gets out of a deep cellar" {
  set_time_limit(300s)
  (number, count) = each((6, 0), (7, 2), (8, 1))
  escaped = escapes_in_20_tries(number, Chaser {})
  expect escaped == count and escaped <= 5
}

test "in 20 tries, a chaser who hooks the key whenever it's in reach seldom gets out of a deep cellar" {
  set_time_limit(300s)
  (number, count) = each((6, 5), (7, 3), (8, 2))
  escaped = escapes_in_20_tries(number, Angler {})
  expect escaped == count and escaped <= 5
}

test "in 20 tries, a player who also works the gates, 0.3 seconds late, nearly always gets out" {
  set_time_limit(300s)
  (number, count) = each((6, 19), (7, 20), (8, 20))
  escaped = escapes_in_20_tries(number, Gatekeeper.new())
  expect escaped == count and escaped >= 15
}

test "the key never drops for a player who stands still" {
  set_time_limit(120s)
  var game = Game.new(levels[each(0..levels.size)], each(0..2))
  while game.outcome is :undecided {
    game.tick()
    expect game.key is :swallowed(_)
  }
}
