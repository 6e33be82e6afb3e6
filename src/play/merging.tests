// Pieces that are left in the dark soon merge, and then go back for a dropped key.
import graph
import random
import ../game { Game, with_gates, with_key_in_hand, with_player_at, with_slime }
import ../gate { Gates }
import ../grid { Direction, Spot }
import ../helpers/bot { Fidget }
import ../helpers/playthrough { play, rounds_for }
import ../helpers/samples { game_of, wait }
import ../levels { Level, levels }

// Hoods the lantern, opens the level's gates, and waits.
fn time_to_merge(level: Level, take game: Game) -> Duration {
  if not game.is_hooded { game.toggle_hood() }
  game = with_gates(game, Gates.new(level.picture))
  start = game.time_left()
  while game.slime.blobs().size > 1 and game.outcome is :undecided { game.tick() }
  start - game.time_left()
}

// A real cellar whose slime lies in ragged pieces, with the key and a hooded player anywhere. It
// has shapes that a bot would rarely leave it in.
fn strewn_game(level: Level, piece_count: Int, seed: Int) -> Game {
  var game = Game.new(level, seed), rng = random.stream(seed, 3)
  var floor = game.cellar.tiles.spots().filter(spot => game.cellar.tile(spot) is :floor)
  rng.shuffle(edit floor)
  [player, key_spot, ..] = floor else panic("a cellar has room")
  var cells = Set.of(floor.last_items(piece_count))
  var pieces = cells.map(cell => List.filled(1, cell))
  while cells.size < game.slime.cells.size {
    edit piece = pieces[rng.below(piece_count)]
    next = piece[rng.below(piece.size)].step(Direction.all[rng.below(4)])
    if game.cellar.tile(next).admits_slime and next != player and not cells.has(next) {
      piece.push(next)
      cells.add(next)
    }
  }

  game.toggle_hood()
  with_player_at(with_slime(game, cells.keys(), key_spot), player)
}

// The spots that the slime could flow to from this one.
fn room_of(game: Game, start: Spot) -> Set<Spot> {
  graph.reachable([start], at => {
    Direction.all.map(way => at.step(way)).filter(next => {
      game.cellar.tile(next).admits_slime and not game.gates.bar(next) and next != game.player
    })
  })
}

// Each piece has all the slime that it could reach, and none that could lift the key leaves it.
fn has_gathered(game: Game) -> Bool {
  game.slime.blobs().all(blob => {
    room = room_of(game, blob[0])
    could_fetch = game.key is :dropped(at) and room.has(at) and blob.size >= game.carry_size
    game.slime.cells.count(cell => room.has(cell)) == blob.size and not could_fetch
  })
}

test "the slime goes back for a key that's left lying" {
  var game = game_of("@#.......\n##K....ss\n##.....ss", seed: each(0..5))
  for _ in 0..60 { game.tick() }
  expect game.key is :swallowed(_)
}

test "a piece that can't lift a dropped key leaves it, to merge with the rest" {
  cut_off = """
    ###############
    #......sssssss#
    #....K@sssssss#
    #....#sssss#ss#
    #....=ssssssss#
    #....=sssssss.#
    #....=ssssss..#
    #....#sssss...#
    #......sss....#
    #.............#
    ###############
    """
  var game = game_of(cut_off, seed: each(0..5))
  game.toggle_hood()
  for _ in 0..60 { game.tick() }
  expect game.slime.blobs().size == 1
}

test "wherever the player has scattered the pieces, they merge within seconds in the dark" {
  set_time_limit(120s)

  // 160 and 177 once left pieces hooked around posts, and 29 left them pressing on the player.
  seed = each(29, 160, 177)
  level = levels[each(0..levels.size)]
  var waits = List<Duration>()
  for tick in play(Game.new(level, seed), Fidget.new(seed), max_ticks: 300) {
    if tick.index % 10 == 9 and tick.after.slime.blobs().size > 1 {
      waits.push(time_to_merge(level, tick.after))
    }
  }

  expect waits.size >= 3 and waits.all(wait => wait <= 6s)
  expect waits.sorted()[waits.size / 2] <= 2.5s
}

test "pieces merge within seconds wherever the key has dropped, whether it's left there or taken" {
  set_time_limit(120s)
  level = levels[each(0..levels.size)]
  var waits = List<Duration>()
  for seed in 0..12 * rounds_for(level) {
    for tick in play(Game.new(level, seed), Fidget.new(seed), max_ticks: 300) {
      if tick.index % 5 == 0 and tick.after.key is :dropped(_) {
        waits.push(time_to_merge(level, tick.after))
        waits.push(time_to_merge(level, with_key_in_hand(tick.after)))
      }
    }
  }

  expect waits.size >= 100
  expect waits.filter(wait => wait > 6s) == []
  expect waits.sorted()[waits.size / 2] <= 2.5s
}

test "however the slime lies in the dark, it soon merges, and then fetches the key" {
  set_time_limit(120s)
  level = levels[each(0..levels.size)]
  for seed in 0..30 {
    var game = strewn_game(level, 2 + seed % 3, seed)
    expect time_to_merge(level, game) <= 10s
    while game.key is :dropped(_) and game.outcome is :undecided { game.tick() }
    expect level.flood_time - game.time_left() <= 20s
  }
}

test "whichever gates are dropped, pieces take any open way to merge, and then fetch the key" {
  set_time_limit(120s)
  level = levels[each(5..8)]
  for seed in 0..30 {
    var game = strewn_game(level, 2 + seed % 3, seed), rng = random.new(seed)
    var gates = copy game.gates
    for gate in game.gates.all {
      if rng.chance(0.4) { gates.drop_nearest(gate.spots[0]) }
    }

    game = with_gates(game, gates)
    wait(edit game, 1s)
    while not has_gathered(game) and game.outcome is :undecided { wait(edit game, 1s) }
    expect level.flood_time - game.time_left() <= 20s
  }
}
