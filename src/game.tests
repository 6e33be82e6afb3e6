import graph
import ./helpers/bot { Fidget, Gatekeeper, rounds_for }
import ./helpers/samples { game_of, gated_jumble, jumble, spot, wait }
import ./levels { levels }

// Only this file may reach into a Game, so these do that for the other files' tests.

// Has the slime lie on these spots, with the key at that one. A picture can't put them in a gate.
pub fn with_slime(take game: Game, cells: [Spot], key_spot: Spot) -> Game {
  slime = Slime.new(cells)
  Game { ..game, slime, key: settle(key_spot, slime, game.carry_size) }
}

pub fn with_key_at(game: Game, key_spot: Spot) -> Game {
  with_slime(game, game.slime.cells.keys(), key_spot)
}

pub fn with_key_in_hand(take game: Game) -> Game { Game { ..game, key: :held } }

pub fn with_hide(take game: Game, hide: Hide) -> Game { Game { ..game, hide } }

pub fn hide_of(game: Game) -> Hide { game.hide }

pub fn rng_of(game: Game) -> Rng { game.rng }

test "the player walks on the floor, and is stopped by all else" {
  var game = game_of("K#.\n=@.\n.D.")
  game.walk(each(Direction.up, :left, :down))
  expect game.player == Spot { x: 1, y: 1 }
  game.walk(:right)
  expect game.player == Spot { x: 2, y: 1 }
  game.walk(:right)
  expect game.player == Spot { x: 2, y: 1 }
}

test "the slime is in the player's way" {
  var game = game_of("@sK")
  game.walk(:right)
  expect game.player == Spot { x: 0, y: 0 }
}

test "the light goes with the player, unless the lantern is hooded" {
  var game = game_of("@..K")
  game.walk(:right)
  expect game.light().glare(game.player) == 1.0
  game.toggle_hood()
  expect game.light().glare(game.player) == 0.0
}

test "a blob of exactly the carrying size keeps the key, and one cell fewer drops it" {
  var game = game_of("Kssss.\n.....@")
  game.ooze(Flow { from: spot(3, 0), to: spot(5, 0) })
  expect game.key == :swallowed(spot(0, 0))
  game.ooze(Flow { from: spot(2, 0), to: spot(4, 1) })
  expect game.key == :dropped(spot(0, 0))
}

test "only the key's own blob counts, and not cells that meet it at a corner" {
  expect game_of("Ks...\n..sss\n@.sss").key == :dropped(spot(0, 0))
  expect game_of("Kss.s\n@...s").key == :swallowed(spot(0, 0))
}

test "the key slips into the next cell when its own drains away" {
  var game = game_of("Kss.@")
  game.ooze(Flow { from: spot(0, 0), to: spot(3, 0) })
  expect game.key == :swallowed(spot(1, 0))
}

test "a puddle leaves a dropped key behind, and a big enough blob swallows it again" {
  var game = game_of("K..ss@")
  game.ooze(Flow { from: spot(0, 0), to: spot(2, 0) })
  game.ooze(Flow { from: spot(4, 0), to: spot(1, 0) })
  expect game.key == :dropped(spot(0, 0))
  game.ooze(Flow { from: spot(3, 0), to: spot(0, 0) })
  expect game.key == :swallowed(spot(0, 0))
}

test "the player snatches a dropped key from under a puddle, but not a swallowed one" {
  var game = game_of("@Ks")
  game.walk(:right)
  expect game.key == :held and game.player == spot(0, 0)

  game = game_of("@Kss")
  game.walk(:right)
  expect game.key == :swallowed(spot(1, 0))
}

test "the player snatches a key from between a grate's bars" {
  var game = game_of("@=Ks#.", carry_size: 2)
  game.ooze(Flow { from: spot(3, 0), to: spot(1, 0) })
  game.ooze(Flow { from: spot(2, 0), to: spot(5, 0) })
  expect game.key == :dropped(spot(1, 0))
  game.walk(:right)
  expect game.key == :held and game.player == spot(0, 0)
}

test "the key drifts all through a blob that can't move" {
  var game = game_of("@#Kss\n##sss"), visited = Set<Spot>()
  for _ in 0..600 {
    game.tick()
    :swallowed(at) = game.key else panic("the key fell out")
    visited.add(at)
  }

  expect visited == game.slime.cells
}

test "the slime goes back for a key that's left lying" {
  var game = game_of("@#.......\n##K....ss\n##.....ss", seed: each(0..5))
  for _ in 0..60 { game.tick() }
  expect game.key is :swallowed(_)
}

test "a piece that can't lift a dropped key leaves it, to merge with the rest" {
  cut_off = """
    ###############
    #......sssssss#
    #....K@sssssss#
    #....#sssss#ss#
    #....=ssssssss#
    #....=sssssss.#
    #....=ssssss..#
    #....#sssss...#
    #......sss....#
    #.............#
    ###############
    """
  var game = game_of(cut_off, seed: each(0..5))
  game.toggle_hood()
  for _ in 0..60 { game.tick() }
  expect game.slime.blobs().size == 1
}

test "the door opens only for the key" {
  var game = game_of("D@K")
  game.walk(:left)
  expect game.outcome == :undecided
  for direction in [Direction.right, :left] { game.walk(direction) }
  expect game.outcome == :escaped
}

test "the player drowns at the last tick, and then can't get out" {
  var game = game_of("D@K")
  game.walk(:right)
  for _ in 0..999 { game.tick() }
  expect game.outcome == :undecided and game.time_left() == 100ms
  game.tick()
  expect game.outcome == :drowned and game.water_level() == 1.0
  game.walk(:left)
  expect game.outcome == :drowned
}

test "the water can't catch a player who has escaped" {
  var game = game_of("D@K")
  for direction in [Direction.right, :left] { game.walk(direction) }
  for _ in 0..1001 { game.tick() }
  expect game.outcome == :escaped and game.time_left() == 100s
}

// Hoods the lantern, opens the level's gates, and waits.
fn time_to_merge(level: Level, take game: Game) -> Duration {
  if not game.is_hooded { game.toggle_hood() }
  game = Game { ..game, gates: Gates.new(level.picture) }
  start = game.time_left()
  while game.slime.blobs().size > 1 and game.outcome is :undecided { game.tick() }
  start - game.time_left()
}

test "wherever the player has scattered the pieces, they merge within seconds in the dark" {
  set_time_limit(120s)

  // 160 and 177 once left pieces hooked around posts, and 29 left them pressing on the player.
  seed = each(29, 160, 177)
  level = levels[each(0..levels.size)]
  var game = Game.new(level, seed), player = Fidget.new(seed)
  var waits = List<Duration>()
  for _ in 0..30 {
    for _ in 0..10 {
      player.act(edit game)
      game.tick()
    }

    if game.slime.blobs().size > 1 { waits.push(time_to_merge(level, game)) }
  }

  expect waits.size >= 3 and waits.all(wait => wait <= 6s)
  expect waits.sorted()[waits.size / 2] <= 2.5s
}

test "they merge within seconds wherever the key has dropped, whether it's left there or taken" {
  set_time_limit(120s)
  level = levels[each(0..levels.size)]
  var waits = List<Duration>()
  for seed in 0..12 * rounds_for(level) {
    var game = Game.new(level, seed), player = Fidget.new(seed)
    for tick in 0..300 {
      player.act(edit game)
      game.tick()
      if tick % 5 == 0 and game.key is :dropped(_) {
        waits.push(time_to_merge(level, game))
        waits.push(time_to_merge(level, Game { ..game, key: :held }))
      }
    }
  }

  expect waits.size >= 100
  expect waits.filter(wait => wait > 6s) == []
  expect waits.sorted()[waits.size / 2] <= 2.5s
}

// A real cellar whose slime lies in ragged pieces, with the key and a hooded player anywhere. It
// has shapes that a bot would rarely leave it in.
fn strewn_game(level: Level, piece_count: Int, seed: Int) -> Game {
  game = Game.new(level, seed)
  var rng = random.stream(seed, 3)
  var floor = game.cellar.tiles.spots().filter(spot => game.cellar.tile(spot) is :floor)
  rng.shuffle(edit floor)
  [player, key_spot, ..] = floor else panic("a cellar has room")
  var cells = Set.of(floor.last_items(piece_count))
  var pieces = cells.map(cell => List.filled(1, cell))
  while cells.size < game.slime.cells.size {
    edit piece = pieces[rng.below(piece_count)]
    next = piece[rng.below(piece.size)].step(Direction.all[rng.below(4)])
    if game.cellar.tile(next).admits_slime and next != player and not cells.has(next) {
      piece.push(next)
      cells.add(next)
    }
  }

  slime = Slime.new(cells.keys())
  Game { ..game, slime, key: settle(key_spot, slime, level.carry_size), player, is_hooded: true }
}

test "however the slime lies in the dark, it soon merges, and then fetches the key" {
  set_time_limit(120s)
  level = levels[each(0..levels.size)]
  for seed in 0..30 {
    var game = strewn_game(level, 2 + seed % 3, seed)
    expect time_to_merge(level, game) <= 10s
    while game.key is :dropped(_) and game.outcome is :undecided { game.tick() }
    expect level.flood_time - game.time_left() <= 20s
  }
}

test "in the deep cellars, no slime is under a dropped gate a tenth of a second later" {
  set_time_limit(120s)
  level = levels[each(5..8)]
  var cuts = 0
  for seed in 0..4 {
    var game = Game.new(level, seed), player = Fidget.new(seed)
    while game.outcome is :undecided {
      player.act(edit game)
      if game.slime.cells.any(cell => game.gates.bar(cell)) { cuts += 1 }
      game.tick()
      expect game.slime.cells.all(cell => not game.gates.bar(cell))
    }
  }

  expect cuts >= 10
}

// The game with every gate dropped, and the key in the player's hand.
fn shut_in(take game: Game) -> Game {
  var gates = copy game.gates
  for gate in game.gates.all { gates.drop_nearest(gate.spots[0]) }
  Game { ..game, gates, key: :held, is_hooded: false }
}

test "wherever the slime lies, a player who has dropped every gate can still get to the door" {
  set_time_limit(120s)
  level = levels[each(5..8)]
  for seed in 0..3 {
    var game = Game.new(level, seed), player = Fidget.new(seed)
    for tick in 0..500 {
      player.act(edit game)
      game.tick()
      if tick % 25 != 0 { continue }
      var run = shut_in(game), runner = Gatekeeper.new()
      while run.outcome is :undecided {
        runner.next_turn(run).play(edit run)
        run.tick()
      }

      expect run.outcome == :escaped and game.time_left() - run.time_left() <= 20s
    }
  }
}

// The spots that the slime could flow to from this one.
fn room_of(game: Game, start: Spot) -> Set<Spot> {
  graph.reachable([start], at => {
    Direction.all.map(way => at.step(way)).filter(next => {
      game.cellar.tile(next).admits_slime and not game.gates.bar(next) and next != game.player
    })
  })
}

// Each piece has all the slime that it could reach, and none that could lift the key leaves it.
fn has_gathered(game: Game) -> Bool {
  game.slime.blobs().all(blob => {
    room = room_of(game, blob[0])
    could_fetch = game.key is :dropped(at) and room.has(at) and blob.size >= game.carry_size
    game.slime.cells.count(cell => room.has(cell)) == blob.size and not could_fetch
  })
}

test "whichever gates are dropped, pieces take any open way to merge, and then fetch the key" {
  set_time_limit(120s)
  level = levels[each(5..8)]
  for seed in 0..30 {
    var game = strewn_game(level, 2 + seed % 3, seed), rng = random.new(seed)
    var gates = copy game.gates
    for gate in game.gates.all {
      if rng.chance(0.4) { gates.drop_nearest(gate.spots[0]) }
    }

    game = Game { ..game, gates }
    wait(edit game, 1s)
    while not has_gathered(game) and game.outcome is :undecided { wait(edit game, 1s) }
    expect level.flood_time - game.time_left() <= 20s
  }
}
