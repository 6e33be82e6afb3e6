import graph
import ./helpers/bot { Fidget, Gatekeeper }
import ./helpers/samples { game_of, gated_jumble, jumble, spot, wait }
import ./levels { levels }

// Only this file may reach into a Game, so these set one up for the other files' tests.

// Has the slime lie on these spots, with the key at that one. A picture can't put them in a gate.
pub fn with_slime(take game: Game, cells: [Spot], key_spot: Spot) -> Game {
  slime = Slime.new(cells)
  Game { ..game, slime, key: settle(key_spot, slime, game.carry_size) }
}

pub fn with_key_at(game: Game, key_spot: Spot) -> Game {
  with_slime(game, game.slime.cells.keys(), key_spot)
}

pub fn with_key_in_hand(take game: Game) -> Game { Game { ..game, key: :held } }

test "the player walks on the floor, and is stopped by all else" {
  var game = game_of("K#.\n=@.\n.D.")
  game.walk(each(Direction.up, :left, :down))
  expect game.player == Spot { x: 1, y: 1 }
  game.walk(:right)
  expect game.player == Spot { x: 2, y: 1 }
  game.walk(:right)
  expect game.player == Spot { x: 2, y: 1 }
}

test "the slime is in the player's way" {
  var game = game_of("@sK")
  game.walk(:right)
  expect game.player == Spot { x: 0, y: 0 }
}

test "the light goes with the player, unless the lantern is hooded" {
  var game = game_of("@..K")
  game.walk(:right)
  expect game.light().glare(game.player) == 1.0
  game.toggle_hood()
  expect game.light().glare(game.player) == 0.0
}

test "a blob of exactly the carrying size keeps the key, and one cell fewer drops it" {
  var game = game_of("Kssss.\n.....@")
  game.ooze(Flow { from: spot(3, 0), to: spot(5, 0) })
  expect game.key == :swallowed(spot(0, 0))
  game.ooze(Flow { from: spot(2, 0), to: spot(4, 1) })
  expect game.key == :dropped(spot(0, 0))
}

test "only the key's own blob counts, and not cells that meet it at a corner" {
  expect game_of("Ks...\n..sss\n@.sss").key == :dropped(spot(0, 0))
  expect game_of("Kss.s\n@...s").key == :swallowed(spot(0, 0))
}

test "the key slips into the next cell when its own drains away" {
  var game = game_of("Kss.@")
  game.ooze(Flow { from: spot(0, 0), to: spot(3, 0) })
  expect game.key == :swallowed(spot(1, 0))
}

test "a puddle leaves a dropped key behind, and a big enough blob swallows it again" {
  var game = game_of("K..ss@")
  game.ooze(Flow { from: spot(0, 0), to: spot(2, 0) })
  game.ooze(Flow { from: spot(4, 0), to: spot(1, 0) })
  expect game.key == :dropped(spot(0, 0))
  game.ooze(Flow { from: spot(3, 0), to: spot(0, 0) })
  expect game.key == :swallowed(spot(0, 0))
}

test "the player snatches a dropped key from under a puddle, but not a swallowed one" {
  var game = game_of("@Ks")
  game.walk(:right)
  expect game.key == :held and game.player == spot(0, 0)

  game = game_of("@Kss")
  game.walk(:right)
  expect game.key == :swallowed(spot(1, 0))
}

test "the player snatches a key from between a grate's bars" {
  var game = game_of("@=Ks#.", carry_size: 2)
  game.ooze(Flow { from: spot(3, 0), to: spot(1, 0) })
  game.ooze(Flow { from: spot(2, 0), to: spot(5, 0) })
  expect game.key == :dropped(spot(1, 0))
  game.walk(:right)
  expect game.key == :held and game.player == spot(0, 0)
}

test "the key drifts all through a blob that can't move" {
  var game = game_of("@#Kss\n##sss"), visited = Set<Spot>()
  for _ in 0..600 {
    game.tick()
    :swallowed(at) = game.key else panic("the key fell out")
    visited.add(at)
  }

  expect visited == game.slime.cells
}

test "the slime goes back for a key that's left lying" {
  var game = game_of("@#.......\n##K....ss\n##.....ss", seed: each(0..5))
  for _ in 0..60 { game.tick() }
  expect game.key is :swallowed(_)
}

test "a piece that can't lift a dropped key leaves it, to merge with the rest" {
  cut_off = """
    ###############
    #......sssssss#
    #....K@sssssss#
    #....#sssss#ss#
    #....=ssssssss#
    #....=sssssss.#
    #....=ssssss..#
    #....#sssss...#
    #......sss....#
    #.............#
    ###############
    """
  var game = game_of(cut_off, seed: each(0..5))
  game.toggle_hood()
  for _ in 0..60 { game.tick() }
  expect game.slime.blobs().size == 1
}

test "the door opens only for the key" {
  var game = game_of("D@K")
  game.walk(:left)
  expect game.outcome == :undecided
  for direction in [Direction.right, :left] { game.walk(direction) }
  expect game.outcome == :escaped
}

test "the player drowns at the last tick, and then can't get out" {
  var game = game_of("D@K")
  game.walk(:right)
  for _ in 0..999 { game.tick() }
  expect game.outcome == :undecided and game.time_left() == 100ms
  game.tick()
  expect game.outcome == :drowned and game.water_level() == 1.0
  game.walk(:left)
  expect game.outcome == :drowned
}

test "the water can't catch a player who has escaped" {
  var game = game_of("D@K")
  for direction in [Direction.right, :left] { game.walk(direction) }
  for _ in 0..1001 { game.tick() }
  expect game.outcome == :escaped and game.time_left() == 100s
}

type Move = walk(Direction) | hood | wait

// The blob that covers a spot, worked out from the spec's words.
fn plain_blob(cells: [Spot], start: Spot) -> Set<Spot> {
  if not cells.has(start) { return Set() }
  graph.reachable([start], cell => {
    cells.filter(other => (other.x - cell.x).abs() + (other.y - cell.y).abs() == 1)
  })
}

fn expect_spec_is_kept(game: Game, picture: Str, carry_size: CarrySize) {
  cells = game.slime.cells.keys()
  expect cells.size == picture.count("s") + 1
  if game.key.spot() is some(at) {
    expect (game.key is :dropped(_)) == (plain_blob(cells, at).size < carry_size)
  }
}

test "the slime's cells and the key follow the spec in any cellar, whatever the player does" (
  seed: Int,
  extra_size: u8,
  moves: List<Move>,
) {
  picture = jumble(seed)
  carry_size = 2 + extra_size % 8
  var game = game_of(picture, carry_size, seed)
  for move in moves.first_items(100) {
    match move {
      :walk(direction) => game.walk(direction)
      :hood => game.toggle_hood()
      :wait => for _ in 0..5 { game.tick() }
    }

    expect_spec_is_kept(game, picture, carry_size)
  }
}

// A tough slime parts less often, so it takes this many times the play to see as much of that.
fn rounds_for(level: Level) -> Int {
  if level.hide is :tough { 3 } else { 1 }
}

test "they follow it in the real cellars too, until the water wins" {
  set_time_limit(120s)
  level = levels[each(0..levels.size)]
  var has_dropped = false
  for seed in 0..2 * rounds_for(level) {
    var game = Game.new(level, seed), player = Fidget.new(seed)
    while game.outcome is :undecided {
      player.act(edit game)
      game.tick()
      expect_spec_is_kept(game, level.picture, level.carry_size)
      if game.key is :dropped(_) { has_dropped = true }
    }

    expect game.outcome == :drowned
  }

  expect has_dropped
}

// How often the slime has split and merged, so that a test can tell that it saw both.
data Changes { splits: Int = 0, merges: Int = 0 }

// The places where NOTES.md lets the light part the slime.
fn may_part_at(game: Game, cells: [Spot], cell: Spot) -> Bool {
  if game.hide is :tough { return game.cellar.tile(cell) is :grate }
  is_pressed =
    (cell.ring()[..] + [cell]).any(spot => game.cellar.tile(spot) != :floor or game.gates.bar(spot))
  is_thread = cell.ring().count(spot => cells.has(spot)) <= 3
  is_pressed or (is_thread and cell.distance_to(game.player) < 2.0)
}

// Lets a tick pass, and looks at each cell's move within it. To see those, it plans them again from
// the same random numbers, by the light that the player should be giving.
fn watch_tick(edit game: Game, edit changes: Changes) {
  shut = game.cellar.tiles.spots().filter(spot => game.is_shut(spot))
  light = if game.is_hooded { Light.darkness() } else { Light.cast(game.cellar, game.player, shut) }
  dropped_key = if game.key is :dropped(at) { some(at) } else { none }
  around = Surroundings {
    cellar: game.cellar,
    gates: game.gates,
    light,
    player: game.player,
    hide: game.hide,
    dropped_key,
  }

  var rng = copy game.rng, cells = game.slime.cells.keys()
  for flow in instinct.plan(around, game.slime, edit rng) {
    left = plain_blob(cells, flow.from)
    cells = cells.map(cell => if cell == flow.from { flow.to } else { cell })
    joined = plain_blob(cells, flow.to)
    expect not game.gates.bar(flow.to) and left.any(cell => cell.distance_to(flow.to) == 1.0)
    if left.any(cell => cell != flow.from and not joined.has(cell)) {
      expect game.gates.bar(flow.from)
        or (light.glare(flow.from) >= 0.15 and may_part_at(game, left.keys(), flow.from))
      changes.splits += 1
    }

    if joined.any(cell => cell != flow.to and not left.has(cell)) {
      expect light.glare(flow.to) < 0.15
      changes.merges += 1
    }
  }

  game.tick()
  expect game.slime.cells == Set.of(cells)
}

test "under a moving lantern, the slime parts only at a gate or where it's lit and pressed, and joins only in the dark" {
  set_time_limit(120s)
  first_seed = each(2..4)
  level = levels[each(0..levels.size)]
  var changes = Changes {}
  for round in 0..rounds_for(level) {
    seed = first_seed + 2 * round
    var game = Game.new(level, seed), player = Fidget.new(seed)
    while game.outcome is :undecided {
      player.act(edit game)
      watch_tick(edit game, edit changes)
    }
  }

  expect changes.splits >= 10 and changes.merges >= 10
}

test "it parts and joins by those rules in any cellar" (seed: Int) {
  var game = game_of(jumble(seed), seed: seed), player = Fidget.new(seed), changes = Changes {}
  for _ in 0..40 {
    player.act(edit game)
    watch_tick(edit game, edit changes)
  }
}

// Hoods the lantern, opens the level's gates, and waits.
fn time_to_merge(level: Level, take game: Game) -> Duration {
  if not game.is_hooded { game.toggle_hood() }
  game = Game { ..game, gates: Gates.new(level.picture) }
  start = game.time_left()
  while game.slime.blobs().size > 1 and game.outcome is :undecided { game.tick() }
  start - game.time_left()
}

test "wherever the player has scattered the pieces, they merge within seconds in the dark" {
  set_time_limit(120s)

  // 160 and 177 once left pieces hooked around posts, and 29 left them pressing on the player.
  seed = each(29, 160, 177)
  level = levels[each(0..levels.size)]
  var game = Game.new(level, seed), player = Fidget.new(seed)
  var waits = List<Duration>()
  for _ in 0..30 {
    for _ in 0..10 {
      player.act(edit game)
      game.tick()
    }

    if game.slime.blobs().size > 1 { waits.push(time_to_merge(level, game)) }
  }

  expect waits.size >= 3 and waits.all(wait => wait <= 6s)
  expect waits.sorted()[waits.size / 2] <= 2.5s
}

test "they merge within seconds wherever the key has dropped, whether it's left there or taken" {
  set_time_limit(120s)
  level = levels[each(0..levels.size)]
  var waits = List<Duration>()
  for seed in 0..12 * rounds_for(level) {
    var game = Game.new(level, seed), player = Fidget.new(seed)
    for tick in 0..300 {
      player.act(edit game)
      game.tick()
      if tick % 5 == 0 and game.key is :dropped(_) {
        waits.push(time_to_merge(level, game))
        waits.push(time_to_merge(level, Game { ..game, key: :held }))
      }
    }
  }

  expect waits.size >= 100
  expect waits.filter(wait => wait > 6s) == []
  expect waits.sorted()[waits.size / 2] <= 2.5s
}

// A real cellar whose slime lies in ragged pieces, with the key and a hooded player anywhere. It
// has shapes that a bot would rarely leave it in.
fn strewn_game(level: Level, piece_count: Int, seed: Int) -> Game {
  game = Game.new(level, seed)
  var rng = random.stream(seed, 3)
  var floor = game.cellar.tiles.spots().filter(spot => game.cellar.tile(spot) is :floor)
  rng.shuffle(edit floor)
  [player, key_spot, ..] = floor else panic("a cellar has room")
  var cells = Set.of(floor.last_items(piece_count))
  var pieces = cells.map(cell => List.filled(1, cell))
  while cells.size < game.slime.cells.size {
    edit piece = pieces[rng.below(piece_count)]
    next = piece[rng.below(piece.size)].step(Direction.all[rng.below(4)])
    if game.cellar.tile(next).admits_slime and next != player and not cells.has(next) {
      piece.push(next)
      cells.add(next)
    }
  }

  slime = Slime.new(cells.keys())
  Game { ..game, slime, key: settle(key_spot, slime, level.carry_size), player, is_hooded: true }
}

test "however the slime lies in the dark, it soon merges, and then fetches the key" {
  set_time_limit(120s)
  level = levels[each(0..levels.size)]
  for seed in 0..30 {
    var game = strewn_game(level, 2 + seed % 3, seed)
    expect time_to_merge(level, game) <= 10s
    while game.key is :dropped(_) and game.outcome is :undecided { game.tick() }
    expect level.flood_time - game.time_left() <= 20s
  }
}

// The gates as the ticket words them, which keeps the spots that have shut.
type PlainGate {
  spots: List<Spot>,
  is_dropped: Bool = false,
  wound: Int? = none,
  shut: Set<Spot> = Set(),
}

fn plain_reach(gates: [PlainGate], player: Spot) -> Int? {
  for square in 0..=49 {
    for index, gate in gates {
      if gate.spots.any(at => (at.x - player.x).pow(2) + (at.y - player.y).pow(2) == square) {
        return index
      }
    }
  }

  none
}

fn is_in_use(game: Game, at: Spot) -> Bool {
  game.player == at or game.slime.has(at) or game.key == :dropped(at)
}

test "the gates follow a plain model in any cellar, and no cell is lost or gets into a shut spot" (
  seed: Int,
) {
  picture = gated_jumble(seed)
  var game = game_of(picture, seed: seed), rng = random.stream(seed, 4), changes = Changes {}
  if rng.chance(0.5) { game = Game { ..game, hide: :tough } }
  var gates = game.gates.all.map(gate => PlainGate { spots: gate.spots })
  for _ in 0..200 {
    if game.outcome is :escaped { break }
    reach = plain_reach(gates, game.player)
    match rng.below(16) {
      0 => game.toggle_hood()
      1 => {
        game.drop_gate()
        if reach is some(index) { gates[index].is_dropped = true }
      }
      2 | 3 => {
        game.wind_gate()
        if reach is some(index) and gates[index].is_dropped {
          gates[index].wound = gates[index].wound else 0
        }
      }
      4..=7 => game.walk(Direction.all[rng.below(4)])
      else => {
        watch_tick(edit game, edit changes)
        for edit gate in gates { gate.wound = gate.wound.map(ticks => ticks + 1) }
      }
    }

    expect_spec_is_kept(game, picture, 3)
    for edit gate in gates {
      expect gate.shut.all(at => not is_in_use(game, at))
      if gate.wound == 20 { gate = PlainGate { spots: gate.spots } }
      if gate.is_dropped {
        gate.shut.extend(gate.spots.filter(at => not is_in_use(game, at)))
      }

      expect gate.spots.all(at => game.is_shut(at) == gate.shut.has(at))
    }
  }
}

test "in the deep cellars, no slime is under a dropped gate a tenth of a second later" {
  set_time_limit(120s)
  level = levels[each(5..8)]
  var cuts = 0
  for seed in 0..4 {
    var game = Game.new(level, seed), player = Fidget.new(seed)
    while game.outcome is :undecided {
      player.act(edit game)
      if game.slime.cells.any(cell => game.gates.bar(cell)) { cuts += 1 }
      game.tick()
      expect game.slime.cells.all(cell => not game.gates.bar(cell))
    }
  }

  expect cuts >= 10
}

// The game with every gate dropped, and the key in the player's hand.
fn shut_in(take game: Game) -> Game {
  var gates = copy game.gates
  for gate in game.gates.all { gates.drop_nearest(gate.spots[0]) }
  Game { ..game, gates, key: :held, is_hooded: false }
}

test "wherever the slime lies, a player who has dropped every gate can still get to the door" {
  set_time_limit(120s)
  level = levels[each(5..8)]
  for seed in 0..3 {
    var game = Game.new(level, seed), player = Fidget.new(seed)
    for tick in 0..500 {
      player.act(edit game)
      game.tick()
      if tick % 25 != 0 { continue }
      var run = shut_in(game), runner = Gatekeeper.new()
      while run.outcome is :undecided {
        runner.next_turn(run).play(edit run)
        run.tick()
      }

      expect run.outcome == :escaped and game.time_left() - run.time_left() <= 20s
    }
  }
}

// The spots that the slime could flow to from this one.
fn room_of(game: Game, start: Spot) -> Set<Spot> {
  graph.reachable([start], at => {
    Direction.all.map(way => at.step(way)).filter(next => {
      game.cellar.tile(next).admits_slime and not game.gates.bar(next) and next != game.player
    })
  })
}

// Each piece has all the slime that it could reach, and none that could lift the key leaves it.
fn has_gathered(game: Game) -> Bool {
  game.slime.blobs().all(blob => {
    room = room_of(game, blob[0])
    could_fetch = game.key is :dropped(at) and room.has(at) and blob.size >= game.carry_size
    game.slime.cells.count(cell => room.has(cell)) == blob.size and not could_fetch
  })
}

test "whichever gates are dropped, pieces take any open way to merge, and then fetch the key" {
  set_time_limit(120s)
  level = levels[each(5..8)]
  for seed in 0..30 {
    var game = strewn_game(level, 2 + seed % 3, seed), rng = random.new(seed)
    var gates = copy game.gates
    for gate in game.gates.all {
      if rng.chance(0.4) { gates.drop_nearest(gate.spots[0]) }
    }

    game = Game { ..game, gates }
    wait(edit game, 1s)
    while not has_gathered(game) and game.outcome is :undecided { wait(edit game, 1s) }
    expect level.flood_time - game.time_left() <= 20s
  }
}
