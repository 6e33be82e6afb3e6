// What gates do to the player, the key and the slime.
import ../cellar { find_marks }
import ../game { Game, with_gates, with_key_at, with_key_in_hand, with_slime }
import ../grid { Direction }
import ../helpers/bot { Fidget, Gatekeeper }
import ../helpers/playthrough { play, play_to_end }
import ../helpers/samples { beside_a_gate, game_of, shut_spots, spot, wait }
import ../levels { levels }

// The first gate is dropped with slime in these of its spots, and a tick passes.
fn Game.drop_gate_on(edit self, positions: [Int]) {
  key_spot = @key.spot() else panic("nobody has taken the key")
  self =
    with_slime(self, @slime.cells.keys() + positions.map(at => @gates.all[0].spots[at]), key_spot)
  @drop_gate()
  @tick()
}

// The game with every gate dropped, and the key in the player's hand.
fn shut_in(take game: Game) -> Game {
  var gates = copy game.gates
  for gate in game.gates.all { gates.drop_nearest(gate.spots[0]) }
  if game.is_hooded { game.toggle_hood() }
  with_key_in_hand(with_gates(game, gates))
}

test "a shut gate stops the player and the light, until two seconds after it's first wound" {
  var game = game_of(beside_a_gate)
  game.drop_gate()
  game.wind_gate()
  wait(edit game, 1s)
  game.drop_gate()
  game.wind_gate()
  wait(edit game, 900ms)
  game.walk(:right)
  expect shut_spots(game) == [true, true, true] and game.player == spot(1, 2)
  expect game.light().glare(spot(3, 2)) == 0.0
  game.tick()
  expect shut_spots(game) == [false, false, false] and game.light().is_lit(spot(3, 2))
  game.walk(:right)
  expect game.player == spot(2, 2)
}

test "a gate is wound up wherever the player goes, and with the lantern hooded" {
  var game = game_of("#---#@...........#K")
  game.toggle_hood()
  game.drop_gate()
  game.wind_gate()
  for _ in 0..20 {
    expect game.is_shut(spot(2, 0))
    game.walk(:right)
    game.tick()
  }

  expect game.gates.in_reach(game.player) is none and not game.is_shut(spot(2, 0))
}

test "the player's spot in a gate waits, and shuts when the player steps off" {
  var game = game_of(beside_a_gate)
  game.walk(:right)
  game.drop_gate()
  expect shut_spots(game) == [true, false, true]
  wait(edit game, 1s)
  game.walk(each(Direction.up, :down))
  expect shut_spots(game) == [true, false, true] and game.player == spot(2, 2)
  game.walk(each(Direction.left, :right))
  expect shut_spots(game) == [true, true, true]
}

test "a dropped key's spot in a gate waits, and lets no slime in, until the key is snatched" {
  var game = game_of("..#.....\n..|.ss..\n.@|.sK..\n..|.ss..\n..#.....", seed: each(0..5))
  game = with_key_at(game, spot(2, 2))
  game.toggle_hood()
  game.drop_gate()
  for _ in 0..100 {
    game.tick()
    expect shut_spots(game) == [true, false, true] and game.key == :dropped(spot(2, 2))
    expect game.slime.cells.all(cell => cell.x > 2)
  }

  game.walk(:right)
  expect game.key == :held and game.player == spot(2, 2)
  expect shut_spots(game) == [true, false, true]
  game.walk(:left)
  expect shut_spots(game) == [true, true, true]
}

test "pieces on either side of a shut gate stay apart, and merge once it's wound up" {
  divided = """
    @......#.......
    ...sss.|.sss...
    ...sKs.|.sss...
    ...sss.|.sss...
    .......#.......
    """
  var game = game_of(divided, seed: each(0..10))
  game.toggle_hood()
  game.walk(:right)
  game.drop_gate()
  wait(edit game, 20s)
  expect game.slime.blobs().map(blob => blob.size) == [9, 9]
  game.wind_gate()
  wait(edit game, 10s)
  expect game.slime.blobs().size == 1
}

test "pieces go the long way round a shut gate, through one that's open" {
  two_ways = """
    ......@#.......
    ...sss.|.sss...
    ...sKs.|.sss...
    ...sss.|.sss...
    .......#.......
    .......#.......
    .......#.......
    .......|.......
    .......|.......
    .......|.......
    .......#.......
    """
  var game = game_of(two_ways, seed: each(0..10))
  game.toggle_hood()
  game.drop_gate()
  wait(edit game, 6s)
  expect game.slime.blobs().size == 1 and shut_spots(game) == [true, true, true]
}

test "a piece that's shut away from the other goes back for the key, and swallows it" {
  penned = """
    @.....#...............
    .sss..|.ssss..........
    .sss..|.ssss.........K
    ......|.ssss..........
    ......#...............
    """
  var game = game_of(penned, carry_size: 9, seed: each(0..10))
  game = with_slime(game, find_marks(penned, 's'), spot(21, 2))
  game.toggle_hood()
  game.drop_gate()
  wait(edit game, 5s)
  :swallowed(at) = game.key else panic("the key is still lying there")
  expect game.slime.blob_at(at).size == 12
}

test "a gate cuts a blob apart in a tenth of a second, lit or not, and the key drops" {
  straddling = """
    .........#.......
    ......ss.#.......
    .....ssss|.......
    .....ssss|ssK....
    .....ssss|.......
    ...@.....#.......
    .........#.......
    """
  var game = game_of(straddling, carry_size: 9, seed: each(0..10))
  if each(true, false) { game.toggle_hood() }
  game.drop_gate_on([0, 1, 2])
  expect shut_spots(game) == [true, true, true] and game.slime.cells.size == 20
  expect game.key == :dropped(spot(12, 3))
}

test "a swallowed key slips out of a gate with the slime" {
  var game = game_of("@..#...\n.Ks|...\n.ss|...\n.ss|...\n...#...", seed: each(0..10))
  game = with_slime(game, game.slime.cells.keys() + [spot(3, 2)], spot(3, 2))
  game.drop_gate_on([])
  expect shut_spots(game) == [true, true, true] and game.key is :swallowed(_)
}

test "a gate squeezes a puddle off a dropped key, and leaves the key" {
  var game = game_of("K.#..\n..|..\n@.|..\n..|..\n..#..")
  game = with_slime(game, [spot(2, 1), spot(2, 2)], spot(2, 1))
  game.drop_gate_on([])
  expect game.key == :dropped(spot(2, 1)) and shut_spots(game) == [false, true, true]
  expect game.slime.cells.all(cell => cell.x != 2)
}

test "a cell with nowhere to go waits in the gate, until there's room" {
  var game = game_of("####\n##|#\n.@|#\n##|#\n##K#")
  game = with_slime(game, [spot(2, 2)], spot(2, 4))
  game.drop_gate()
  wait(edit game, 1s)
  expect shut_spots(game) == [true, false, true]
  game.walk(:left)
  game.tick()
  expect shut_spots(game) == [true, true, true] and game.slime.cells.keys() == [spot(1, 2)]
}

test "a cell isn't squeezed into another blob at a lit spot" {
  var game = game_of("#####\n#K#|#\n@s.|#\n###|#\n#####")
  is_hooded = each(true, false)
  if is_hooded { game.toggle_hood() }
  game = with_slime(game, [spot(1, 1), spot(1, 2), spot(3, 2)], spot(1, 1))
  game.drop_gate_on([])
  expect game.is_shut(spot(3, 2)) == is_hooded
}

test "a cell whose only way out is through another in the gate isn't left behind" {
  var game = game_of("@.####\n...#|#\n.Kss|#\n...#|#\n..####", seed: each(0..5))
  game.toggle_hood()
  game.drop_gate_on([1, 0, 2])
  expect shut_spots(game) == [true, true, true]
}

test "in the deep cellars, no slime is under a dropped gate a tenth of a second later" {
  set_time_limit(120s)
  level = levels[each(5..8)]
  var cuts = 0
  for seed in 0..4 {
    for tick in play(Game.new(level, seed), Fidget.new(seed)) {
      if tick.before.slime.cells.any(cell => tick.before.gates.bar(cell)) { cuts += 1 }
      expect tick.after.slime.cells.all(cell => not tick.after.gates.bar(cell))
    }
  }

  expect cuts >= 10
}

test "wherever the slime lies, a player who has dropped every gate can still get to the door" {
  set_time_limit(120s)
  level = levels[each(5..8)]
  for seed in 0..3 {
    for tick in play(Game.new(level, seed), Fidget.new(seed), max_ticks: 500) {
      if tick.index % 25 != 0 { continue }
      run = play_to_end(shut_in(tick.after), Gatekeeper.new())
      expect run.outcome == :escaped and tick.after.time_left() - run.time_left() <= 20s
    }
  }
}
