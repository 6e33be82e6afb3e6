import ./cellar { Cellar, find_marks }
import ./gate { Gates }
import ./instinct/hide { Hide }
import ./light { Light }

// A slime in a cellar, with a player who stands still.
type Scene { cellar: Cellar, light: Light, player: Spot, hide: Hide, slime: Slime, rng: Rng }

fn Scene.new(picture: Str, seed: Int, is_lit: Bool = true, hide: Hide = :soft) -> Scene {
  cellar = Cellar.new(picture)
  player = find_marks(picture, '@')[0]
  light = if is_lit { Light.cast(cellar, player) } else { Light.darkness() }
  Scene {
    cellar,
    light,
    player,
    hide,
    slime: Slime.new(find_marks(picture, 's')),
    rng: random.new(seed),
  }
}

// Returns the most blobs that there were at any moment.
fn Scene.run(edit self, ticks: Int) -> Int {
  var most = @slime.blobs().size
  for _ in 0..ticks {
    around = Surroundings {
      cellar: @cellar,
      gates: Gates.new(""),
      light: @light,
      player: @player,
      hide: @hide,
    }

    for flow in plan(around, @slime, edit @rng) {
      @slime.flow(flow)
      most = max(most, @slime.blobs().size)
    }
  }

  most
}

const open_floor = """
  ................
  ................
  ................
  ................
  ...sss..........
  .@.sss..........
  ...sss..........
  ................
  ................
  ................
  ................
  """

const against_a_grate = """
  ########......
  ..ssss=.......
  ...sss=.......
  ..@sss=.......
  ...sss=.......
  ..ssss=.......
  ########......
  """

const in_a_corner = """
  sssss....
  sss......
  ss@......
  s........
  s........
  .........
  """

const two_pieces = """
  @.....#......
  .ss...#...ss.
  .ss...#...ss.
  ......#......
  .............
  """

test "the slime flees the light, and stays whole on an open floor" {
  var scene = Scene.new(open_floor, each(0..10))
  expect scene.run(30) == 1
  expect scene.slime.cells.all(cell => scene.light.glare(cell) < 0.3)
}

test "the light drives the slime through a grate, which usually shaves it" {
  var shaved = 0
  for seed in 0..20 {
    var scene = Scene.new(against_a_grate, seed)
    if scene.run(40) > 1 { shaved += 1 }
    expect scene.slime.cells.any(cell => cell.x > 6)
  }

  expect shaved > 10
}

test "the slime oozes apart when it's pressed into a corner" {
  var scene = Scene.new(in_a_corner, each(0..10))
  expect scene.run(20) > 1
}

test "a tough slime stays whole in a corner" {
  var scene = Scene.new(in_a_corner, each(0..10), hide: :tough)
  expect scene.run(50) == 1
}

test "a tough slime still parts on a grate that it's passing through" {
  halfway = """
    ..............
    ......#.......
    ....ss=sss....
    ...@ss=sss....
    ....ss=sss....
    ......#.......
    ..............
    """
  var scene = Scene.new(halfway, each(0..10), hide: :tough)
  scene.slime = Slime.new(find_marks(halfway, 's') + find_marks(halfway, '='))
  expect scene.slime.blobs().size == 1 and scene.run(40) > 1
}

test "a tough thread that walls the player in is drawn aside, and doesn't part" {
  walled_in = """
    ..........sss
    ..........sss
    .........ssss
    .........s@..
    .........s...
    .........s...
    .........s...
    .........s...
    .........ssss
    ..........sss
    ..........sss
    """
  var scene = Scene.new(walled_in, each(0..10), hide: :tough)
  expect scene.run(20) == 1
  expect scene.player.ring().all(spot => not scene.slime.has(spot))
}

test "the slime never splits in the dark" {
  var scene =
    Scene.new(each(against_a_grate, in_a_corner), each(0..5), is_lit: false, hide: each(Hide.all))
  expect scene.run(200) == 1
}

test "pieces find their way around a wall, and merge" {
  var scene = Scene.new(two_pieces, each(0..10), is_lit: false)
  _ = scene.run(50)
  expect scene.slime.blobs().size == 1
}

test "pieces that have closed around posts let go of them, and merge" {
  hooked = """
    ........
    ...sss..
    ...s#s..
    ...sss..
    ....=...
    ...@=...
    ....=...
    ...s=...
    ..sss...
    ..ssss..
    ...s#s..
    ...sss..
    ........
    """
  var scene = Scene.new(hooked, each(0..10), is_lit: false)
  expect scene.run(30) == 2
  expect scene.slime.blobs().size == 1
}

test "pieces go around a player who stands in the gap between them" {
  blocked = """
    ..........
    ....##....
    .ss.##.ss.
    .sss@sss..
    ##########
    """
  var scene = Scene.new(blocked, each(0..10), is_lit: false)
  _ = scene.run(40)
  expect scene.slime.blobs().size == 1
}

test "two large pieces that have settled a step apart still merge" {
  settled = """
    ##################
    #................#
    #...sssssssss....#
    #..ss#=====#ss...#
    #..ss=......ss...#
    #.sss=.......s...#
    #.sss=..........@#
    #....#...........#
    #.sss.......s....#
    #.sss.......ss...#
    #.sss#......ss...#
    #..ss=......s#===#
    #...s=......s....#
    #...s=......s....#
    #...s#=====#s....#
    #...sssssssss....#
    #................#
    ##################
    """
  var scene = Scene.new(settled, each(0..10), is_lit: false)
  _ = scene.run(30)
  expect scene.slime.blobs().size == 1
}

test "a slime that's walled in stays as it is" {
  var scene = Scene.new("@.#ss#s", 1)
  _ = scene.run(20)
  expect scene.slime.cells == Set.of(find_marks("@.#ss#s", 's'))
}

test "a thread that's stretched past the lantern doesn't stay there" {
  thread = """
    ...............
    ...............
    sss.........sss
    sssssssssssssss
    sss....@....sss
    ...............
    """
  var scene = Scene.new(thread, each(0..5))
  _ = scene.run(5)
  expect scene.player.ring().all(spot => not scene.slime.has(spot))
}

test "pieces that are a step apart join in the dark, but not in the light" {
  is_lit = each(true, false)
  var scene = Scene.new("ss.ss@", each(0..5), is_lit)
  _ = scene.run(50)
  expect scene.slime.blobs().size == if is_lit { 2 } else { 1 }
}
