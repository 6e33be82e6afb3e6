import ./grid { Direction }
import ./helpers/bot { Fidget }
import ./helpers/onlooker { Patch }
import ./helpers/playthrough { play }
import ./helpers/samples { game_of }
import ./levels { levels }

// A small cellar that floods in ten seconds. The ripples in these tests' drawings go by that clock.
fn flooding(picture: Str) -> Game { game_of(picture, flood_time: 10s) }

// A cellar in which the player has run this way to that spot, and then waited.
fn after_running(number: Int, direction: Direction, goal: Spot, time_left: Duration) -> Game {
  var game = Game.new(levels[number - 1], 1)
  while game.time_left() > time_left {
    if game.player != goal { game.walk(direction) }
    game.tick()
  }

  expect game.player == goal
  game
}

// Moments from a restless player's game in each cellar.
fn moments() -> List<Game> {
  var games = List<Game>()
  for seed, level in levels {
    for tick in play(Game.new(level, seed), Fidget.new(seed), max_ticks: 300) {
      if tick.index % 10 == 0 { games.push(tick.after) }
    }
  }

  games
}

fn frame_of(game: Game, palette: ColorSupport = :true_color) -> Frame {
  var frame = Frame.new((game.cellar.tiles.width * columns_per_spot, game.cellar.tiles.height))
  draw(edit frame, 0, 0, game, palette)
  frame
}

fn drawing(game: Game) -> Text { frame_of(game).text() }

fn shown(game: Game, palette: ColorSupport) -> List<List<Patch>> {
  onlooker.as_shown(frame_of(game, palette), palette)
}

// The color that's drawn behind a spot.
fn paper_at(game: Game, x: Int, y: Int) -> Rgb {
  papers =
    frame_of(game).runs()[y].flat_map(run => run.text.char_list().map(_ => run.style.background))
  :rgb(red, green, blue) = papers[x * columns_per_spot] else panic("the board has its own colors")
  Rgb { red, green, blue }
}

// What a player has to tell one cell of slime from another by.
fn features(patch: Patch, palette: ColorSupport) -> List<Text> {
  if palette is :plain | :no_color { return [patch.glyph] }
  is_stippled = patch.glyph == "▒▒" or patch.glyph == "░░"
  [
    "{patch.style.background}",
    "{if is_stippled { patch.style.color } else { patch.style.background }}",
  ]
}

// What could tell a player that a spot is lit: its shade, and a dot that shows against that.
// Ripples and the mark on a gate don't count.
fn light_signs(patch: Patch, palette: ColorSupport) -> (tui.Color, Bool) {
  is_legible = not has_color(palette) or patch.style.color != patch.style.background
  (patch.style.background, patch.glyph.contains("·") and is_legible)
}

fn signs_in_256(game: Game, spot: Spot) -> (tui.Color, Bool) {
  light_signs(shown(game, :ansi256)[spot.y][spot.x], :ansi256)
}

// Whether it's floor or an open gate, with nothing on it.
fn is_bare(game: Game, spot: Spot) -> Bool {
  is_covered = game.slime.has(spot) or game.player == spot or game.key.spot() == spot
  game.cellar.tile(spot) is :floor and not is_covered and not game.is_shut(spot)
}

// What's at a spot, if it's a part of a gate that's showing.
fn gate_part_at(game: Game, spot: Spot) -> Str? {
  if game.slime.has(spot) or game.player == spot or game.key.spot() == spot { return none }
  for index, gate in game.gates.all {
    if gate.posts().has(spot) and game.gates.in_reach(game.player) == index { return "mark" }
    if not gate.spots.has(spot) { continue }
    return match gate.state {
      :open => "open"
      :dropped => "shut"
      :winding(_) => "winding"
    }
  }

  none
}

// The slime and the key.

test "the key's blob differs from the others without color, and each blob has a face" {
  expect drawing(flooding("D@#Kss=.sss")).trim() == "[]@*┴┬o╖••▒▒╫╫  ░░••░░"
}

test "a blob winces in the light" { expect drawing(flooding("@.Kss")).trim() == "@*  o╖><▒▒" }

test "a dropped key shows through a puddle" {
  expect drawing(flooding("@#Ks")).trim() == "@*┴┬o╖••"
}

test "a dropped key flashes white for three ticks in six, and the door gold once the key is taken" {
  (flash_white, flash_gold) = (rgb(0xffffff), rgb(0xffd83c))
  var lying = flooding("D#@K"), taken = copy lying, swallowed = flooding("D#@Kss")
  taken.walk(:right)
  expect lying.key is :dropped(_) and taken.key is :held and swallowed.key is :swallowed(_)
  var flashes = ""
  for _ in 0..20 {
    is_white = paper_at(lying, 3, 0) == flash_white
    flashes.add(if is_white { "*" } else { "." })
    expect (paper_at(taken, 0, 0) == flash_gold) == is_white
    expect paper_at(lying, 0, 0) != flash_gold and paper_at(swallowed, 0, 0) != flash_gold
    lying.tick()
    taken.tick()
    swallowed.tick()
  }

  expect flashes == "..***...***...***..."
}

test "in 16 colors, a partly lit piece has none of the colors of the key's partly lit blob" {
  row = shown(flooding("sssssssK@ssssssss"), :ansi16)[0].map(patch => patch.style.background)
  expect row[9..].all(color => not row[..8].has(color))
}

test "in 16 colors the key's blob is bright green, and the other pieces are cyan" {
  row = shown(flooding("sssK@sss"), :ansi16)[0].map(patch => patch.style.background)
  expect row[..3].all(color => color == :numbered(10)) and row[5..].all(color => color == :cyan)
}

test "with no color, the other pieces have faces of their own" {
  expect frame_of(flooding("sss@Kss#sss"), :no_color).text().trim() == "░░»«░░@*o╖><▒▒┴┬░░°°░░"
}

test "on any terminal, no other piece ever looks like the key's blob" {
  set_time_limit(120s)
  palette = each(ColorSupport.all)
  var of_carrier = Set<Text>(), of_others = Set<Text>(), kinds = Set<(Bool, Bool, Bool)>()
  for game in moments() {
    :swallowed(key) = game.key else continue
    (patches, carrier, light) = (shown(game, palette), game.slime.blob_at(key), game.light())
    for cell in game.slime.cells {
      edit seen = if carrier.has(cell) { of_carrier } else { of_others }
      seen.extend(features(patches[cell.y][cell.x], palette))
      kinds.add((carrier.has(cell), light.glare(cell) >= 0.15, game.cellar.tile(cell) is :grate))
    }
  }

  expect of_carrier.intersection(of_others).keys() == []

  // Both kinds of piece were seen lit and unlit, on a grate and off one.
  expect kinds.size == 8
}

// The water.

test "the floor starts dry, and is all under water at the end" {
  var game = flooding("#######\n#.....#\n#.@.#K#\n#.....#\n#.....#\n#######")
  floor = game.cellar.tiles.spots().filter(spot => game.cellar.tile(spot) is :floor)
  expect floor.all(spot => water_depth(game, spot) <= 0.0)
  while game.outcome is :undecided { game.tick() }
  expect floor.all(spot => water_depth(game, spot) > 0.0)
}

test "the water is drawn in blue, from the bottom up" {
  var game = flooding("@#K\n.##\n.##\n.##\n.##\n.##\n.##")
  game.toggle_hood()
  for _ in 0..50 { game.tick() }
  bottom = paper_at(game, 0, 6)
  expect paper_at(game, 0, 1) == flagstone and bottom.blue / 4 > bottom.red
}

test "in 256 colors, flooded floor is blue in the dark, and keeps its ripples under the dots" {
  var game = flooding("#########\n#########\n@......#K"), has_rippled = false
  for _ in 0..50 { game.tick() }
  while game.outcome is :undecided {
    var hooded = copy game
    hooded.toggle_hood()
    (lit, dark) = (shown(game, :ansi256)[2], shown(hooded, :ansi256)[2])
    for x in 1..=5 {
      expect dark[x].style.background is :numbered(17 | 18 | 24)  // These are all blue.
      expect lit[x].glyph == if dark[x].glyph.contains("~") { "·~" } else { "· " }
      if lit[x].glyph == "·~" { has_rippled = true }
    }

    game.tick()
  }

  expect has_rippled
}

// The light.

test "the lantern's light is drawn fading along the floor, and not at all once it's hooded" {
  var game = flooding("@.......#K\n##########\n##########")
  reds = List.filled_by(7, i => paper_at(game, i + 1, 0).red)
  for i in 1..7 { expect reds[i] < reds[i - 1] }
  game.toggle_hood()
  for x in 1..8 { expect paper_at(game, x, 0) == flagstone }
}

test "in 256 colors, the rim of the light shows on flooded floor, until the lantern is hooded" {
  var game = after_running(1, :down, Spot { x: 2, y: 12 }, 70s)
  (rim, dark) = (Spot { x: 7, y: 12 }, Spot { x: 11, y: 12 })
  expect [rim, dark].all(spot => is_bare(game, spot) and water_depth(game, spot) > 0.0)
  lit = signs_in_256(game, rim)
  expect lit != signs_in_256(game, dark)
  game.toggle_hood()
  expect lit != signs_in_256(game, rim)
}

test "in 256 colors, no lit floor looks like floor that's out of the light, as the water rises" {
  game = after_running(1, :down, Spot { x: 2, y: 12 }, each(50s, 30s, 10s))
  (patches, light) = (shown(game, :ansi256), game.light())
  var of_lit = Set<(tui.Color, Bool)>(), of_far = Set<(tui.Color, Bool)>()
  for spot in game.cellar.tiles.spots().filter(spot => is_bare(game, spot)) {
    signs = light_signs(patches[spot.y][spot.x], :ansi256)
    if light.is_lit(spot) { of_lit.add(signs) }
    if spot.distance_to(game.player) >= 7.0 { of_far.add(signs) }
  }

  expect of_lit.size > 0 and of_far.size > 0 and not of_lit.has_any(of_far)
}

test "on any terminal, lit floor never looks like floor with no light, however high the water is" {
  set_time_limit(120s)
  number = each(1..=8)
  var was_lit = Map<(ColorSupport, tui.Color, Bool), Bool>(), kinds = Set<(Bool, Bool)>()
  for tick in play(Game.new(levels[number - 1], number), Fidget.new(number)) {
    game = tick.after
    if game.ticks_left % 25 != 0 { continue }

    // The faint edge of the light may look like either.
    light = game.light()
    spots = game.cellar.tiles.spots()
      .filter(spot => { is_bare(game, spot) and not (0.0 < light.glare(spot) < 0.15) })

    for palette in ColorSupport.all {
      patches = shown(game, palette)
      for spot in spots {
        (shade, has_dot) = light_signs(patches[spot.y][spot.x], palette)
        is_lit = light.glare(spot) > 0.0
        expect was_lit.get_or_insert((palette, shade, has_dot), is_lit) == is_lit
        kinds.add((is_lit, water_depth(game, spot) > 0.0))
      }
    }
  }

  // The floor was seen lit and unlit, wet and dry.
  expect kinds.size == 4
}

test "without true color, a dot marks the lit bare floor and nothing else" {
  set_time_limit(120s)
  palette = each(ColorSupport.plain, :no_color, :ansi16, :ansi256)
  var kinds = Set<(Bool, Bool)>()
  for game in moments() {
    (patches, light) = (shown(game, palette), game.light())
    for spot in game.cellar.tiles.spots() {
      is_lit = light.glare(spot) >= 0.15
      expect patches[spot.y][spot.x].glyph.contains("·") == (is_bare(game, spot) and is_lit)
      if is_bare(game, spot) { kinds.add((is_lit, water_depth(game, spot) > 0.0)) }
    }
  }

  // The floor was seen lit and unlit, wet and dry.
  expect kinds.size == 4
}

// The gates.

test "a gate is marked, and can be dropped, from 7 spots away and not from 8" {
  var game = flooding("K#......#\n##......|\n@.......|\n........|\n........#")
  game.drop_gate()
  expect drawing(game).count("::") == 3 and not drawing(game).contains("◆◆")
  game.walk(:right)
  expect drawing(game).count("::") == 3 and drawing(game).count("◆◆") == 2
  for _ in 0..20 {
    game.drop_gate()
    expect drawing(game).count("██") == 3 and not drawing(game).contains("::")
    game.tick()
  }
}

test "on any terminal a gate shows as open, shut or being wound, and only the nearest is marked" {
  palette = each(ColorSupport.all)
  var game = flooding("@#---#---#K")
  row = shown(game, palette)[0].map(patch => patch.glyph).join("")
  expect row.starts_with("@*◆◆::::::◆◆::::::┴┬")
  game.drop_gate()
  expect shown(game, palette)[0].map(patch => patch.glyph).join("").contains("◆◆██████◆◆::::::┴┬")
  game.wind_gate()
  expect shown(game, palette)[0].map(patch => patch.glyph).join("").contains("◆◆^^^^^^◆◆::::::┴┬")
}

test "with no color, an open gate has the light's mark where it's lit, and a shut one doesn't" {
  var game = flooding("#---#K\n..@..#")
  expect frame_of(game, :no_color).text().starts_with("◆◆·:·:·:◆◆")
  game.drop_gate()
  expect frame_of(game, :no_color).text().starts_with("◆◆██████◆◆")
}

test "in 256 colors, a flooded gate at the rim of the light shows it, and is still open and marked" {
  var game = after_running(6, :right, Spot { x: 12, y: 8 }, each(45s, 30s, 15s))
  middle = Spot { x: 17, y: 8 }
  expect is_bare(game, middle) and [game.player, middle].all(spot => water_depth(game, spot) > 0.0)
  column = shown(game, :ansi256).map(row => row[middle.x].glyph)
  expect column[middle.y].ends_with(":") and column[5] == "◆◆" and column[11] == "◆◆"
  lit = signs_in_256(game, middle)
  game.toggle_hood()
  expect lit != signs_in_256(game, middle)
}

test "on any terminal, open, shut, winding and marked gates look like nothing else" {
  set_time_limit(120s)
  palette = each(ColorSupport.all)
  var meanings = Map<Text, Text>()
  for game in moments() {
    patches = shown(game, palette)
    for spot in game.cellar.tiles.spots() {
      (patch, part) = (patches[spot.y][spot.x], gate_part_at(game, spot))
      meaning = part else "other"
      expect meanings.get_or_insert(patch.glyph, meaning) == meaning
      if part is not none and has_color(palette) {
        expect patch.style.color != patch.style.background
      }
    }
  }

  expect Set.of(meanings.values()).size == 5
}
