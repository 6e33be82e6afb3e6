import ./bot { Fidget }
import ./levels { Level, levels }
import ./onlooker { Patch }

fn game_of(picture: Str) -> Game {
  Game.new(Level { name: "Test", carry_size: 3, flood_time: 10s, picture }, 1)
}

fn frame_of(game: Game, palette: ColorSupport = :true_color) -> Frame {
  var frame = Frame.new((game.cellar.tiles.width * columns_per_spot, game.cellar.tiles.height))
  draw(edit frame, 0, 0, game, palette)
  frame
}

fn drawing(game: Game) -> Text { frame_of(game).text() }

fn shown(game: Game, palette: ColorSupport) -> List<List<Patch>> {
  onlooker.as_shown(frame_of(game, palette), palette)
}

// The color that's drawn behind a spot.
fn paper_at(game: Game, x: Int, y: Int) -> Rgb {
  papers =
    frame_of(game).runs()[y].flat_map(run => run.text.char_list().map(_ => run.style.background))
  :rgb(red, green, blue) = papers[x * columns_per_spot] else panic("the board has its own colors")
  Rgb { red, green, blue }
}

test "the key's blob differs from the others without color, and each blob has a face" {
  expect drawing(game_of("D@#Kss=.sss")).trim() == "[]@*┴┬o╖••▒▒╫╫  ░░••░░"
}

test "a blob winces in the light" { expect drawing(game_of("@.Kss")).trim() == "@*  o╖><▒▒" }

test "a dropped key shows through a puddle" { expect drawing(game_of("@#Ks")).trim() == "@*┴┬o╖••" }

test "the floor starts dry, and is all under water at the end" {
  var game = game_of("#######\n#.....#\n#.@.#K#\n#.....#\n#.....#\n#######")
  floor = game.cellar.tiles.spots().filter(spot => game.cellar.tile(spot) is :floor)
  expect floor.all(spot => water_depth(game, spot) <= 0.0)
  while game.outcome is :undecided { game.tick() }
  expect floor.all(spot => water_depth(game, spot) > 0.0)
}

test "the water is drawn in blue, from the bottom up" {
  var game = game_of("@#K\n.##\n.##\n.##\n.##\n.##\n.##")
  game.toggle_hood()
  for _ in 0..50 { game.tick() }
  bottom = paper_at(game, 0, 6)
  expect paper_at(game, 0, 1) == flagstone and bottom.blue / 4 > bottom.red
}

test "the lantern's light is drawn fading along the floor, and not at all once it's hooded" {
  var game = game_of("@.......#K\n##########\n##########")
  reds = List.filled_by(7, i => paper_at(game, i + 1, 0).red)
  for i in 1..7 { expect reds[i] < reds[i - 1] }
  game.toggle_hood()
  for x in 1..8 { expect paper_at(game, x, 0) == flagstone }
}

test "in 16 colors, a partly lit piece has none of the colors of the key's partly lit blob" {
  row = shown(game_of("sssssssK@ssssssss"), :ansi16)[0].map(patch => patch.style.background)
  expect row[9..].all(color => not row[..8].has(color))
}

test "in 16 colors the key's blob is bright green, and the other pieces are cyan" {
  row = shown(game_of("sssK@sss"), :ansi16)[0].map(patch => patch.style.background)
  expect row[..3].all(color => color == :numbered(10)) and row[5..].all(color => color == :cyan)
}

test "with no color, the other pieces have faces of their own" {
  expect frame_of(game_of("sss@Kss#sss"), :no_color).text().trim() == "░░»«░░@*o╖><▒▒┴┬░░°°░░"
}

test "a gate is marked, and can be dropped, from 7 spots away and not from 8" {
  var game = game_of("K#......#\n##......|\n@.......|\n........|\n........#")
  game.drop_gate()
  expect drawing(game).count("::") == 3 and not drawing(game).contains("◆◆")
  game.walk(:right)
  expect drawing(game).count("::") == 3 and drawing(game).count("◆◆") == 2
  for _ in 0..20 {
    game.drop_gate()
    expect drawing(game).count("██") == 3 and not drawing(game).contains("::")
    game.tick()
  }
}

test "on any terminal a gate shows as open, shut or being wound, and only the nearest is marked" {
  palette = each(ColorSupport.all)
  var game = game_of("@#---#---#K")
  row = shown(game, palette)[0].map(patch => patch.glyph).join("")
  expect row.starts_with("@*◆◆::::::◆◆::::::┴┬")
  game.drop_gate()
  expect shown(game, palette)[0].map(patch => patch.glyph).join("").contains("◆◆██████◆◆::::::┴┬")
  game.wind_gate()
  expect shown(game, palette)[0].map(patch => patch.glyph).join("").contains("◆◆^^^^^^◆◆::::::┴┬")
}

test "with no color, an open gate has the light's mark where it's lit, and a shut one doesn't" {
  var game = game_of("#---#K\n..@..#")
  expect frame_of(game, :no_color).text().starts_with("◆◆·:·:·:◆◆")
  game.drop_gate()
  expect frame_of(game, :no_color).text().starts_with("◆◆██████◆◆")
}

// Moments from a restless player's game in each cellar.
fn moments() -> List<Game> {
  var games = List<Game>()
  for seed, level in levels {
    var game = Game.new(level, seed), player = Fidget.new(seed)
    for tick in 0..300 {
      player.act(edit game)
      game.tick()
      if tick % 10 == 0 { games.push(game) }
    }
  }

  games
}

// What a player has to tell one cell of slime from another by.
fn features(patch: Patch, palette: ColorSupport) -> List<Text> {
  if palette is :plain | :no_color { return [patch.glyph] }
  is_stippled = patch.glyph == "▒▒" or patch.glyph == "░░"
  [
    "{patch.style.background}",
    "{if is_stippled { patch.style.color } else { patch.style.background }}",
  ]
}

test "on any terminal, no other piece ever looks like the key's blob" {
  set_time_limit(120s)
  palette = each(ColorSupport.all)
  var of_carrier = Set<Text>(), of_others = Set<Text>(), kinds = Set<(Bool, Bool, Bool)>()
  for game in moments() {
    :swallowed(key) = game.key else continue
    (patches, carrier, light) = (shown(game, palette), game.slime.blob_at(key), game.light())
    for cell in game.slime.cells {
      edit seen = if carrier.has(cell) { of_carrier } else { of_others }
      seen.extend(features(patches[cell.y][cell.x], palette))
      kinds.add((carrier.has(cell), light.glare(cell) >= 0.15, game.cellar.tile(cell) is :grate))
    }
  }

  expect of_carrier.intersection(of_others).keys() == []

  // Both kinds of piece were seen lit and unlit, on a grate and off one.
  expect kinds.size == 8
}

test "where shades can't show the light, a dot marks the lit bare floor and nothing else" {
  set_time_limit(120s)
  palette = each(ColorSupport.plain, :no_color, :ansi16)
  var kinds = Set<(Bool, Bool)>()
  for game in moments() {
    (patches, light) = (shown(game, palette), game.light())
    for spot in game.cellar.tiles.spots() {
      is_covered = game.slime.has(spot) or game.player == spot or game.key.spot() == spot
      is_bare = game.cellar.tile(spot) is :floor and not is_covered and not game.is_shut(spot)
      is_lit = light.glare(spot) >= 0.15
      expect patches[spot.y][spot.x].glyph.contains("·") == (is_bare and is_lit)
      if is_bare { kinds.add((is_lit, water_depth(game, spot) > 0.0)) }
    }
  }

  // The floor was seen lit and unlit, wet and dry.
  expect kinds.size == 4
}

// What's at a spot, if it's a part of a gate that's showing.
fn gate_part_at(game: Game, spot: Spot) -> Str? {
  if game.slime.has(spot) or game.player == spot or game.key.spot() == spot { return none }
  for index, gate in game.gates.all {
    if gate.posts().has(spot) and game.gates.in_reach(game.player) == index { return "mark" }
    if not gate.spots.has(spot) { continue }
    return match gate.state {
      :open => "open"
      :dropped => "shut"
      :winding(_) => "winding"
    }
  }

  none
}

test "on any terminal, open, shut, winding and marked gates look like nothing else" {
  set_time_limit(120s)
  palette = each(ColorSupport.all)
  var meanings = Map<Text, Text>()
  for game in moments() {
    patches = shown(game, palette)
    for spot in game.cellar.tiles.spots() {
      (patch, part) = (patches[spot.y][spot.x], gate_part_at(game, spot))
      meaning = part else "other"
      expect meanings.get_or_insert(patch.glyph, meaning) == meaning
      if part is not none and has_color(palette) {
        expect patch.style.color != patch.style.background
      }
    }
  }

  expect Set.of(meanings.values()).size == 5
}
