import ./levels { Level }

fn game_of(picture: Str) -> Game {
  Game.new(Level { name: "Test", carry_size: 3, flood_time: 10s, picture }, 1)
}

fn drawing(game: Game) -> Text {
  var frame = Frame.new((game.cellar.tiles.width * columns_per_spot, game.cellar.tiles.height))
  draw(edit frame, 0, 0, game)
  frame.text()
}

test "the key's blob differs from the others without color, and each blob has a face" {
  expect drawing(game_of("D@#Kss=.sss")).trim() == "[]@*┴┬o╖••▒▒╫╫  ░░••░░"
}

test "a blob winces in the light" { expect drawing(game_of("@.Kss")).trim() == "@*  o╖><▒▒" }

test "a dropped key shows through a puddle" { expect drawing(game_of("@#Ks")).trim() == "@*┴┬o╖••" }

test "the floor starts dry, and is all under water at the end" {
  var game = game_of("#######\n#.....#\n#.@.#K#\n#.....#\n#.....#\n#######")
  floor = game.cellar.tiles.spots().filter(spot => game.cellar.tile(spot) is :floor)
  expect floor.all(spot => water_depth(game, spot) <= 0.0)
  while game.outcome is :undecided { game.tick() }
  expect floor.all(spot => water_depth(game, spot) > 0.0)
}
