fn game_of(picture: Str) -> Game { Game.new(Level { name: "Test", picture }, 1) }

test "the player walks on the floor, and is stopped by all else" {
  var game = game_of(".#.\n=@.\n.D.")
  game.walk(each(Direction.up, :left, :down))
  expect game.player == Spot { x: 1, y: 1 }
  game.walk(:right)
  expect game.player == Spot { x: 2, y: 1 }
  game.walk(:right)
  expect game.player == Spot { x: 2, y: 1 }
}

test "the slime is in the player's way" {
  var game = game_of("@s.")
  game.walk(:right)
  expect game.player == Spot { x: 0, y: 0 }
}

test "the light goes with the player, unless the lantern is hooded" {
  var game = game_of("@..")
  game.walk(:right)
  expect game.light().glare(game.player) == 1.0
  game.toggle_hood()
  expect game.light().glare(game.player) == 0.0
}
