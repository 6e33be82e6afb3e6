// SPEC.md's rules for the number of cells and for the key, at every moment of play.
import ../game { Game }
import ../grid { Direction }
import ../helpers/bot { Fidget }
import ../helpers/playthrough { play, rounds_for }
import ../helpers/referee { expect_spec_is_kept }
import ../helpers/samples { game_of, jumble }
import ../levels { levels }

type Move = walk(Direction) | hood | wait

test "the slime's cells and the key follow the spec in any cellar, whatever the player does" (
  seed: Int,
  extra_size: u8,
  moves: List<Move>,
) {
  picture = jumble(seed)
  carry_size = 2 + extra_size % 8
  var game = game_of(picture, carry_size, seed)
  for move in moves.first_items(100) {
    match move {
      :walk(direction) => game.walk(direction)
      :hood => game.toggle_hood()
      :wait => for _ in 0..5 { game.tick() }
    }

    expect_spec_is_kept(game, picture, carry_size)
  }
}

test "the slime's cells and the key follow the spec in the eight cellars, until the water wins" {
  set_time_limit(120s)
  level = levels[each(0..levels.size)]
  var has_dropped = false
  for seed in 0..2 * rounds_for(level) {
    games = play(Game.new(level, seed), Fidget.new(seed)).map(tick => tick.after)
    for game in games {
      expect_spec_is_kept(game, level.picture, level.carry_size)
      if game.key is :dropped(_) { has_dropped = true }
    }

    expect games.last()?.outcome == :drowned
  }

  expect has_dropped
}
