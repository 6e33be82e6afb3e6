// Where the slime may part and join, one cell's move at a time.
import ../game { Game }
import ../helpers/bot { Fidget, rounds_for }
import ../helpers/referee { Changes, watch_tick }
import ../helpers/samples { game_of, jumble }
import ../levels { levels }

test "under a moving lantern, the slime parts only at a gate or where it's lit and pressed, and joins only in the dark" {
  set_time_limit(120s)
  first_seed = each(2..4)
  level = levels[each(0..levels.size)]
  var changes = Changes {}
  for round in 0..rounds_for(level) {
    seed = first_seed + 2 * round
    var game = Game.new(level, seed), player = Fidget.new(seed)
    while game.outcome is :undecided {
      player.next_turn(game).play(edit game)
      watch_tick(edit game, edit changes)
    }
  }

  expect changes.splits >= 10 and changes.merges >= 10
}

test "in any cellar, the slime parts only where it's lit and pressed, and joins only in the dark" (
  seed: Int,
) {
  var game = game_of(jumble(seed), seed: seed), player = Fidget.new(seed), changes = Changes {}
  for _ in 0..40 {
    player.next_turn(game).play(edit game)
    watch_tick(edit game, edit changes)
  }
}
