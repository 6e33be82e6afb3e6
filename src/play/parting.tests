// Where the slime may part and join, one cell's move at a time.
import ../game { Game }
import ../helpers/bot { Fidget }
import ../helpers/playthrough { play, rounds_for }
import ../helpers/referee { Changes, watch_tick }
import ../helpers/samples { game_of, jumble }
import ../levels { levels }

test "under a moving lantern, the slime parts only at a gate or where it's lit and pressed, and joins only in the dark" {
  set_time_limit(120s)
  first_seed = each(2..4)
  level = levels[each(0..levels.size)]
  var changes = Changes {}
  for round in 0..rounds_for(level) {
    seed = first_seed + 2 * round
    for tick in play(Game.new(level, seed), Fidget.new(seed)) {
      watch_tick(tick.before, tick.after, edit changes)
    }
  }

  expect changes.splits >= 10 and changes.merges >= 10
}

test "in any cellar, the slime parts only where it's lit and pressed, and joins only in the dark" (
  seed: Int,
) {
  var changes = Changes {}
  for tick in play(game_of(jumble(seed), seed: seed), Fidget.new(seed), max_ticks: 40) {
    watch_tick(tick.before, tick.after, edit changes)
  }
}
