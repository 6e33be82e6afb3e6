// The gates against a plain model, in random cellars.
import random
import ../game { Game, with_hide }
import ../grid { Direction, Spot }
import ../helpers/referee { Changes, expect_spec_is_kept, watch_tick }
import ../helpers/samples { game_of, gated_jumble }

// A gate as README.md and NOTES.md word it. It remembers which spots have shut, where the game
// works that out anew each time. It has its own reach and winding time, so that a slip in
// gate.stet's would show.
type PlainGate {
  spots: List<Spot>,
  is_dropped: Bool = false,
  wound: Int? = none,
  shut: Set<Spot> = Set(),
}

fn plain_reach(gates: [PlainGate], player: Spot) -> Int? {
  for square in 0..=49 {
    for index, gate in gates {
      if gate.spots.any(at => (at.x - player.x).pow(2) + (at.y - player.y).pow(2) == square) {
        return index
      }
    }
  }

  none
}

fn is_in_use(game: Game, at: Spot) -> Bool {
  game.player == at or game.slime.has(at) or game.key == :dropped(at)
}

test "the gates follow a plain model in any cellar, and no cell is lost or gets into a shut spot" (
  seed: Int,
) {
  picture = gated_jumble(seed)
  var game = game_of(picture, seed: seed), rng = random.stream(seed, 4), changes = Changes {}
  if rng.chance(0.5) { game = with_hide(game, :tough) }
  var gates = game.gates.all.map(gate => PlainGate { spots: gate.spots })
  for _ in 0..200 {
    if game.outcome is :escaped { break }
    reach = plain_reach(gates, game.player)
    match rng.below(16) {
      0 => game.toggle_hood()
      1 => {
        game.drop_gate()
        if reach is some(index) { gates[index].is_dropped = true }
      }
      2 | 3 => {
        game.wind_gate()
        if reach is some(index) and gates[index].is_dropped {
          gates[index].wound = gates[index].wound else 0
        }
      }
      4..=7 => game.walk(Direction.all[rng.below(4)])
      else => {
        before = copy game
        game.tick()
        watch_tick(before, game, edit changes)
        for edit gate in gates { gate.wound = gate.wound.map(ticks => ticks + 1) }
      }
    }

    expect_spec_is_kept(game, picture, 3)
    for edit gate in gates {
      expect gate.shut.all(at => not is_in_use(game, at))
      if gate.wound == 20 { gate = PlainGate { spots: gate.spots } }
      if gate.is_dropped {
        gate.shut.extend(gate.spots.filter(at => not is_in_use(game, at)))
      }

      expect gate.spots.all(at => game.is_shut(at) == gate.shut.has(at))
    }
  }
}
