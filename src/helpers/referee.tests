// Holds a game against the words of SPEC.md and NOTES.md. It finds blobs its own slow way, and
// writes out its own numbers, since a slip in anything that it shared with the game would go
// unseen.
import graph
import ../game { Game, hide_of, rng_of }
import ../grid { Spot }
import ../instinct
import ../instinct/surroundings { Surroundings }
import ../key { CarrySize }
import ../light { Light }

// The blob that covers a spot, worked out from the spec's words.
fn plain_blob(cells: [Spot], start: Spot) -> Set<Spot> {
  if not cells.has(start) { return Set() }
  graph.reachable([start], cell => {
    cells.filter(other => (other.x - cell.x).abs() + (other.y - cell.y).abs() == 1)
  })
}

pub fn expect_spec_is_kept(game: Game, picture: Str, carry_size: CarrySize) {
  cells = game.slime.cells.keys()
  expect cells.size == picture.count("s") + 1
  if game.key.spot() is some(at) {
    expect (game.key is :dropped(_)) == (plain_blob(cells, at).size < carry_size)
  }
}

// How often the slime has split and merged, so that a test can tell that it saw both.
pub data Changes { splits: Int = 0, merges: Int = 0 }

// The places where NOTES.md lets the light part the slime.
fn may_part_at(game: Game, cells: [Spot], cell: Spot) -> Bool {
  if hide_of(game) is :tough { return game.cellar.tile(cell) is :grate }
  is_pressed =
    (cell.ring()[..] + [cell]).any(spot => game.cellar.tile(spot) != :floor or game.gates.bar(spot))
  is_thread = cell.ring().count(spot => cells.has(spot)) <= 3
  is_pressed or (is_thread and cell.distance_to(game.player) < 2.0)
}

// Looks at each cell's move in the tick that made `after` of this game. To see those, it plans them
// again from the same random numbers, by the light that the player should be giving.
pub fn watch_tick(game: Game, after: Game, edit changes: Changes) {
  shut = game.cellar.tiles.spots().filter(spot => game.is_shut(spot))
  light = if game.is_hooded { Light.darkness() } else { Light.cast(game.cellar, game.player, shut) }
  dropped_key = if game.key is :dropped(at) { some(at) } else { none }
  around = Surroundings {
    cellar: game.cellar,
    gates: game.gates,
    light,
    player: game.player,
    hide: hide_of(game),
    dropped_key,
  }

  var rng = rng_of(game), cells = game.slime.cells.keys()
  for flow in instinct.plan(around, game.slime, edit rng) {
    left = plain_blob(cells, flow.from)
    cells = cells.map(cell => if cell == flow.from { flow.to } else { cell })
    joined = plain_blob(cells, flow.to)
    expect not game.gates.bar(flow.to) and left.any(cell => cell.distance_to(flow.to) == 1.0)
    if left.any(cell => cell != flow.from and not joined.has(cell)) {
      expect game.gates.bar(flow.from)
        or (light.glare(flow.from) >= 0.15 and may_part_at(game, left.keys(), flow.from))
      changes.splits += 1
    }

    if joined.any(cell => cell != flow.to and not left.has(cell)) {
      expect light.glare(flow.to) < 0.15
      changes.merges += 1
    }
  }

  expect after.slime.cells == Set.of(cells)
}
