// What a blob's shape allows: where it can grow, and which of its cells can leave.
import ../grid { Spot, touches }
import ../proofs/detour { detour_through, has_detour }
import ../slime { Slime }
import ./hide { scorching_glare }
import ./surroundings { Surroundings }

// A cell with more slime than this in the ring around it is too thick to melt.
const most_around_thread = 3

pub fn rim_of(cells: [Spot]) -> List<Spot> {
  claim every spot in result { cells.any(cell => touches(cell, spot)) }
  claim every cell in cells {
    every spot: Spot {
      if touches(cell, spot) { result.has(spot) }
    }
  }

  var rim = Set<Spot>()
  for done, cell in cells {
    invariant every earlier in cells[..done] {
      every spot: Spot {
        if touches(earlier, spot) { rim.has(spot) }
      }
    }

    rim.extend([cell.step(:up), cell.step(:down), cell.step(:left), cell.step(:right)])
  }

  rim.into_list()
}

pub fn can_leave(around: Surroundings, body: Set<Spot>, cell: Spot) -> Bool {
  claim if result and not around.is_lit(cell) { has_detour(body.keys(), cell) }

  not is_neck(body, cell)
    or is_pinched(around, cell)
    or is_melting(around, body, cell)
    or is_in_loop(body, cell)
}

// Whether the cells that touch this one need it to reach each other, within the ring around it.
pub fn is_neck(body: Set<Spot>, cell: Spot) -> Bool {
  claim result or has_detour(body.keys(), cell)

  filled = cell.ring().map(spot => body.has(spot))
  var groups = 0
  for edge in 0..8 by 2 {
    // Count each group at its last cell, going clockwise.
    if filled[edge] and not (filled[edge + 1] and filled[(edge + 2) % 8]) { groups += 1 }
  }

  groups > 1
}

// Whether the cells that touch this one could reach each other the long way round. Without this, a
// blob that has closed around a post can't let go of it in the dark, and never merges.
fn is_in_loop(body: Set<Spot>, cell: Spot) -> Bool {
  claim if result { has_detour(body.keys(), cell) }

  rest = Slime.new(body.keys().filter(other => other != cell))
  ends = rest.neighbors(cell)
  reached = rest.blob_at(ends.first() else return false)
  proof detour_through(body.keys(), cell, rest, reached)
  ends.all(end => reached.has(end))
}

pub fn is_pinched(around: Surroundings, cell: Spot) -> Bool {
  glare = around.light.glare(cell)
  if around.cellar.tile(cell) is :grate { return glare >= around.hide.grate_glare }
  around.hide.wall_glare is some(least)
    and glare >= least
    and cell.ring().any(spot => around.cellar.tile(spot) != :floor or around.gates.bar(spot))
}

// Without this, a blob that has snagged on a corner can be left as a stiff thread, which neither
// flees nor lets the player past.
fn is_melting(around: Surroundings, body: Set<Spot>, cell: Spot) -> Bool {
  around.hide.thread is :melts
    and around.light.glare(cell) >= scorching_glare
    and cell.ring().count(spot => body.has(spot)) <= most_around_thread
}
