// Why a blob stays whole when a cell that isn't a neck moves to its rim.
import ../grid { Spot, touches }
import ../slime { Flow, Slime }

// Whether the cells that touch `gap` stay together without it. That is, any group of the other
// cells that touches none of the rest has all of them or none.
pub spec fn has_detour(cells: [Spot], gap: Spot) -> Bool {
  every group: List<Spot> {
    if is_apart(cells, gap, group) {
      every a in cells {
        every b in cells {
          if touches(gap, a) and touches(gap, b) and group.has(a) { group.has(b) }
        }
      }
    }
  }
}

spec fn is_apart(cells: [Spot], gap: Spot, group: [Spot]) -> Bool {
  every member in group {
    every other in cells {
      if other != gap and touches(member, other) { group.has(other) }
    }
  }
}

// If one blob of the other cells has all that touch `gap`, then that blob is a detour.
pub proof fn detour_through(cells: [Spot], gap: Spot, rest: Slime, blob: [Spot]) {
  require every spot: Spot { rest.has(spot) == (spot != gap and cells.has(spot)) }
  require rest.is_blob(blob)

  claim if every cell in cells {
    if touches(gap, cell) { blob.has(cell) }
  } {
    has_detour(cells, gap)
  }

  prove every group: List<Spot> {
    if is_apart(cells, gap, group) { blob.all(spot => group.has(spot) == group.has(blob[0])) }
  } by {
    rest.all_or_none(blob, group)
  }
}

// Whether the flow's cell stays with the rest of its blob, if there's any.
pub spec fn clings(cells: [Spot], flow: Flow) -> Bool {
  cells.all(cell => cell == flow.from)
    or cells.any(cell => cell != flow.from and touches(cell, flow.to))
}

// `was` is the blob that the cell left, and `now` is the one that it's in afterward. If `now` has a
// neighbor of the gap, it has them all, and so all of `was`. If it had none, the rest of `now`
// would have been apart from `was` all along, but the cell clings to `was`.
pub proof fn stays_whole(
  earlier: Slime,
  later: Slime,
  flow: Flow,
  was: List<Spot>,
  now: List<Spot>,
) {
  require later.follows(earlier, flow) and not earlier.has(flow.to)
  require earlier.is_blob(was) and was.has(flow.from)
  require later.is_blob(now) and now.has(flow.to)
  require has_detour(was, flow.from) and clings(was, flow)

  claim every cell in was { cell == flow.from or now.has(cell) }

  prove is_apart(was, flow.from, now)

  if was.any(cell => touches(flow.from, cell) and now.has(cell)) {
    prove every cell in was {
      if touches(flow.from, cell) { now.has(cell) }
    }

    prove earlier.is_closed(now + [flow.from])
    earlier.all_or_none(was, now + [flow.from])
  } else {
    spec rest = now.filter(cell => cell != flow.to)

    // This case can't happen: `rest` would have part of `was`, and so all of it, even the gap.
    prove earlier.is_closed(rest)
    earlier.all_or_none(was, rest)
  }
}
