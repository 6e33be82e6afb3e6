// How dropped gates squeeze the slime out from under them.
import ../grid { Spot, touches }
import ../slime { Flow, Slime }
import ./flows { viscosity }
import ./shape { is_neck, rim_of }
import ./surroundings { Surroundings, can_enter }

// Squeezes out every cell that's under a dropped gate and has somewhere to go.
pub fn clear_gates(around: Surroundings, edit slime: Slime) -> List<Flow> {
  claim (old slime).can_make(result)
  claim every flow in result { around.gates.bar(flow.from) and around.has_room_at(flow.to) }
  claim every spot: Spot { slime.has(spot) == (old slime).has_after(result, spot) }
  claim every cell in slime.cells {
    if around.gates.bar(cell) { around.is_hemmed_in(slime, slime.blob_at(cell)) }
  }

  var flows = List<Flow>()
  while squeeze(around, slime) is some(flow) {
    invariant every spot: Spot { slime.has(spot) == (old slime).has_after(flows, spot) }

    slime.flow(flow)
    flows.push(flow)
  }

  flows
}

// Chooses the next cell to leave a dropped gate, and where it wells up.
fn squeeze(around: Surroundings, slime: Slime) -> Flow? {
  claim if result is some(flow) {
    slime.has(flow.from)
      and around.gates.bar(flow.from)
      and slime.blob_at(flow.from).any(cell => touches(cell, flow.to))
      and around.lets_in(slime, slime.blob_at(flow.from), flow.to)
  } else {
    every cell in slime.cells {
      if around.gates.bar(cell) { around.is_hemmed_in(slime, slime.blob_at(cell)) }
    }
  }

  // Necks go last, or they could cut another cell off from all the room that it had.
  caught = slime.cells.keys().filter(cell => around.gates.bar(cell))
  for from in caught.sorted_by(cell => is_neck(slime.cells, cell)) {
    if outlet_for(around, slime, from) is some(to) { return Flow { from, to } }
  }

  none
}

// The nearest and snuggest of the spots where a squeezed cell may well up, if there's any.
fn outlet_for(around: Surroundings, slime: Slime, from: Spot) -> Spot? {
  proved require slime.has(from)

  claim if result is some(to) {
    slime.blob_at(from).any(cell => touches(cell, to))
      and around.lets_in(slime, slime.blob_at(from), to)
  } else {
    around.is_hemmed_in(slime, slime.blob_at(from))
  }

  blob = slime.blob_at(from)
  body = Set.of(blob)
  openings = rim_of(blob).filter(spot => can_enter(around, slime, body, from, spot))
  openings.min_by(spot => {
    company = spot.ring().count(other => body.has(other) and not around.gates.bar(other))
    viscosity * from.distance_to(spot) - F64(company)
  })
}
