// How the slime wants to move. A blob moves as an amoeba does: the cell that's least at ease drains
// away, and wells up at the most pleasant spot on the blob's rim.
//
// This module only proposes flows, which game.stet makes. They're proved legal whatever the weights
// here are.
part proofs/instinct

import random { Rng }
import ./grid { Spot, touches }
import ./instinct/hide { scorching_glare }
import ./instinct/scent { Scent }
import ./instinct/surroundings { Surroundings, can_enter }
import ./light { Light }
import ./slime { Flow, Slime }

// These weigh what makes a cell uneasy, against the comfort of 1 that each neighbor gives it.
const fear_of_light = 16.0
const sting_of_pinch = 9.0
const longing = 2.2
const viscosity = 0.5
const restlessness = 1.2

// A cell with more slime than this in the ring around it is too thick to melt.
const most_around_thread = 3

// A blob takes fright if any of its cells gets more glare than this.
const frightening_glare = 0.2

// `speed` is roughly how many spots the blob travels in a tick.
table Mood   | speed: F64 {
  frightened | 0.45
  recoiling  | 0.45
  lonely     | 0.25
  content    | 0.08
}

// Returns one tick's flows, in the order that they have to be made.
pub fn plan(around: Surroundings, take slime: Slime, edit rng: Rng) -> List<Flow> {
  claim (old slime).can_make(result)
  claim every flow in result { around.has_room_at(flow.to) }

  // The gates cut first, so that a blob can't pull itself through one that has been dropped.
  var flows = clear_gates(around, edit slime)
  for blob in slime.blobs() {
    // An earlier blob may have merged with this one, and moved its cells.
    var anchor = blob.first_where(cell => slime.has(cell)) else continue
    body = slime.blob_at(anchor)
    (mood, scent) = urge_of(around, body, slime)
    effort = mood.speed * F64(body.size).sqrt()
    for _ in 0..(effort + rng.float()).to_int_clamped(0, body.size) {
      invariant every spot: Spot { slime.has(spot) == (old slime).has_after(flows, spot) }

      flow = move_blob(around, edit slime, anchor, mood, scent, edit rng) else continue
      flows.push(flow)
      anchor = flow.to
    }
  }

  flows
}

// Squeezes out every cell that's under a dropped gate and has somewhere to go.
fn clear_gates(around: Surroundings, edit slime: Slime) -> List<Flow> {
  claim (old slime).can_make(result)
  claim every flow in result { around.gates.bar(flow.from) and around.has_room_at(flow.to) }
  claim every spot: Spot { slime.has(spot) == (old slime).has_after(result, spot) }
  claim every cell in slime.cells {
    if around.gates.bar(cell) { around.is_hemmed_in(slime, slime.blob_at(cell)) }
  }

  var flows = List<Flow>()
  while squeeze(around, slime) is some(flow) {
    invariant every spot: Spot { slime.has(spot) == (old slime).has_after(flows, spot) }

    slime.flow(flow)
    flows.push(flow)
  }

  flows
}

// Chooses the next cell to leave a dropped gate, and where it wells up.
fn squeeze(around: Surroundings, slime: Slime) -> Flow? {
  claim if result is some(flow) {
    slime.has(flow.from)
      and around.gates.bar(flow.from)
      and slime.blob_at(flow.from).any(cell => touches(cell, flow.to))
      and around.lets_in(slime, slime.blob_at(flow.from), flow.to)
  } else {
    every cell in slime.cells {
      if around.gates.bar(cell) { around.is_hemmed_in(slime, slime.blob_at(cell)) }
    }
  }

  // Necks go last, or they could cut another cell off from all the room that it had.
  caught = slime.cells.keys().filter(cell => around.gates.bar(cell))
  for from in caught.sorted_by(cell => is_neck(slime.cells, cell)) {
    if outlet_for(around, slime, from) is some(to) { return Flow { from, to } }
  }

  none
}

// The nearest and snuggest of the spots where a squeezed cell may well up, if there's any.
fn outlet_for(around: Surroundings, slime: Slime, from: Spot) -> Spot? {
  proved require slime.has(from)

  claim if result is some(to) {
    slime.blob_at(from).any(cell => touches(cell, to))
      and around.lets_in(slime, slime.blob_at(from), to)
  } else {
    around.is_hemmed_in(slime, slime.blob_at(from))
  }

  blob = slime.blob_at(from)
  body = Set.of(blob)
  openings = rim_of(blob).filter(spot => can_enter(around, slime, body, from, spot))
  openings.min_by(spot => {
    company = spot.ring().count(other => body.has(other) and not around.gates.bar(other))
    viscosity * from.distance_to(spot) - F64(company)
  })
}

// Moves one cell of the blob that covers `anchor`, unless the blob would rather stay as it is.
fn move_blob(
  around: Surroundings,
  edit slime: Slime,
  anchor: Spot,
  mood: Mood,
  scent: Scent,
  edit rng: Rng,
) -> Flow? {
  claim if result is some(flow) {
    (old slime).blob_at(anchor).has(flow.from)
      and not (old slime).has(flow.to)
      and around.has_room_at(flow.to)
      and slime.follows(old slime, flow)
  } else {
    identical(slime, old slime)
  }

  // A cell wells up beside its own blob, and so never leaps a gap or a wall.
  claim if result is some(flow) {
    (old slime).blob_at(anchor).any(cell => touches(cell, flow.to))
  }

  // Two blobs don't join at a lit spot.
  claim if result is some(flow) and around.is_lit(flow.to) {
    every cell in slime.blob_at(flow.to) {
      cell == flow.to or (old slime).blob_at(anchor).has(cell)
    }
  } by {
    if result is some(flow) {
      slime.all_or_none(slime.blob_at(flow.to), (old slime).blob_at(anchor) + [flow.to])
    }
  }

  // The slime only splits in the light.
  claim if result is some(flow) and not around.is_lit(flow.from) {
    every cell in (old slime).blob_at(anchor) {
      cell == flow.from or slime.blob_at(flow.to).has(cell)
    }
  } by {
    if result is some(flow) and not around.is_lit(flow.from) {
      stays_whole(old slime, slime, flow, (old slime).blob_at(anchor), slime.blob_at(flow.to))
    }
  }

  body = slime.blob_at(anchor)
  for pull in pulls_to_try(mood, body.size) {
    flow = best_flow(around, slime, Set.of(body), scent, pull, edit rng) else continue
    slime.flow(flow)
    return flow
  }

  none
}

// A scent differs more across a large blob, which a lone cell's pull would stretch into a worm. But
// a gentler one may not stir it at all, so a lonely blob falls back on the full pull.
fn pulls_to_try(mood: Mood, size: Size) -> List<F64> {
  gentle = longing / F64(size).sqrt()
  match mood {
    :frightened | :content => [gentle]
    :lonely => [gentle, longing]
    :recoiling => [longing]
  }
}

// How a blob feels, and the scent that it follows.
fn urge_of(around: Surroundings, body: [Spot], slime: Slime) -> (Mood, Scent) {
  if bulk_to_recoil_into(around, body) is some(bulk) { return (:recoiling, Scent.of(around, bulk)) }
  scent = scent_for(around, body, slime)
  (mood_of(body, around.light, scent), scent)
}

// A tough thread doesn't melt beside the lantern, and could bar the player's way for good. So the
// blob draws it in, toward the largest of the parts that it joins.
fn bulk_to_recoil_into(around: Surroundings, body: [Spot]) -> List<Spot>? {
  if around.hide.thread is not :recoils { return none }
  cells = Set.of(body)
  parts =
    body.filter(cell => around.light.glare(cell) < scorching_glare or not is_neck(cells, cell))
  if parts.size == body.size { return none }
  Slime.new(parts).blobs().max_by(part => part.size)
}

// A blob wants to reach the rest of the slime. Only if it has no way to any of that does it go back
// for the key.
fn scent_for(around: Surroundings, body: [Spot], slime: Slime) -> Scent {
  of_others = Scent.of(around, slime.cells.keys().filter(cell => not body.has(cell)))
  if of_others.reaches(body) { return of_others }
  key = around.dropped_key else return of_others
  if around.admits(key) and not body.has(key) { Scent.of(around, [key]) } else { of_others }
}

fn mood_of(body: [Spot], light: Light, scent: Scent) -> Mood {
  if body.any(cell => light.glare(cell) > frightening_glare) {
    :frightened
  } else if scent.reaches(body) {
    :lonely
  } else {
    :content
  }
}

// Returns none if no flow would leave the blob more at ease.
fn best_flow(
  around: Surroundings,
  slime: Slime,
  take body: Set<Spot>,
  scent: Scent,
  pull: F64,
  edit rng: Rng,
) -> Flow? {
  claim if result is some(flow) {
    (old body).has(flow.from) and not slime.has(flow.to) and around.has_room_at(flow.to)
  }

  claim if result is some(flow) and around.is_lit(flow.to) {
    every cell in slime.cells {
      if touches(flow.to, cell) { (old body).has(cell) }
    }
  }

  claim if result is some(flow) { (old body).keys().any(cell => touches(cell, flow.to)) }
  claim if result is some(flow) { clings((old body).keys(), flow) }
  claim if result is some(flow) and not around.is_lit(flow.from) {
    has_detour((old body).keys(), flow.from)
  }

  leavers = body.keys().filter(cell => can_leave(around, body, cell))
  uneases_before = leavers.map(cell => {
    unease(around, body, scent, pull, cell) + itch(around, cell) * rng.float()
  })

  worst = try uneases_before.find_max_by(score => score)
  from = leavers[worst]
  body.swap_remove(from)
  rim = if body.is_empty() { rim_of([from]) } else { rim_of(body.keys()) }
  openings = rim.filter(spot => can_enter(around, slime, body, from, spot))
  uneases_after = openings.map(spot => {
    drag = viscosity * from.distance_to(spot)
    unease(around, body, scent, pull, spot) + drag - restlessness * rng.float()
  })

  best = try uneases_after.find_min_by(score => score)
  if uneases_after[best] < uneases_before[worst] { Flow { from, to: openings[best] } } else { none }
}

// The most that chance adds to a cell's wish to leave. Slime slips onto a grate readily, but can't
// bear to stay where it's pinched, which is what shaves pieces off it.
fn itch(around: Surroundings, cell: Spot) -> F64 {
  if is_pinched(around, cell) { sting_of_pinch } else { restlessness }
}

fn rim_of(cells: [Spot]) -> List<Spot> {
  claim every spot in result { cells.any(cell => touches(cell, spot)) }
  claim every cell in cells {
    every spot: Spot {
      if touches(cell, spot) { result.has(spot) }
    }
  }

  var rim = Set<Spot>()
  for done, cell in cells {
    invariant every earlier in cells[..done] {
      every spot: Spot {
        if touches(earlier, spot) { rim.has(spot) }
      }
    }

    rim.extend([cell.step(:up), cell.step(:down), cell.step(:left), cell.step(:right)])
  }

  rim.into_list()
}

fn unease(around: Surroundings, body: Set<Spot>, scent: Scent, pull: F64, spot: Spot) -> F64 {
  fear = fear_of_light * around.light.glare(spot)
  scrape = if around.cellar.tile(spot) is :grate { around.hide.dislike_of_grates } else { 0.0 }
  yearning = if scent.steps_from(spot) is some(steps) { pull * F64(steps) } else { 0.0 }
  fear + scrape + yearning - F64(spot.ring().count(other => body.has(other)))
}

fn can_leave(around: Surroundings, body: Set<Spot>, cell: Spot) -> Bool {
  claim if result and not around.is_lit(cell) { has_detour(body.keys(), cell) }

  not is_neck(body, cell)
    or is_pinched(around, cell)
    or is_melting(around, body, cell)
    or is_in_loop(body, cell)
}

// Whether the cells that touch this one could reach each other the long way round. Without this, a
// blob that has closed around a post can't let go of it in the dark, and never merges.
fn is_in_loop(body: Set<Spot>, cell: Spot) -> Bool {
  claim if result { has_detour(body.keys(), cell) }

  rest = Slime.new(body.keys().filter(other => other != cell))
  ends = rest.neighbors(cell)
  reached = rest.blob_at(ends.first() else return false)
  proof detour_through(body.keys(), cell, rest, reached)
  ends.all(end => reached.has(end))
}

// Whether the cells that touch this one need it to reach each other, within the ring around it.
fn is_neck(body: Set<Spot>, cell: Spot) -> Bool {
  claim result or has_detour(body.keys(), cell)

  filled = cell.ring().map(spot => body.has(spot))
  var groups = 0
  for edge in 0..8 by 2 {
    // Count each group at its last cell, going clockwise.
    if filled[edge] and not (filled[edge + 1] and filled[(edge + 2) % 8]) { groups += 1 }
  }

  groups > 1
}

fn is_pinched(around: Surroundings, cell: Spot) -> Bool {
  glare = around.light.glare(cell)
  if around.cellar.tile(cell) is :grate { return glare >= around.hide.grate_glare }
  around.hide.wall_glare is some(least)
    and glare >= least
    and cell.ring().any(spot => around.cellar.tile(spot) != :floor or around.gates.bar(spot))
}

// Without this, a blob that has snagged on a corner can be left as a stiff thread, which neither
// flees nor lets the player past.
fn is_melting(around: Surroundings, body: Set<Spot>, cell: Spot) -> Bool {
  around.hide.thread is :melts
    and around.light.glare(cell) >= scorching_glare
    and cell.ring().count(spot => body.has(spot)) <= most_around_thread
}
