// Which cell of a blob moves next, and where to. A blob moves as an amoeba does: the cell that's
// least at ease drains away, and wells up at the most pleasant spot on the blob's rim.
import random { Rng }
import ../grid { Spot, touches }
import ../proofs/detour { clings, has_detour, stays_whole }
import ../slime { Flow, Slime }
import ./mood { Mood }
import ./scent { Scent }
import ./shape { can_leave, is_pinched, rim_of }
import ./surroundings { Surroundings, can_enter }

// These weigh what makes a cell uneasy, against the comfort of 1 that each neighbor gives it.
const fear_of_light = 16.0
const sting_of_pinch = 9.0
const longing = 2.2
pub const viscosity = 0.5
const restlessness = 1.2

// Moves one cell of the blob that covers `anchor`, unless the blob would rather stay as it is.
pub fn move_blob(
  around: Surroundings,
  edit slime: Slime,
  anchor: Spot,
  mood: Mood,
  scent: Scent,
  edit rng: Rng,
) -> Flow? {
  claim if result is some(flow) {
    (old slime).blob_at(anchor).has(flow.from)
      and not (old slime).has(flow.to)
      and around.has_room_at(flow.to)
      and slime.follows(old slime, flow)
  } else {
    identical(slime, old slime)
  }

  // A cell wells up beside its own blob, and so never leaps a gap or a wall.
  claim if result is some(flow) {
    (old slime).blob_at(anchor).any(cell => touches(cell, flow.to))
  }

  // Two blobs don't join at a lit spot.
  claim if result is some(flow) and around.is_lit(flow.to) {
    every cell in slime.blob_at(flow.to) {
      cell == flow.to or (old slime).blob_at(anchor).has(cell)
    }
  } by {
    if result is some(flow) {
      slime.all_or_none(slime.blob_at(flow.to), (old slime).blob_at(anchor) + [flow.to])
    }
  }

  // The slime only splits in the light.
  claim if result is some(flow) and not around.is_lit(flow.from) {
    every cell in (old slime).blob_at(anchor) {
      cell == flow.from or slime.blob_at(flow.to).has(cell)
    }
  } by {
    if result is some(flow) and not around.is_lit(flow.from) {
      stays_whole(old slime, slime, flow, (old slime).blob_at(anchor), slime.blob_at(flow.to))
    }
  }

  body = slime.blob_at(anchor)
  for pull in pulls_to_try(mood, body.size) {
    flow = best_flow(around, slime, Set.of(body), scent, pull, edit rng) else continue
    slime.flow(flow)
    return flow
  }

  none
}

// A scent differs more across a large blob, which a lone cell's pull would stretch into a worm. But
// a gentler one may not stir it at all, so a lonely blob falls back on the full pull.
fn pulls_to_try(mood: Mood, size: Size) -> List<F64> {
  gentle = longing / F64(size).sqrt()
  match mood {
    :frightened | :content => [gentle]
    :lonely => [gentle, longing]
    :recoiling => [longing]
  }
}

// Returns none if no flow would leave the blob more at ease.
fn best_flow(
  around: Surroundings,
  slime: Slime,
  take body: Set<Spot>,
  scent: Scent,
  pull: F64,
  edit rng: Rng,
) -> Flow? {
  claim if result is some(flow) {
    (old body).has(flow.from) and not slime.has(flow.to) and around.has_room_at(flow.to)
  }

  claim if result is some(flow) and around.is_lit(flow.to) {
    every cell in slime.cells {
      if touches(flow.to, cell) { (old body).has(cell) }
    }
  }

  claim if result is some(flow) { (old body).keys().any(cell => touches(cell, flow.to)) }
  claim if result is some(flow) { clings((old body).keys(), flow) }
  claim if result is some(flow) and not around.is_lit(flow.from) {
    has_detour((old body).keys(), flow.from)
  }

  leavers = body.keys().filter(cell => can_leave(around, body, cell))
  uneases_before = leavers.map(cell => {
    unease(around, body, scent, pull, cell) + itch(around, cell) * rng.float()
  })

  worst = try uneases_before.find_max_by(score => score)
  from = leavers[worst]
  body.swap_remove(from)
  rim = if body.is_empty() { rim_of([from]) } else { rim_of(body.keys()) }
  openings = rim.filter(spot => can_enter(around, slime, body, from, spot))
  uneases_after = openings.map(spot => {
    drag = viscosity * from.distance_to(spot)
    unease(around, body, scent, pull, spot) + drag - restlessness * rng.float()
  })

  best = try uneases_after.find_min_by(score => score)
  if uneases_after[best] < uneases_before[worst] { Flow { from, to: openings[best] } } else { none }
}

fn unease(around: Surroundings, body: Set<Spot>, scent: Scent, pull: F64, spot: Spot) -> F64 {
  fear = fear_of_light * around.light.glare(spot)
  scrape = if around.cellar.tile(spot) is :grate { around.hide.dislike_of_grates } else { 0.0 }
  yearning = if scent.steps_from(spot) is some(steps) { pull * F64(steps) } else { 0.0 }
  fear + scrape + yearning - F64(spot.ring().count(other => body.has(other)))
}

// The most that chance adds to a cell's wish to leave. Slime slips onto a grate readily, but can't
// bear to stay where it's pinched, which is what shaves pieces off it.
fn itch(around: Surroundings, cell: Spot) -> F64 {
  if is_pinched(around, cell) { sting_of_pinch } else { restlessness }
}
