// Where the door key is, and the rule for when the slime can carry it.
import ./grid { Spot, touches }
import ./slime { Flow, Slime }

// A dropped key may have a puddle over it that's too small to lift it.
pub type DoorKey = swallowed(Spot) | dropped(Spot) | held

// The fewest cells that can carry the key. With two or more, it always has a cell to slip into.
pub type CarrySize = Int where it >= 2

// Returns none once the player has it.
pub fn DoorKey.spot(self) -> Spot? {
  match self {
    :swallowed(at) | :dropped(at) => at
    :held => none
  }
}

// What becomes of a key that's at this spot.
pub fn settle(at: Spot, slime: Slime, carry_size: CarrySize) -> DoorKey {
  if slime.blob_at(at).size >= carry_size { :swallowed(at) } else { :dropped(at) }
}

// The slime and the key at one instant.
pub spec data Still { slime: Slime, key: DoorKey }

// How the key may move from one instant to the next. A swallowed key goes at most to a cell that
// touches its own, and so is in its own blob. A dropped key doesn't move at all.
pub spec fn is_fair_step(before: Still, after: Still) -> Bool {
  match before.key {
    :swallowed(was) => after.key.spot() is some(at)
      and after.slime.has(at)
      and (at == was or (touches(was, at) and before.slime.has(at)))
    :dropped(was) => after.key.spot() == was
    :held => after.key is :held
  }
}

// These lead from one instant to another by fair steps, in each of which one cell moves at most.
pub spec fn is_fair_trail(trail: [Still], start: Still, end: Still) -> Bool {
  trail.size > 0
    and identical(trail[0], start)
    and identical(trail[trail.size - 1], end)
    and every i in 1..trail.size {
      is_fair_step(trail[i - 1], trail[i]) and is_one_move(trail[i - 1].slime, trail[i].slime)
    }
}

spec fn is_one_move(before: Slime, after: Slime) -> Bool {
  identical(before, after) or any flow: Flow { after.follows(before, flow) }
}
