// Where the door key is, and the rule for when the slime can carry it.
import ./grid { Spot }
import ./slime { Slime }

// A dropped key may have a puddle over it that's too small to lift it.
pub type DoorKey = swallowed(Spot) | dropped(Spot) | held

// The fewest cells that can carry the key. With two or more, it always has a cell to slip into.
pub type CarrySize = Int where it >= 2

// Returns none once the player has it.
pub fn DoorKey.spot(self) -> Spot? {
  match self {
    :swallowed(at) | :dropped(at) => at
    :held => none
  }
}

// What becomes of a key that's at this spot.
pub fn settle(at: Spot, slime: Slime, carry_size: CarrySize) -> DoorKey {
  if slime.blob_at(at).size >= carry_size { :swallowed(at) } else { :dropped(at) }
}
