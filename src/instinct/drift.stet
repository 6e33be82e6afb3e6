// How a swallowed key wanders through its blob.
import random { Rng }
import ../grid { Spot, touches }
import ../light { Light }
import ../slime { Slime }

// The key leans toward the thick of its blob and away from the light.
const drift_chance = 0.3
const key_depth = 0.25
const key_shyness = 5.0

// Returns the cell that a swallowed key drifts to next, which is `at` or one that touches it.
pub fn drift(slime: Slime, light: Light, at: Spot, edit rng: Rng) -> Spot {
  claim result == at or (slime.has(result) and touches(at, result))

  if not rng.chance(drift_chance + light.glare(at)) { return at }
  var best = at, best_appeal = -F64.infinity()
  for cell in slime.neighbors(at) {
    depth = F64(cell.ring().count(other => slime.has(other)))
    appeal = key_depth * depth - key_shyness * light.glare(cell) + rng.float()
    if appeal > best_appeal { (best, best_appeal) = (cell, appeal) }
  }

  best
}
