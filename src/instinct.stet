// How the slime wants to move in a tick. The modules in instinct/ each do one part of that.
//
// They only propose flows, which game.stet makes. Those are proved legal whatever the weights are.
import random { Rng }
import ./grid { Spot }
import ./instinct/flows { move_blob }
import ./instinct/mood { urge_of }
import ./instinct/squeeze { clear_gates }
import ./instinct/surroundings { Surroundings }
import ./slime { Flow, Slime }

// Returns one tick's flows, in the order that they have to be made.
pub fn plan(around: Surroundings, take slime: Slime, edit rng: Rng) -> List<Flow> {
  claim (old slime).can_make(result)
  claim every flow in result { around.has_room_at(flow.to) }

  // The gates cut first, so that a blob can't pull itself through one that has been dropped.
  var flows = clear_gates(around, edit slime)
  for blob in slime.blobs() {
    // An earlier blob may have merged with this one, and moved its cells.
    var anchor = blob.first_where(cell => slime.has(cell)) else continue
    body = slime.blob_at(anchor)
    (mood, scent) = urge_of(around, body, slime)
    effort = mood.speed * F64(body.size).sqrt()
    for _ in 0..(effort + rng.float()).to_int_clamped(0, body.size) {
      invariant every spot: Spot { slime.has(spot) == (old slime).has_after(flows, spot) }

      flow = move_blob(around, edit slime, anchor, mood, scent, edit rng) else continue
      flows.push(flow)
      anchor = flow.to
    }
  }

  flows
}
