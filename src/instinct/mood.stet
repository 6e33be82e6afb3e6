// How a blob feels, and which scent it follows.
import ../grid { Spot }
import ../light { Light }
import ../slime { Slime }
import ./hide { scorching_glare }
import ./scent { Scent }
import ./shape { is_neck }
import ./surroundings { Surroundings }

// A blob takes fright if any of its cells gets more glare than this.
const frightening_glare = 0.2

// `speed` is roughly how many spots the blob travels in a tick.
pub table Mood | speed: F64 {
  frightened   | 0.45
  recoiling    | 0.45
  lonely       | 0.25
  content      | 0.08
}

pub fn urge_of(around: Surroundings, body: [Spot], slime: Slime) -> (Mood, Scent) {
  if bulk_to_recoil_into(around, body) is some(bulk) { return (:recoiling, Scent.of(around, bulk)) }
  scent = scent_for(around, body, slime)
  (mood_of(body, around.light, scent), scent)
}

// A tough thread doesn't melt beside the lantern, and could bar the player's way for good. So the
// blob draws it in, toward the largest of the parts that it joins.
fn bulk_to_recoil_into(around: Surroundings, body: [Spot]) -> List<Spot>? {
  if around.hide.thread is not :recoils { return none }
  cells = Set.of(body)
  parts =
    body.filter(cell => around.light.glare(cell) < scorching_glare or not is_neck(cells, cell))
  if parts.size == body.size { return none }
  Slime.new(parts).blobs().max_by(part => part.size)
}

// A blob wants to reach the rest of the slime. Only if it has no way to any of that does it go back
// for the key.
fn scent_for(around: Surroundings, body: [Spot], slime: Slime) -> Scent {
  of_others = Scent.of(around, slime.cells.keys().filter(cell => not body.has(cell)))
  if of_others.reaches(body) { return of_others }
  key = around.dropped_key else return of_others
  if around.admits(key) and not body.has(key) { Scent.of(around, [key]) } else { of_others }
}

fn mood_of(body: [Spot], light: Light, scent: Scent) -> Mood {
  if body.any(cell => light.glare(cell) > frightening_glare) {
    :frightened
  } else if scent.reaches(body) {
    :lonely
  } else {
    :content
  }
}
