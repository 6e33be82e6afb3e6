// How far the boathook reaches, and which spots a key has to cross on its way to the player.
import ./grid { Spot }

// How far from the player the key may be, in a straight line.
const reach = 3

// Whether the key is near enough, and can be dragged straight to the player over open spots.
pub fn reaches(player: Spot, key: Spot, is_open: fn(Spot) -> Bool) -> Bool {
  if player.squared_distance_to(key) > reach * reach { return false }
  dx = key.x - player.x
  dy = key.y - player.y
  steps = dx.abs() + dy.abs()

  // The line is followed from edge to edge, since one that cut corners, as the light's does, could
  // slip between two walls. Where it runs right through a corner, either side of that will do.
  for step in 1..steps {
    sides = [
      (2 * step * dx.abs() + steps - 1) / (2 * steps),
      (2 * step * dx.abs() + steps) / (2 * steps),
    ]
    is_clear = sides.any(across => {
      is_open(Spot { x: player.x + dx.sign() * across, y: player.y + dy.sign() * (step - across) })
    })

    if not is_clear { return false }
  }

  true
}
