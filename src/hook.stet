// How far the boathook reaches, and which spots a key has to cross on its way to the player.
import ./grid { Spot }

// How far from the player the key may be, in a straight line.
const reach = 3

// Whether the key is near enough, and can be dragged straight to the player over open spots.
pub fn reaches(player: Spot, key: Spot, is_open: fn(Spot) -> Bool) -> Bool {
  // The 9 is the rule's 3 squared. It isn't taken from `reach`, or a slip there would go unseen.
  claim result == (player.squared_distance_to(key) <= 9 and is_clear_line(player, key, is_open))

  if player.squared_distance_to(key) > reach * reach { return false }
  steps = (key.x - player.x).abs() + (key.y - player.y).abs()
  prove (key.x - player.x).abs() <= reach and (key.y - player.y).abs() <= reach
  for step in 1..steps {
    invariant every spot: Spot {
      if is_crossed(player, key, spot) and steps_between(player, spot) < step { is_open(spot) }
    }

    invariant every one: Spot {
      every other: Spot {
        if flank_a_corner(player, key, one, other) and steps_between(player, one) < step {
          is_open(one) or is_open(other)
        }
      }
    }

    (one, other) = spots_at(player, key, step)
    if not is_open(one) and not is_open(other) { return false }
  }

  true
}

// Where the line is after this many steps. It's followed from edge to edge, since one that cut
// corners, as the light's does, could slip between two walls. These are the same spot, unless the
// line runs right through a corner, and then they're the two sides of that.
fn spots_at(from: Spot, to: Spot, step: Int) -> (Spot, Spot) {
  // The claims are proved by trying each width of line in turn, so they need a bound on it.
  proved require (to.x - from.x).abs() <= reach and (to.y - from.y).abs() <= reach
  proved require 1 <= step < steps_between(from, to)

  claim if result.0 == result.1 {
    is_crossed(from, to, result.0)
  } else {
    flank_a_corner(from, to, result.0, result.1)
  } by {
    cases (to.x - from.x).abs()
  }

  claim every spot: Spot {
    if is_crossed(from, to, spot) and steps_between(from, spot) == step {
      result.0 == spot and result.1 == spot
    }
  }

  claim every one: Spot {
    every other: Spot {
      if flank_a_corner(from, to, one, other) and steps_between(from, one) == step {
        result.0 == one and result.1 == other
      }
    }
  }

  dx = to.x - from.x
  dy = to.y - from.y
  steps = dx.abs() + dy.abs()

  // How many of the steps go across, with a half rounded each way.
  fewer = (2 * step * dx.abs() + steps - 1) / (2 * steps)
  more = (2 * step * dx.abs() + steps) / (2 * steps)
  (
    Spot { x: from.x + dx.sign() * fewer, y: from.y + dy.sign() * (step - fewer) },
    Spot { x: from.x + dx.sign() * more, y: from.y + dy.sign() * (step - more) },
  )
}

// These spec functions find the line by geometry, where `spots_at` steps along it. They're what
// it's checked against, so the two mustn't be merged.

// The line between the middles of two spots crosses only open ones, and passes no corner that has a
// closed spot on both sides.
pub spec fn is_clear_line(from: Spot, to: Spot, is_open: fn(Spot) -> Bool) -> Bool {
  every one: Spot {
    (if is_crossed(from, to, one) { is_open(one) }) and every other: Spot {
      if flank_a_corner(from, to, one, other) { is_open(one) or is_open(other) }
    }
  }
}

spec fn is_crossed(from: Spot, to: Spot, spot: Spot) -> Bool {
  is_between(from, to, spot) and clearance(from, to, spot) < 0
}

// The line runs through a corner where these two spots meet, with one on each side.
spec fn flank_a_corner(from: Spot, to: Spot, one: Spot, other: Spot) -> Bool {
  is_between(from, to, one)
    and clearance(from, to, one) == 0
    and is_between(from, to, other)
    and clearance(from, to, other) == 0
    and other.x - one.x == (to.x - from.x).sign()
    and one.y - other.y == (to.y - from.y).sign()
}

// The spot is in the rectangle that the two ends span, and is neither of them.
spec fn is_between(from: Spot, to: Spot, spot: Spot) -> Bool {
  spot != from
    and spot != to
    and min(from.x, to.x) <= spot.x <= max(from.x, to.x)
    and min(from.y, to.y) <= spot.y <= max(from.y, to.y)
}

// This is below 0 if the line crosses the spot, and 0 if it only grazes a corner.
spec fn clearance(from: Spot, to: Spot, spot: Spot) -> Int {
  (dx, dy) = (to.x - from.x, to.y - from.y)
  2 * ((spot.x - from.x) * dy - (spot.y - from.y) * dx).abs() - dx.abs() - dy.abs()
}

spec fn steps_between(from: Spot, to: Spot) -> Int { (to.x - from.x).abs() + (to.y - from.y).abs() }
