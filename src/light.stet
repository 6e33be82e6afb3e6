// How brightly the lantern lights each spot.
import ./cellar { Cellar }
import ./grid { Grid, Spot }

// The light fades evenly from 1 at the lantern to 0 at this distance.
const reach = 7

// The faint edge of the light, with less glare than this, doesn't count as lit.
const least_glare = 0.15

pub type Light { glares: Grid<F64> }

pub fn Light.darkness() -> Light { Light { glares: Grid.filled(0, 0, 0.0) } }

// The `shut` spots of the gates cast shadows, as walls do.
pub fn Light.cast(cellar: Cellar, lantern: Spot, shut: [Spot] = []) -> Light {
  var glares = Grid.filled(cellar.tiles.width, cellar.tiles.height, 0.0)
  for y in lantern.y - reach..=lantern.y + reach {
    for x in lantern.x - reach..=lantern.x + reach {
      spot = Spot { x, y }
      fade = 1.0 - lantern.distance_to(spot) / F64(reach)
      if glares.has(spot) and fade > 0.0 {
        glares.set(spot, fade * clearness(cellar, shut, lantern, spot))
      }
    }
  }

  Light { glares }
}

// From 0, in the dark, to 1.
pub fn Light.glare(self, spot: Spot) -> F64 { @glares.get(spot) else 0.0 }

// Two blobs can't join at a lit spot.
pub fn Light.is_lit(self, spot: Spot) -> Bool { @glare(spot) >= least_glare }

// The share of the light that gets through the tiles between two spots.
fn clearness(cellar: Cellar, shut: [Spot], from: Spot, to: Spot) -> F64 {
  dx = to.x - from.x
  dy = to.y - from.y
  steps = max(dx.abs(), dy.abs())
  var share = 1.0
  for step in 1..steps {
    x = from.x + nearest(dx * step, steps)
    y = from.y + nearest(dy * step, steps)
    if shut.has(Spot { x, y }) { return 0.0 }
    share *= cellar.tile(Spot { x, y }).clearness
  }

  share
}

// Divides, and rounds halves away from zero, so that shadows are alike in every direction.
fn nearest(dividend: Int, divisor: Int) -> Int {
  dividend.sign() * ((2 * dividend.abs() + divisor) / (2 * divisor))
}
