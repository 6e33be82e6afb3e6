// What the slime can sense, and where that lets a cell go.
import ../cellar { Cellar }
import ../gate { Gates }
import ../grid { Direction, Spot, touches }
import ../light { Light }
import ../slime { Slime }
import ./hide { Hide }

pub data Surroundings {
  cellar: read Cellar,
  gates: read Gates,
  light: read Light,
  player: Spot,
  hide: Hide = :soft,
  dropped_key: Spot? = none,
}

pub fn Surroundings.admits(self, spot: Spot) -> Bool {
  @cellar.tile(spot).admits_slime and spot != @player and not @gates.bar(spot)
}

// Whether the cell that leaves `from` may well up at a spot.
pub fn can_enter(
  around: Surroundings,
  slime: Slime,
  body: Set<Spot>,
  from: Spot,
  spot: Spot,
) -> Bool {
  claim if result { not slime.has(spot) and around.has_room_at(spot) }
  claim if around.lets_in(slime, body.keys(), spot) { result }
  claim if result and around.is_lit(spot) {
    every cell in slime.cells {
      if touches(spot, cell) { body.has(cell) or cell == from }
    }
  }

  if not around.admits(spot) or slime.has(spot) { return false }

  not around.light.is_lit(spot) or Direction.all.all(direction => {
    neighbor = spot.step(direction)
    not slime.has(neighbor) or body.has(neighbor) or neighbor == from
  })
}

// The spec functions below say again what `admits`, `can_enter` and `Light.is_lit` work out. The
// claims hold that code to them, so they mustn't call it, or share its numbers.

// What the rules ask of a spot that a cell moves to.
pub spec fn Surroundings.has_room_at(self, spot: Spot) -> Bool {
  @cellar.tile(spot) is :floor | :grate and spot != @player and not @gates.bar(spot)
}

// The faint edge of the light doesn't count. This number is part of the rules, and isn't a weight.
pub spec fn Surroundings.is_lit(self, spot: Spot) -> Bool { @light.glare(spot) >= 0.15 }

// Whether the rules let a cell of this blob well up at a spot: it's free, and it doesn't join the
// blob to another in the light.
pub spec fn Surroundings.lets_in(self, slime: Slime, blob: [Spot], spot: Spot) -> Bool {
  @has_room_at(spot)
    and not slime.has(spot)
    and if @is_lit(spot) {
      every cell in slime.cells {
        if touches(spot, cell) { blob.has(cell) }
      }
    }
}

pub spec fn Surroundings.is_hemmed_in(self, slime: Slime, blob: [Spot]) -> Bool {
  every cell in blob {
    every spot: Spot {
      if touches(cell, spot) { not @lets_in(slime, blob, spot) }
    }
  }
}
