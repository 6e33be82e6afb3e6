// The scent that leads a blob toward something.
import ../grid { Direction, Grid, Spot }
import ./surroundings { Surroundings }

pub type Scent { steps: Grid<Int?> }

// The way leads around the player, or pieces would press on a hooded one from both sides for good.
pub fn Scent.of(around: Surroundings, lures: [Spot]) -> Scent {
  tiles = around.cellar.tiles
  var scent = Scent { steps: Grid<Int?>.filled(tiles.width, tiles.height, none) }
  var frontier = Deque<(Spot, Int)>()
  for lure in lures {
    scent.steps.set(lure, 0)
    frontier.push_back((lure, 0))
  }

  while frontier.pop_front() is some((spot, distance)) {
    for direction in Direction.all {
      next = spot.step(direction)
      if around.admits(next) and scent.steps_from(next) is none {
        scent.steps.set(next, distance + 1)
        frontier.push_back((next, distance + 1))
      }
    }
  }

  scent
}

// How many steps the slime would take from this spot to the nearest lure, if it can get to one.
pub fn Scent.steps_from(self, spot: Spot) -> Int? { try @steps.get(spot) }

pub fn Scent.reaches(self, body: [Spot]) -> Bool { body.any(cell => @steps_from(cell) is not none) }
