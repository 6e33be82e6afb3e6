// The gates of a cellar: where they are, which of them are dropped, and which the player can work.
import ./cellar { find_marks }
import ./grid { Direction, Spot }

// How far from the player a gate's nearest spot may be.
pub const reach = 7

// Two seconds of play.
pub const winding_ticks = 20

pub type WindingTicks = Int where 1 <= it <= winding_ticks

// A gate that's being wound up still counts as dropped.
pub type GateState = open | dropped | winding(ticks_left: WindingTicks)

// `spots` are in reading order, which is toward `course`.
pub data Gate { spots: List<Spot>, course: Direction, state: GateState = :open }
  where spots.size >= 3

// The walls at its two ends.
pub fn Gate.posts(self) -> [Spot; 2] {
  first = @spots[0]
  [Spot { x: first.x - @course.dx, y: first.y - @course.dy }, @spots[@spots.size - 1].step(@course)]
}

// They're in the reading order of their first spots.
pub type Gates { pub readonly all: List<Gate> }
  // No gate comes, goes or moves.
  claim every method {
    @all.size == old @all.size and every i, gate in @all { gate.spots == (old @all)[i].spots }
  }

// In a picture, a gate is a row of `-` or a column of `|`.
pub fn Gates.new(picture: Str) -> Gates {
  claim every gate in result.all { gate.state is :open }

  runs = find_runs(picture, '-', :right) + find_runs(picture, '|', :down)
  Gates { all: runs.sorted_by(gate => (gate.spots[0].y, gate.spots[0].x)) }
}

fn find_runs(picture: Str, mark: u8, course: Direction) -> List<Gate> {
  claim every gate in result { gate.state is :open }

  marks = find_marks(picture, mark)
  marks.filter(spot => marks.all(other => other.step(course) != spot)).map(first => {
    var spots: List<Spot> = [first], next = first.step(course)
    while marks.has(next) {
      spots.push(next)
      next = next.step(course)
    }

    Gate { spots, course }
  })
}

// Whether the spot is one of a dropped gate's. It's shut if nothing is in it.
pub fn Gates.bar(self, spot: Spot) -> Bool {
  @all.any(gate => gate.state is not :open and gate.spots.has(spot))
}

// The position of the gate that a player at this spot can work.
pub fn Gates.in_reach(self, player: Spot) -> Size? {
  // The 49 is the rule's 7 squared. It isn't taken from `reach`, or a slip there would go unseen.
  claim (result is none)
    == @all.all(gate => gate.spots.all(spot => spot.squared_distance_to(player) > 49))

  // One of its spots is nearer than any of an earlier gate's, and as near as any of a later one's.
  claim if result is some(index) {
    index < @all.size and any spot in @all[index].spots {
      every i, gate in @all {
        every other in gate.spots {
          gap = spot.squared_distance_to(player)
          if i < index {
            gap < other.squared_distance_to(player)
          } else {
            gap <= other.squared_distance_to(player)
          }
        }
      }
    }
  }

  gaps = @all.map(gate => squared_gap(gate, player))
  nearest = try gaps.find_min_by(gap => gap)
  if gaps[nearest] <= reach * reach { nearest } else { none }
}

// The square of the distance to the gate's nearest spot, so that ties are exact.
fn squared_gap(gate: Gate, player: Spot) -> Int {
  claim any spot in gate.spots { result == spot.squared_distance_to(player) }
  claim every spot in gate.spots { result <= spot.squared_distance_to(player) }

  gate.spots.map(spot => spot.squared_distance_to(player)).min() else panic("a gate has spots")
}

pub fn Gates.drop_nearest(edit self, player: Spot) {
  claim every i, was in old @all {
    is_worked = (old self).in_reach(player) == i and was.state is :open
    @all[i].state == if is_worked { :dropped } else { was.state }
  }

  index = @in_reach(player) else return
  if @all[index].state is :open { @all[index].state = :dropped }
}

pub fn Gates.wind_nearest(edit self, player: Spot) {
  // The 20 is the rule's own, and is what `winding_ticks` is held to.
  claim every i, was in old @all {
    is_worked = (old self).in_reach(player) == i and was.state is :dropped
    @all[i].state == if is_worked { :winding(20) } else { was.state }
  }

  index = @in_reach(player) else return
  if @all[index].state is :dropped { @all[index].state = :winding(winding_ticks) }
}

pub fn Gates.tick(edit self) {
  claim every i, was in old @all {
    match was.state {
      :winding(1) => @all[i].state is :open
      :winding(before) => @all[i].state is :winding(after) and after == before - 1
      else => @all[i].state == was.state
    }
  }

  for edit gate in @all {
    if gate.state is :winding(ticks_left) {
      gate.state = if ticks_left == 1 { :open } else { :winding(ticks_left - 1) }
    }
  }
}
