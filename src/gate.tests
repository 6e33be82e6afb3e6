import ./helpers/samples { spot }

fn Gates.states(self) -> List<GateState> { @all.map(gate => gate.state) }

const two_gates = """
  ......#
  #---#.|
  ......|
  ......|
  ......|
  ......#
  """

test "a picture's runs become open gates, in reading order" {
  [across, down] = Gates.new(two_gates).all else panic("there are two gates")
  expect across.spots == [spot(1, 1), spot(2, 1), spot(3, 1)]
  expect across.posts() == [spot(0, 1), spot(4, 1)] and across.state == :open
  expect down.spots == [spot(6, 1), spot(6, 2), spot(6, 3), spot(6, 4)]
  expect down.posts() == [spot(6, 0), spot(6, 5)] and down.state == :open
}

test "a gate's reach is 7 spots, in a straight line to the gate's nearest spot" {
  gates = Gates.new("#---#")
  for near in [spot(10, 0), spot(-6, 0), spot(2, 7), spot(7, 5), spot(2, 0)] {
    expect gates.in_reach(near) == 0
  }

  for far in [spot(11, 0), spot(-7, 0), spot(2, 8), spot(8, 5), spot(10, 1)] {
    expect gates.in_reach(far) is none
  }
}

test "the nearer gate is worked, and a tie goes to the first in reading order" {
  gates = Gates.new(two_gates)
  expect gates.in_reach(spot(5, 3)) == 1 and gates.in_reach(spot(3, 3)) == 0
  expect gates.in_reach(spot(3, 4)) == 0

  // The upright gate begins first, though its nearest spot comes after the other's.
  upright_first = Gates.new("......#\n......|\n#---#.|\n......|\n......|\n......|\n......#")
  expect upright_first.in_reach(spot(3, 5)) == 0 and upright_first.all[0].course == :down
}

test "only the gate in reach is dropped, and it opens 20 ticks after the first winding" {
  var gates = Gates.new(two_gates)
  gates.drop_nearest(spot(20, 20))
  gates.wind_nearest(spot(5, 3))
  expect gates.states() == [:open, :open]
  gates.drop_nearest(spot(5, 3))
  for _ in 0..30 { gates.tick() }
  expect gates.states() == [:open, :dropped]
  for _ in 0..20 {
    expect gates.bar(spot(6, 2)) and not gates.bar(spot(2, 1))
    gates.wind_nearest(spot(5, 3))
    gates.drop_nearest(spot(5, 3))
    gates.tick()
  }

  expect gates.states() == [:open, :open] and not gates.bar(spot(6, 2))
}
