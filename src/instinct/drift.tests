import ../cellar { Cellar, find_marks }

// How many of 200 drifts from `from` go right, and then how many of 200 more go left.
fn drifts_right_and_left(picture: Str, light: Light, from: Spot) -> (Int, Int) {
  slime = Slime.new(find_marks(picture, 's'))
  var rng = random.new(1)
  ends = List.filled_by(400, _ => drift(slime, light, from, edit rng))
  (
    ends[..200].count(at => at == from.step(:right)),
    ends[200..].count(at => at == from.step(:left)),
  )
}

test "the key leans away from the light" {
  light = Light.cast(Cellar.new("@sss"), Spot { x: 0, y: 0 })
  (away, toward) = drifts_right_and_left("@sss", light, Spot { x: 2, y: 0 })
  expect away > 4 * toward
}

test "in the dark, the key leans toward the thick of its blob" {
  (thick, thin) =
    drifts_right_and_left("@..ss\n.ssss\n...ss", Light.darkness(), Spot { x: 2, y: 1 })
  expect thick > 4 * thin
}
