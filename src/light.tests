// The glare along the top row, in percent, from a lantern at its left end.
fn glares_along(row: Str) -> List<Int> {
  light = Light.cast(Cellar.new(row), Spot { x: 0, y: 0 })
  List.filled_by(
    row.size,
    x => (100.0 * light.glare(Spot { x, y: 0 })).round().to_int_clamped(0, 999),
  )
}

test "the light fades with distance" {
  expect glares_along("@........") == [100, 86, 71, 57, 43, 29, 14, 0, 0]
}

test "a wall is lit and casts a shadow, and a grate casts half of one" {
  expect glares_along("@.#..") == [100, 86, 71, 0, 0]
  expect glares_along("@.=..") == [100, 86, 71, 29, 21]
}

test "shadows fall alike in every direction" {
  cellar = Cellar.new(".......\n.......\n..#.#..\n...@...\n..#.#..\n.......\n.......")
  light = Light.cast(cellar, Spot { x: 3, y: 3 })
  for spot in cellar.tiles.spots() {
    expect light.glare(spot) == light.glare(Spot { x: 6 - spot.y, y: spot.x })
  }
}
