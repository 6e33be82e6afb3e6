// Places on a square grid, and a rectangle that holds a value for each.

// `x` grows to the right, and `y` downward.
pub data Spot { x: Int, y: Int }

pub table Direction | dx: Int | dy: Int {
  up                | 0       | -1
  down              | 0       | 1
  left              | -1      | 0
  right             | 1       | 0
}

// Whether two cells share an edge.
pub spec fn touches(a: Spot, b: Spot) -> Bool {
  (a.x == b.x and (a.y - b.y).abs() == 1) or (a.y == b.y and (a.x - b.x).abs() == 1)
}

pub fn Spot.step(self, direction: Direction) -> Spot {
  claim touches(self, result)

  Spot { x: @x + direction.dx, y: @y + direction.dy }
}

// The eight spots around this one, clockwise from the top. Those at even positions touch it.
pub fn Spot.ring(self) -> [Spot; 8] {
  [
    Spot { x: @x, y: @y - 1 },
    Spot { x: @x + 1, y: @y - 1 },
    Spot { x: @x + 1, y: @y },
    Spot { x: @x + 1, y: @y + 1 },
    Spot { x: @x, y: @y + 1 },
    Spot { x: @x - 1, y: @y + 1 },
    Spot { x: @x - 1, y: @y },
    Spot { x: @x - 1, y: @y - 1 },
  ]
}

// As the crow flies.
pub fn Spot.distance_to(self, other: Spot) -> F64 { F64(@squared_distance_to(other)).sqrt() }

pub fn Spot.squared_distance_to(self, other: Spot) -> Int {
  (@x - other.x).pow(2) + (@y - other.y).pow(2)
}

pub type Grid<T> { pub readonly width: Size, pub readonly height: Size, values: List<T> }
  where values.size == width * height

pub fn Grid.filled<T: Copy>(width: Size, height: Size, value: T) -> Grid<T> {
  Grid { width, height, values: List.filled(width * height, value) }
}

pub fn Grid.has(self, spot: Spot) -> Bool { 0 <= spot.x < @width and 0 <= spot.y < @height }

// Returns none outside the rectangle.
pub fn Grid.get<T: Copy>(self, spot: Spot) -> T? {
  if @has(spot) { @values[spot.y * @width + spot.x] } else { none }
}

pub fn Grid.set(edit self, spot: Spot, take value: T) {
  require @has(spot)

  @values[spot.y * @width + spot.x] = value
}

// Every spot, in reading order.
pub fn Grid.spots(self) -> List<Spot> {
  List.filled_by(@values.size, i => Spot { x: i % @width, y: i / @width })
}

test "a value is kept at its own spot, and a row doesn't run into the next" {
  var grid = Grid.filled(3, 2, 0)
  grid.set(Spot { x: 0, y: 1 }, 7)
  expect grid.spots().filter_map(spot => grid.get(spot)) == [0, 0, 0, 7, 0, 0]
  expect grid.get(Spot { x: 3, y: 0 }) is none and grid.get(Spot { x: 0, y: -1 }) is none
}
