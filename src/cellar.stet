// The parts of a cellar that never move.
import ./grid { Grid, Spot }

// `clearness` is the share of the light that gets past a tile.
pub table Tile | admits_player: Bool | admits_slime: Bool | clearness: F64 {
  floor        | true                | true               | 1.0
  grate        | false               | true               | 0.5
  wall         | false               | false              | 0.0
  door         | false               | false              | 0.0
}

pub type Cellar { pub readonly tiles: Grid<Tile> }

// In a picture, `#` is a wall, `=` a grate, `D` the door and `.` the floor. Any other mark is
// something that stands on the floor, as a gate does.
table tile_for(mark: u8) -> Tile {
  '#'  => :wall
  '='  => :grate
  'D'  => :door
  else => :floor
}

// The picture's rows must all have one length.
pub fn Cellar.new(picture: Str) -> Cellar {
  rows = picture.lines()
  var tiles = Grid.filled(rows[0].size, rows.size, Tile.wall)
  for spot in tiles.spots() { tiles.set(spot, tile_for(rows[spot.y][spot.x])) }
  Cellar { tiles }
}

// All that lies outside the picture is wall.
pub fn Cellar.tile(self, spot: Spot) -> Tile { @tiles.get(spot) else :wall }

// The spots where a picture has this mark, in reading order.
pub fn find_marks(picture: Str, mark: u8) -> List<Spot> {
  var spots = List<Spot>()
  for y, row in picture.lines() {
    for x, found in row.bytes {
      if found == mark { spots.push(Spot { x, y }) }
    }
  }

  spots
}

test "a picture's marks become tiles" {
  cellar = Cellar.new("#=D\n.@.")
  expect cellar.tiles.spots().map(spot => cellar.tile(spot))
    == [:wall, :grate, :door, :floor, :floor, :floor]
  expect cellar.tile(Spot { x: 3, y: 1 }) == :wall
  expect find_marks("#=D\n.@.", '@') == [Spot { x: 1, y: 1 }]
}
