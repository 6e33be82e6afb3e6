import graph
import ./cellar { find_marks }
import ./grid { Direction }

// Draws a `K` on each spot of bare floor that the hook reaches from `@`.
fn reach_in(picture: Str) -> Text {
  [player] = find_marks(picture, '@') else panic("a picture has one player")
  walls = find_marks(picture, '#')
  var rows = picture.lines().map(row => copy row.bytes)
  for key in find_marks(picture, '.') + find_marks(picture, 'K') {
    rows[key.y][key.x] = if reaches(player, key, spot => not walls.has(spot)) { 'K' } else { '.' }
  }

  rows.map(row => row.utf8_lossy()).join("\n")
}

test "on open floor, the hook reaches 3 spots in a straight line" {
  picture = """
    .........
    ....K....
    ..KKKKK..
    ..KKKKK..
    .KKK@KKK.
    ..KKKKK..
    ..KKKKK..
    ....K....
    .........
    """
  expect reach_in(picture) == picture
}

test "a wall on the line stops the hook, but the line may graze its corner" {
  picture = """
    ...K...
    ...KKK.
    ..#KK..
    KKK@#..
    .KKKK..
    .KKKKK.
    ...K...
    """
  expect reach_in(picture) == picture
}

test "the hook can't squeeze between two walls that meet at a corner" {
  picture = """
    .......
    .K.....
    .KK#...
    KKK@#..
    .KKKK..
    .#KKKK.
    ...K...
    """
  expect reach_in(picture) == picture
  expect reach_in("@..\n..#\n.#.") == "@KK\nKK#\nK#."
}

test "however the walls stand, the hook never gets a key that they fence off from the player" {
  player = Spot { x: 0, y: 0 }
  key = Spot { x: each(-3..=3), y: each(-3..=3) }
  if not reaches(player, key, _ => true) { return }

  // Every choice of open spots in the rectangle that the two span.
  var layouts: List<List<Spot>> = [[]]
  for x in min(0, key.x)..=max(0, key.x) {
    for y in min(0, key.y)..=max(0, key.y) {
      layouts += layouts.map(open => open + [Spot { x, y }])
    }
  }

  for open in layouts {
    joined = graph.reachable([player], spot => {
      Direction.all.map(way => spot.step(way)).filter(next => next == key or open.has(next))
    })

    expect joined.has(key) or not reaches(player, key, spot => open.has(spot))
  }
}
