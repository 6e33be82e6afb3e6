import ./cellar { find_marks }

// Draws a `K` on each spot of bare floor that the hook reaches from `@`.
fn reach_in(picture: Str) -> Text {
  [player] = find_marks(picture, '@') else panic("a picture has one player")
  walls = find_marks(picture, '#')
  var rows = picture.lines().map(row => copy row.bytes)
  for key in find_marks(picture, '.') + find_marks(picture, 'K') {
    rows[key.y][key.x] = if reaches(player, key, spot => not walls.has(spot)) { 'K' } else { '.' }
  }

  rows.map(row => row.utf8_lossy()).join("\n")
}

test "on open floor, the hook reaches 3 spots in a straight line" {
  picture = """
    .........
    ....K....
    ..KKKKK..
    ..KKKKK..
    .KKK@KKK.
    ..KKKKK..
    ..KKKKK..
    ....K....
    .........
    """
  expect reach_in(picture) == picture
}

test "a wall on the line stops the hook, but the line may graze its corner" {
  picture = """
    ...K...
    ...KKK.
    ..#KK..
    KKK@#..
    .KKKK..
    .KKKKK.
    ...K...
    """
  expect reach_in(picture) == picture
}

test "the hook can't squeeze between two walls that meet at a corner" {
  picture = """
    .......
    .K.....
    .KK#...
    KKK@#..
    .KKKK..
    .#KKKK.
    ...K...
    """
  expect reach_in(picture) == picture
  expect reach_in("@..\n..#\n.#.") == "@KK\nKK#\nK#."
}
