import ../cellar { Cellar, find_marks }
import ../gate { Gates }

test "a piece is content if it has no way to another, or to the key" {
  picture = "@.#..s\nss|...\nss|...\n..|...\n..#..."
  (cellar, slime) = (Cellar.new(picture), Slime.new(find_marks(picture, 's')))
  (player, light) = (Spot { x: 0, y: 0 }, Light.darkness())
  var gates = Gates.new(picture)
  gates.drop_nearest(player)
  (key, mood) = each(
    (Spot { x: 0, y: 4 }, Mood.lonely),
    (Spot { x: 2, y: 3 }, Mood.content),
    (Spot { x: 4, y: 3 }, Mood.content),
  )
  around = Surroundings { cellar, gates, light, player, dropped_key: key }
  body = slime.blob_at(Spot { x: 0, y: 1 })
  expect mood_of(body, light, scent_for(around, body, slime)) == mood
}
