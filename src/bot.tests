// A plain player for the tests, who runs straight at the key and then at the door.
import ./game { Game }
import ./grid { Direction, Spot }

// Returns the first step of a shortest way to the goal, around the slime if there's one.
pub fn next_step(game: Game) -> Direction? {
  door = game.cellar.tiles.spots().first_where(spot => game.cellar.tile(spot) is :door)
  goal = try (game.key.spot() else door)
  step_toward(game, goal, avoids_slime: true) else step_toward(game, goal, avoids_slime: false)
}

fn step_toward(game: Game, goal: Spot, avoids_slime: Bool) -> Direction? {
  var seen = Set.of([goal]), done = 0
  while done < seen.size {
    spot = seen.key_at(done)
    for direction in Direction.all {
      if game.player.step(direction) == spot { return direction }
      next = spot.step(direction)
      is_blocked = avoids_slime and game.slime.has(next)
      if game.cellar.tile(next) is :floor and not is_blocked { seen.add(next) }
    }

    done += 1
  }

  none
}
