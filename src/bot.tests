// Players for the tests. The plain one runs straight at the key and then at the door.
import random { Rng }
import ./game { Game }
import ./grid { Direction, Spot }

// Returns the first step of a shortest way to the goal, around the slime if there's one.
pub fn next_step(game: Game) -> Direction? {
  door = game.cellar.tiles.spots().first_where(spot => game.cellar.tile(spot) is :door)
  goal = try (game.key.spot() else door)
  step_toward(game, goal, avoids_slime: true) else step_toward(game, goal, avoids_slime: false)
}

fn step_toward(game: Game, goal: Spot, avoids_slime: Bool) -> Direction? {
  var seen = Set.of([goal]), done = 0
  while done < seen.size {
    spot = seen.key_at(done)
    for direction in Direction.all {
      if game.player.step(direction) == spot { return direction }
      next = spot.step(direction)
      is_blocked = avoids_slime and game.slime.has(next)
      if game.cellar.tile(next) is :floor and not is_blocked { seen.add(next) }
    }

    done += 1
  }

  none
}

// A player who harries the slime, but also dashes off, stands about and fiddles with the hood. It
// never takes the key, so the slime keeps dropping and swallowing it until the water wins.
pub type Fidget { rng: Rng, whim: Whim = :chase }

type Whim = chase | dash(Direction) | stand

pub fn Fidget.new(seed: Int) -> Fidget { Fidget { rng: random.stream(seed, 2) } }

// Does what the player does between two ticks.
pub fn Fidget.act(edit self, edit game: Game) {
  if @rng.chance(0.15) {
    @whim = match @rng.below(8) {
      0 => :stand
      1 | 2 => :dash(Direction.all[@rng.below(4)])
      else => :chase
    }
  }

  if @rng.chance(if game.is_hooded { 0.1 } else { 0.02 }) { game.toggle_hood() }
  direction = match @whim {
    :chase => next_step(game) else return
    :dash(way) => way
    :stand => return
  }

  if game.key != :dropped(game.player.step(direction)) { game.walk(direction) }
}
