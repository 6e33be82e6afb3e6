// Players for the tests. The plain one runs straight at the key and then at the door.
import random { Rng }
import ./game { Game }
import ./grid { Direction, Spot }

// Returns the first step of a shortest way to the goal, around the slime if there's one.
pub fn next_step(game: Game) -> Direction? {
  door = game.cellar.tiles.spots().first_where(spot => game.cellar.tile(spot) is :door)
  goal = try (game.key.spot() else door)
  step_toward(game, goal, avoids_slime: true) else step_toward(game, goal, avoids_slime: false)
}

fn step_toward(game: Game, goal: Spot, avoids_slime: Bool) -> Direction? {
  var seen = Set.of([goal]), done = 0
  while done < seen.size {
    spot = seen.key_at(done)
    for direction in Direction.all {
      if game.player.step(direction) == spot { return direction }
      next = spot.step(direction)
      is_blocked = avoids_slime and game.slime.has(next)
      if game.cellar.tile(next) is :floor and not is_blocked { seen.add(next) }
    }

    done += 1
  }

  none
}

// A player who harries the slime, but also dashes off, stands about and fiddles with the hood. It
// never takes the key, so the slime keeps dropping and swallowing it until the water wins.
pub type Fidget { rng: Rng, whim: Whim = :chase }

type Whim = chase | dash(Direction) | stand

pub fn Fidget.new(seed: Int) -> Fidget { Fidget { rng: random.stream(seed, 2) } }

// What a player does between two ticks.
pub data Turn { toggles_hood: Bool, step: Direction? }

pub fn Fidget.next_turn(edit self, game: Game) -> Turn {
  if @rng.chance(0.15) {
    @whim = match @rng.below(8) {
      0 => :stand
      1 | 2 => :dash(Direction.all[@rng.below(4)])
      else => :chase
    }
  }

  toggles_hood = @rng.chance(if game.is_hooded { 0.1 } else { 0.02 })
  step: Direction? = match @whim {
    :chase => next_step(game)
    :dash(way) => way
    :stand => none
  }

  would_snatch = step is some(way) and game.key == :dropped(game.player.step(way))
  Turn { toggles_hood, step: if would_snatch { none } else { step } }
}

pub fn Fidget.act(edit self, edit game: Game) {
  turn = @next_turn(game)
  if turn.toggles_hood { game.toggle_hood() }
  if turn.step is some(direction) { game.walk(direction) }
}
