// Players for the tests. Each is a Player, whose turns can be played on a game or typed.
import random { Rng }
import ../game { Game }
import ../grid { Direction, Spot }
import ../slime { Slime }

pub trait Player { next_turn(edit self, game: Game) -> Turn }

pub type GateKey = drop | wind

// What a player does between two ticks, in this order.
pub data Turn {
  toggles_hood: Bool = false,
  gate_key: GateKey? = none,
  // G is held down, so the hook is cast both before the step and after it.
  holds_hook: Bool = false,
  step: Direction? = none,
}

pub fn Turn.play(self, edit game: Game) {
  if @toggles_hood { game.toggle_hood() }
  if @gate_key == :drop { game.drop_gate() }
  if @gate_key == :wind { game.wind_gate() }
  if @holds_hook { game.cast_hook() }
  if @step is some(direction) { game.walk(direction) }
  if @holds_hook { game.cast_hook() }
}

// A player who runs straight at the key, and then at the door.
pub data Chaser {}

pub Chaser is Player {
  fn next_turn(edit self, game: Game) -> Turn { Turn { step: next_step(game) } }
}

// A chaser who holds G, and so turns to the door as soon as the key is in reach.
pub data Angler {}

pub Angler is Player {
  fn next_turn(edit self, game: Game) -> Turn {
    var hooked = copy game
    hooked.cast_hook()
    Turn { holds_hook: true, step: next_step(hooked) }
  }
}

// A chaser who also works the gates. It sees the board 0.3 seconds
// late, and knows only what it has pressed since.
pub type Gatekeeper { sights: Deque<Game> }

const ticks_late = 3

pub fn Gatekeeper.new() -> Gatekeeper { Gatekeeper { sights: Deque() } }

pub Gatekeeper is Player {
  fn next_turn(edit self, game: Game) -> Turn {
    @sights.push_back(game)
    if @sights.size > ticks_late + 1 { _ = @sights.pop_front() }
    turn = Turn { gate_key: gate_key_for(@sights[0]), step: next_step(@sights[0]) }
    for i in 0..@sights.size { turn.play(edit @sights[i]) }
    turn
  }
}

// It drops the gate when that would leave the key in a piece that's about small enough. It winds it
// up again unless there's a dropped key to run for.
fn gate_key_for(game: Game) -> GateKey? {
  gate = game.gates.all[try game.gates.in_reach(game.player)]
  if gate.state is not :open {
    can_snatch = game.key is :dropped(at) and clear_step_toward(game, at) is not none
    return if can_snatch { none } else { :wind }
  }

  :swallowed(at) = game.key else return none
  cut = Slime.new(game.slime.cells.keys().filter(cell => not gate.spots.has(cell)))
  is_straddled = cut.cells.size < game.slime.cells.size
  if is_straddled and 0 < cut.blob_at(at).size < game.carry_size + 4 { :drop } else { none }
}

// A player who harries the slime, but also dashes off, stands about and fiddles with the hood and
// the gates. It never takes the key, so the slime keeps dropping and swallowing it until the water
// wins.
pub type Fidget { rng: Rng, whim: Whim = :chase }

type Whim = chase | dash(Direction) | stand

pub fn Fidget.new(seed: Int) -> Fidget { Fidget { rng: random.stream(seed, 2) } }

pub Fidget is Player {
  fn next_turn(edit self, game: Game) -> Turn {
    if @rng.chance(0.15) {
      @whim = match @rng.below(8) {
        0 => :stand
        1 | 2 => :dash(Direction.all[@rng.below(4)])
        else => :chase
      }
    }

    toggles_hood = @rng.chance(if game.is_hooded { 0.1 } else { 0.02 })
    step: Direction? = match @whim {
      :chase => next_step(game)
      :dash(way) => way
      :stand => none
    }

    would_snatch = step is some(way) and game.key == :dropped(game.player.step(way))
    Turn { toggles_hood, gate_key: @gate_key(game), step: if would_snatch { none } else { step } }
  }
}

fn Fidget.gate_key(edit self, game: Game) -> GateKey? {
  gate = game.gates.all[try game.gates.in_reach(game.player)]
  is_straddled = gate.spots.any(spot => game.slime.has(spot))
  if gate_key_for(game) == :drop or @rng.chance(if is_straddled { 0.05 } else { 0.01 }) {
    return :drop
  }

  if @rng.chance(0.1) { :wind } else { none }
}

// Returns the first step of a shortest way to the key, or else to the door, around the slime and
// the shut gates if there's one.
fn next_step(game: Game) -> Direction? {
  door = game.cellar.tiles.spots().first_where(spot => game.cellar.tile(spot) is :door)
  goal = try (game.key.spot() else door)
  clear_step_toward(game, goal)
    else step_toward(game, goal, spot => game.is_shut(spot))
    else step_toward(game, goal, _ => false)
}

fn clear_step_toward(game: Game, goal: Spot) -> Direction? {
  step_toward(game, goal, spot => game.slime.has(spot) or game.is_shut(spot))
}

fn step_toward(game: Game, goal: Spot, is_blocked: fn(Spot) -> Bool) -> Direction? {
  var seen = Set.of([goal]), done = 0
  while done < seen.size {
    spot = seen.key_at(done)
    for direction in Direction.all {
      if game.player.step(direction) == spot { return direction }
      next = spot.step(direction)
      if game.cellar.tile(next) is :floor and not is_blocked(next) { seen.add(next) }
    }

    done += 1
  }

  none
}
