// A run through the cellars: which one is being played, whether its time is running, and how the
// player's keys become steps.
import random { Rng }
import ./game { Game }
import ./grid { Direction }
import ./levels { levels }

pub type CellarNumber = Int where 1 <= it <= levels.size, "there's no such cellar"

pub type Phase =
  // The instructions are showing.
  | title
  // The cellar is showing, and waits for the player's first step.
  | ready
  | playing
  | paused
  // The player has escaped or drowned.
  | over

pub type App {
  pub readonly number: CellarNumber,
  pub readonly game: Game,
  pub readonly phase: Phase = :title,
  has_stepped: Bool = false,
  next_step: Direction? = none,
  seeds: Rng,
}

pub fn App.new(number: CellarNumber, seed: Int) -> App {
  App { number, game: Game.new(levels[number - 1], seed), seeds: random.stream(seed, 1) }
}

pub fn App.cellar_name(self) -> Text { levels[@number - 1].name }

pub fn App.is_last_cellar(self) -> Bool { @number == levels.size }

// The player takes one step in each tick, so a keyboard that repeats faster runs no faster. The
// first is taken at once, and the last of any others waits for the next tick.
pub fn App.steer(edit self, direction: Direction) {
  if @phase is :ready { @phase = :playing }
  if @phase is not :playing { return }
  if @has_stepped {
    @next_step = direction
    return
  }

  @has_stepped = true
  @game.walk(direction)
  if @game.outcome is not :undecided { @phase = :over }
}

pub fn App.toggle_hood(edit self) {
  if @phase is :ready | :playing { @game.toggle_hood() }
}

pub fn App.tick(edit self) {
  // The water and the slime wait while the game isn't being played.
  claim if old @phase is not :playing { identical(self, old self) }

  if @phase is not :playing { return }
  @game.tick()
  if @game.outcome is not :undecided { @phase = :over }
  @has_stepped = false
  if @next_step.take() is some(direction) { @steer(direction) }
}

pub fn App.pause(edit self) {
  if @phase is :playing { (@phase, @next_step) = (:paused, none) }
}

// Goes on from whatever is being shown. After the last cellar, that's to the first again.
pub fn App.go_on(edit self) {
  match @phase {
    :title => @phase = :ready
    :ready | :paused => @phase = :playing
    :playing => {}
    :over if @game.outcome is :drowned => @restart()
    :over => @enter(if @is_last_cellar() { 1 } else { @number + 1 })
  }
}

pub fn App.restart(edit self) { @enter(@number) }

fn App.enter(edit self, number: CellarNumber) {
  seed = @seeds.below(Int.max_value())
  self = App { ..App.new(number, seed), phase: :ready }
}
