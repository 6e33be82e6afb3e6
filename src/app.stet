// A run through the cellars: which one is being played, whether its time is running, and how the
// player's keys become steps.
import random { Rng }
import ./game { Game, tick_time }
import ./grid { Direction, touches }
import ./levels { levels }

pub type CellarNumber = Int where 1 <= it <= levels.size, "there's no such cellar"

pub type Phase =
  // The instructions are showing.
  | title
  // The cellar is showing, and waits for the player's first step.
  | ready
  | playing
  | paused
  // The player has escaped or drowned.
  | over

// What the player may be asked to confirm.
pub type Question = quit | restart

pub type App {
  pub readonly number: CellarNumber,
  pub readonly game: Game,
  pub readonly phase: Phase = :title,
  // This is asked over a cellar that's paused or ready.
  pub readonly question: Question? = none,
  has_stepped: Bool = false,
  next_step: Direction? = none,
  seeds: Rng,
}
  claim (@phase is :over) == (@game.outcome is not :undecided)

  // The game has the carrying size and the time of the cellar that it's said to be.
  claim @game.carry_size == levels[@number - 1].carry_size
  claim @game.flood_ticks == levels[@number - 1].flood_time.ms() / tick_time.ms()

  // The water hasn't begun to rise before play does, and no step is saved up for later.
  claim if @phase is :title | :ready { @game.ticks_left == @game.flood_ticks and not @has_stepped }
  claim if @phase is :title | :ready | :paused { @next_step is none }

  // The water never rises behind a question, and only a cellar that's under way asks to restart.
  claim if @question is not none { @phase is :ready | :paused }
  claim if @question == :restart { @phase is :paused }

  // Nothing in the cellar changes until a question is answered.
  claim every method {
    if @question is not none { identical(@game, old @game) }
  }

  // Nothing but a step starts play.
  claim every method {
    if old @phase is not :playing | :paused and @phase is :playing | :paused { @has_stepped }
  }

  // Only an escape leads to another cellar.
  claim every method { @number == old @number or old @game.outcome is :escaped }

  // A game that's paused or over stays just as it is, until a new one takes its place.
  claim every method {
    if old @phase is :paused | :over and @phase is not :ready { identical(@game, old @game) }
  }

  // Within a game, the player takes one step at most, and then no more until a tick has passed.
  claim every method {
    may_step = @game.ticks_left < old @game.ticks_left or not old @has_stepped
    @phase is :ready
      or if @game.player == old @game.player {
        may_step or @has_stepped
      } else {
        may_step and @has_stepped and touches(old @game.player, @game.player)
      }
  }

pub fn App.new(number: CellarNumber, seed: Int) -> App {
  App { number, game: Game.new(levels[number - 1], seed), seeds: random.stream(seed, 1) }
}

pub fn App.cellar_name(self) -> Text { levels[@number - 1].name }

pub fn App.is_last_cellar(self) -> Bool { @number == levels.size }

// Whether the player can run, and work the hood.
fn App.has_control(self) -> Bool { @phase is :ready | :playing and @question is none }

// The player takes one step in each tick, so a keyboard that repeats faster runs no faster. The
// first is taken at once, and the last of any others waits for the next tick.
pub fn App.steer(edit self, direction: Direction) {
  claim @game.is_hooded == old @game.is_hooded
  claim if old @phase is :ready | :playing and old @question is none {
    @phase is :playing | :over
      and @number == old @number
      and @game.ticks_left == old @game.ticks_left
  } else {
    identical(self, old self)
  }

  // A step that's due is taken, whether it moves the player, snatches the key or opens the door.
  claim if old @phase is :ready | :playing and old @question is none and not old @has_stepped {
    ahead = (old @game.player).step(direction)
    is_clear = @game.cellar.tile(ahead) is :floor and not @game.slime.has(ahead)
    (@game.player == ahead) == (is_clear and not (old @game).is_shut(ahead))
      and (@game.key is :held) == (old @game.key is :held or old @game.key == :dropped(ahead))
      and (@game.outcome is :escaped) == (@game.key is :held and @game.cellar.tile(ahead) is :door)
  }

  if not @has_control() { return }
  @phase = :playing
  if @has_stepped {
    @next_step = direction
    return
  }

  @has_stepped = true
  @game.walk(direction)
  if @game.outcome is not :undecided { @phase = :over }
}

// No time has passed, and nothing has moved.
spec fn is_at_a_standstill(before: Game, after: Game) -> Bool {
  is_at_a_standstill_but_for_key(before, after) and after.key == before.key
}

spec fn is_at_a_standstill_but_for_key(before: Game, after: Game) -> Bool {
  after.ticks_left == before.ticks_left
    and after.player == before.player
    and identical(after.slime, before.slime)
}

pub fn App.toggle_hood(edit self) {
  claim if old @phase is :ready | :playing and old @question is none {
    @phase == old @phase and @game.is_hooded != old @game.is_hooded
  } else {
    identical(self, old self)
  }

  claim is_at_a_standstill(old @game, @game)

  if @has_control() { @game.toggle_hood() }
}

// The gates wait for the first step, as the water does.
pub fn App.drop_gate(edit self) {
  claim if old @phase is not :playing { identical(self, old self) }
  claim is_at_a_standstill(old @game, @game)

  if @phase is :playing { @game.drop_gate() }
}

pub fn App.wind_gate(edit self) {
  claim if old @phase is not :playing { identical(self, old self) }
  claim is_at_a_standstill(old @game, @game)

  if @phase is :playing { @game.wind_gate() }
}

// The hook waits for the first step too.
pub fn App.cast_hook(edit self) {
  claim if old @phase is :playing and (old @game).can_hook() {
    @game.key is :held
  } else {
    identical(self, old self)
  }

  // It costs no time and no step, and moves nothing but the key.
  claim identical(self, App { ..old self, game: @game })
  claim is_at_a_standstill_but_for_key(old @game, @game)

  if @phase is :playing { @game.cast_hook() }
}

pub fn App.tick(edit self) {
  claim @game.is_hooded == old @game.is_hooded

  // The water and the slime wait while the game isn't being played.
  claim if old @phase is not :playing { identical(self, old self) }
  claim if old @phase is :playing {
    @phase is :playing | :over and @game.ticks_left == old @game.ticks_left - 1
  }

  if @phase is not :playing { return }
  @game.tick()
  if @game.outcome is not :undecided { @phase = :over }
  @has_stepped = false
  if @next_step.take() is some(direction) { @steer(direction) }
}

pub fn App.pause(edit self) {
  claim @phase == if old @phase is :playing { :paused } else { old @phase }
  claim identical(@game, old @game)

  if @phase is :playing { (@phase, @next_step) = (:paused, none) }
}

// Pauses the game for a question, which takes the place of any other.
pub fn App.ask(edit self, question: Question) {
  proved require @phase is :playing | :paused or (@phase is :ready and question is :quit)

  @pause()
  @question = question
}

// Goes on from whatever is being shown, which answers a question with no. After the last cellar,
// that's to the first again.
pub fn App.go_on(edit self) {
  claim @number
    == if old @game.outcome is :escaped { old @number % levels.size + 1 } else { old @number }
  claim @phase == if old @phase is :playing | :paused { :playing } else { :ready }
  claim old @phase is :over or identical(@game, old @game)
  claim @question is none

  @question = none
  match @phase {
    :title => @phase = :ready
    :paused => @phase = :playing
    :ready | :playing => {}
    :over if @game.outcome is :drowned => @restart()
    :over => @enter(if @is_last_cellar() { 1 } else { @number + 1 })
  }
}

pub fn App.restart(edit self) {
  claim @number == old @number and @phase is :ready and @question is none

  @enter(@number)
}

fn App.enter(edit self, number: CellarNumber) {
  proved require number == @number or @game.outcome is :escaped

  seed = @seeds.below(Int.max_value())
  self = App { ..App.new(number, seed), phase: :ready }
}
