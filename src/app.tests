import ./grid { Spot }
import ./helpers/bot { Chaser, Gatekeeper, Player }

// Only this file may reach into an App, so this sets one up for the other files' tests. It puts a
// game in the first cellar's place, so that must have that cellar's carrying size and time.
pub fn app_with(game: Game, phase: Phase) -> App { App { ..App.new(1, 1), game, phase } }

fn ready_app(number: CellarNumber = 1) -> App {
  var app = App.new(number, 1)
  app.go_on()
  app
}

fn App.play_to_end(edit self, take player: any Player) {
  while @phase is not :over {
    turn = player.next_turn(@game)
    if turn.toggles_hood { @toggle_hood() }
    if turn.gate_key == :drop { @drop_gate() }
    if turn.gate_key == :wind { @wind_gate() }
    if turn.holds_hook { @cast_hook() }
    if turn.step is some(direction) { @steer(direction) }
    if turn.holds_hook { @cast_hook() }
    @tick()
  }
}

test "the water waits for the first step, and during a pause" {
  var app = ready_app()
  app.tick()
  expect app.game.time_left() == 90s
  app.steer(:up)
  app.tick()
  app.pause()
  paused_at = app.game.player
  app.steer(:up)
  app.tick()
  expect app.game.time_left() == 89.9s and app.game.player == paused_at
  app.go_on()
  app.tick()
  expect app.game.time_left() == 89.8s
}

test "a key that repeats quickly gives one step in a tick, and one more after it's let go" {
  var app = ready_app()
  start = app.game.player
  for _ in 0..5 { app.steer(:up) }
  expect app.game.player.y == start.y - 1
  for _ in 0..5 { app.tick() }
  expect app.game.player.y == start.y - 2
}

test "of the keys that come too soon, the last is taken at the next tick" {
  var app = ready_app()
  start = app.game.player
  for direction in [Direction.up, :right, :left] { app.steer(direction) }
  app.tick()
  expect app.game.player == Spot { x: start.x - 1, y: start.y - 1 }
}

test "each escape leads to the next cellar, and the last to the first" {
  var app = ready_app()
  for next in [2, 3, 4, 5, 6, 7, 8, 1] {
    // Each cellar gets the player that levels.tests shows can win it. The gatekeeper sees the board
    // late, and loses about one try in twenty, so it may have a second.
    if app.game.gates.all.is_empty() {
      app.play_to_end(Chaser {})
    } else {
      app.play_to_end(Gatekeeper.new())
      if app.game.outcome is :drowned {
        app.go_on()
        app.play_to_end(Gatekeeper.new())
      }
    }

    expect app.game.outcome == :escaped
    app.go_on()
    expect app.number == next and app.phase == :ready and app.game.key is :swallowed(_)
  }
}

test "drowning leads to another try at the same cellar" {
  var app = ready_app(2)
  app.steer(:up)
  while app.phase is :playing { app.tick() }
  expect app.phase == :over and app.game.outcome == :drowned
  app.go_on()
  expect app.number == 2 and app.phase == :ready and app.game.time_left() == 90s
}

test "the slime behaves differently at each try" {
  var app = ready_app(), outlines = List<Set<Spot>>()
  for _ in 0..3 {
    app.steer(:right)
    for _ in 0..20 { app.tick() }
    expect not outlines.has(app.game.slime.cells)
    outlines.push(app.game.slime.cells)
    app.restart()
  }
}
