// What the screen shows, and what each key does.
import extra/term_ui as ui
import extra/tui { Key }
import ./app { App }
import ./board
import ./cards
import ./game { Game, tick_time }
import ./grid { Direction }

// This runs again after every key or timer, so it changes the state only inside a handler.
pub fn show(edit app: App) {
  ui.label(
    "{app.cellar_name()}   {key_status(app.game)}   Water {clock(app.game.time_left())}",
    align: :center,
  )
  ui.canvas((edit frame) => {
    tiles = app.game.cellar.tiles
    column = (frame.columns - tiles.width * board.columns_per_spot) / 2
    board.draw(edit frame, column, (frame.rows - tiles.height) / 2, app.game)
    cards.draw(edit frame, app)
  })

  ui.label("arrows or WASD run   Space hood the lantern   P pause   Q quit", align: :center)

  if app.phase is :playing and ui.every("tick", tick_time) { app.tick() }
  ui.intercept_keys(event => {
    :key(key, :plain) = event else return false
    press(edit app, lower_case(key))
    true
  })
}

fn key_status(game: Game) -> Text {
  match game.key {
    :swallowed(at) => "Key's blob {game.slime.blob_at(at).size}   drops below {game.carry_size}"
    :dropped(_) => "The key is loose!"
    :held => "You have the key"
  }
}

// Rounds up, so that 0:00 means that it's over.
fn clock(time: Duration) -> Text {
  seconds = time.ms().ceil_div(1000)
  "{seconds / 60}:{(seconds % 60).zero_pad(2)}"
}

// Caps Lock makes no difference.
fn lower_case(key: Key) -> Key {
  if key is :char(letter) { :char(letter.lower_ascii()) } else { key }
}

// Q and R lie beside WASD, so in the middle of play they only pause.
fn press(edit app: App, key: Key) {
  match key {
    :char('p' | 'q' | 'r') | :escape if app.phase is :playing => app.pause()
    :char('p') | :escape if app.phase is :paused => app.go_on()
    :char('q') => ui.quit()
    :char('r') => app.restart()
    :char(' ') => app.toggle_hood()
    :enter => app.go_on()
    else => if direction_for(key) is some(direction) { app.steer(direction) }
  }
}

fn direction_for(key: Key) -> Direction? {
  match key {
    :up | :char('w' | 'k') => :up
    :down | :char('s' | 'j') => :down
    :left | :char('a' | 'h') => :left
    :right | :char('d' | 'l') => :right
    else => none
  }
}
