// What the screen shows, and what each key does.
import extra/term_ui as ui
import extra/tui { Key }
import ./board
import ./game { Game, tick_time }
import ./grid { Direction }

// This runs again after every key or timer, so it changes the state only inside a handler.
pub fn show(edit game: Game) {
  ui.label("{key_status(game)}   Water {clock(game.time_left())}", align: :center)
  ui.canvas((edit frame) => {
    column = (frame.columns - game.cellar.tiles.width * board.columns_per_spot) / 2
    board.draw(edit frame, column, (frame.rows - game.cellar.tiles.height) / 2, game)
  })

  ui.label("arrows move   Space hood   Q quit", align: :center)

  if ui.every("tick", tick_time) { game.tick() }
  ui.intercept_keys(event => {
    :key(key, :plain) = event else return false
    press(edit game, lower_case(key))
    true
  })
}

fn key_status(game: Game) -> Text {
  if game.outcome is :escaped { return "You escaped!" }
  if game.outcome is :drowned { return "You drowned" }
  match game.key {
    :swallowed(at) => "Key's blob {game.slime.blob_at(at).size}   drops below {game.carry_size}"
    :dropped(_) => "The key is loose!"
    :held => "You have the key"
  }
}

// Rounds up, so that 0:00 means that it's over.
fn clock(time: Duration) -> Text {
  seconds = time.ms().ceil_div(1000)
  "{seconds / 60}:{(seconds % 60).zero_pad(2)}"
}

// Caps Lock makes no difference.
fn lower_case(key: Key) -> Key {
  if key is :char(letter) { :char(letter.lower_ascii()) } else { key }
}

fn press(edit game: Game, key: Key) {
  if direction_for(key) is some(direction) { game.walk(direction) }
  if key is :char(' ') { game.toggle_hood() }
  if key is :char('q') { ui.quit() }
}

fn direction_for(key: Key) -> Direction? {
  match key {
    :up | :char('w' | 'k') => :up
    :down | :char('s' | 'j') => :down
    :left | :char('a' | 'h') => :left
    :right | :char('d' | 'l') => :right
    else => none
  }
}
