// The whole game with no terminal, for tests that type keys and read what's then drawn.
import extra/term_ui as ui
import extra/tui { Frame }
import ../app { App, CellarNumber, Phase, app_with }
import ../game { Game, tick_time, with_key_at }
import ../grid { Direction, Spot }
import ../levels { Level, levels }
import ../view
import ./bot { Player, Turn }

pub const hook_hint = "The key is in reach! Hook it with G!"

pub data Screen { app: App, session: ui.Session }

pub fn Screen.new(number: CellarNumber = 1, seed: Int = 1) -> Screen {
  Screen { app: App.new(number, seed), session: ui.Session.new((80, 24)) }
}

// The game takes the first cellar's place, so it must have that cellar's carrying size and time.
pub fn Screen.of(game: Game, phase: Phase) -> Screen {
  Screen { ..Screen.new(), app: app_with(game, phase) }
}

// A small cellar whose key drops below 9. The key is this far east and south of the player, and the
// picture's `K` is only slime.
pub fn Screen.with_key(picture: Str, east: Int, south: Int, phase: Phase = :playing) -> Screen {
  start = Game.new(Level { ..levels[0], picture }, 1)
  key_spot = Spot { x: start.player.x + east, y: start.player.y + south }
  Screen.of(with_key_at(start, key_spot), phase)
}

pub fn Screen.frame(edit self) -> Frame {
  @session.render((edit provider) => with ui.View = edit provider {
    view.show(edit @app, :true_color)
  })
}

// Types the keys with no time passing, and returns what's then on the screen.
pub fn Screen.type_at_once(edit self, keys: Str) -> Text {
  @session.send_keys(keys)
  @frame().text()
}

// Types the keys, lets a tick pass, and returns what's then on the screen.
pub fn Screen.type_keys(edit self, keys: Str) -> Text {
  @session.send_keys(keys)
  _ = @frame()
  @session.advance(tick_time)
  @frame().text()
}

// Holds a key down for a second, as a terminal reports that.
pub fn Screen.hold(edit self, key: Str) -> Text {
  for _ in 0..30 {
    @session.send_keys(key)
    @session.advance(33ms)
    _ = @frame()
  }

  @frame().text()
}

pub fn Screen.wait(edit self, time: Duration) -> Text {
  for _ in 0..time.ms() / tick_time.ms() { _ = @type_keys("") }
  @frame().text()
}

// Types the player's next turn, as `type_keys` does.
pub fn Screen.take_turn(edit self, edit player: any Player) -> Text {
  @type_keys(keys_for(player.next_turn(@app.game)))
}

// Has the player type until the cellar is over, and returns what's then on the screen.
pub fn Screen.play_to_end(edit self, take player: any Player) -> Text {
  while @app.phase is not :over { _ = @take_turn(edit player) }
  @frame().text()
}

fn keys_for(turn: Turn) -> Text {
  hood = if turn.toggles_hood { " " } else { "" }
  gate_key = if turn.gate_key == :drop { "e" } else if turn.gate_key == :wind { "f" } else { "" }
  hook = if turn.holds_hook { "g" } else { "" }
  step = turn.step.map(direction => letter_for(direction)) else ""
  "{hood}{gate_key}{hook}{step}{hook}"
}

table letter_for(direction: Direction) -> Str {
  :up    => "w"
  :down  => "s"
  :left  => "a"
  :right => "d"
}

// Every key of the game but Esc, as a terminal sends it.
pub fn game_keys() -> List<Text> {
  ["\x1b[A", "\x1b[B", "\x1b[C", "\x1b[D"].map(key => "{key}")
    + "wasdhjklefgpqrynWASDHJKLEFGPQRYN \r".char_list().map(key => "{key}")
}
