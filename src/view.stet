// What the screen shows, and what each key does.
import extra/term_ui as ui
import extra/tui { Frame, Key }
import ./app { App }
import ./board
import ./cards
import ./game { tick_time }
import ./grid { Direction }
import ./hud

// This runs again after every key or timer, so it changes the state only inside a handler.
pub fn show(edit app: App) {
  ui.with_size((columns, rows) => {
    if columns < hud.width or rows < rows_needed(app) {
      ui.text("Make the terminal at least {hud.width} by {rows_needed(app)}, or press Q to quit.")

      // Nobody should drown in a cellar that they can't see.
      app.pause()
    } else {
      ui.canvas((edit frame) => draw(edit frame, app))
    }
  })

  if app.phase is :playing and ui.every("tick", tick_time) { app.tick() }
  ui.intercept_keys(event => {
    match event {
      :key(key, :plain) => press(edit app, lower_case(key))
      // This is how Esc arrives if another key follows it at once. But it may be a shortcut for
      // leaving the window, so it mustn't resume.
      :key(_, :alt) => app.pause()
      else => return false
    }

    true
  })
}

fn rows_needed(app: App) -> Int {
  hud.rows_above + app.game.cellar.tiles.height + hud.rows_below
}

fn draw(edit frame: Frame, app: App) {
  tiles = app.game.cellar.tiles
  top = (frame.rows - rows_needed(app)) / 2
  board_left = (frame.columns - tiles.width * board.columns_per_spot) / 2
  board.draw(edit frame, board_left, top + hud.rows_above, app.game)
  hud.draw(edit frame, (frame.columns - hud.width) / 2, top, tiles.height, app)
  cards.draw(edit frame, app)
}

// Caps Lock makes no difference.
fn lower_case(key: Key) -> Key {
  if key is :char(letter) { :char(letter.lower_ascii()) } else { key }
}

// Q and R lie beside WASD, so in the middle of play they only pause.
fn press(edit app: App, key: Key) {
  // In a pause, no key does anything but resume, restart or quit.
  claim if old app.phase is :paused {
    match key {
      :enter | :escape | :char('p') => app.phase is :playing and identical(app.game, old app.game)
      :char('r') => app.phase is :ready and app.number == old app.number
      else => identical(app, old app)
    }
  }

  // No one key throws away a game that's being played, or costs it any time.
  claim if old app.phase is :playing {
    app.phase is :playing | :paused | :over and app.game.ticks_left == old app.game.ticks_left
  }

  // It takes a Y to quit from a cellar, or to restart one that's under way.
  claim if key != :char('y') and old app.phase is :ready | :playing | :paused {
    ui.quit never called and app.game.ticks_left == old app.game.ticks_left
  }

  // Q quits except in the middle of play, and no other key does.
  claim if key == :char('q') and old app.phase is not :playing {
    ui.quit called
  } else {
    ui.quit never called
  }

  // An ending stays until the player goes on with Enter, or replays the same cellar with R.
  claim if old app.phase is :over {
    match key {
      :enter => app.phase is :ready
      :char('r') => app.phase is :ready and app.number == old app.number
      else => identical(app, old app)
    }
  }

  // Within a game, only Space hoods or opens the lantern.
  claim if key is not :char(' ' | 'r') and old app.phase is not :over {
    app.game.is_hooded == old app.game.is_hooded
  }

  match key {
    :char('p' | 'q' | 'r') | :escape if app.phase is :playing => app.pause()
    :char('p') | :escape if app.phase is :paused => app.go_on()
    :char('q') => ui.quit()
    :char('r') => app.restart()
    :char(' ') => app.toggle_hood()
    :enter => app.go_on()
    else => if direction_for(key) is some(direction) { app.steer(direction) }
  }
}

fn direction_for(key: Key) -> Direction? {
  match key {
    :up | :char('w' | 'k') => :up
    :down | :char('s' | 'j') => :down
    :left | :char('a' | 'h') => :left
    :right | :char('d' | 'l') => :right
    else => none
  }
}
