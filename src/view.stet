// What the screen shows, and what each key does.
import colors { ColorSupport }
import extra/term_ui as ui
import extra/tui { Event, Frame, Key }
import ./app { App }
import ./board
import ./cards
import ./game { tick_time }
import ./grid { Direction }
import ./hud

// This runs again after every key or timer, so it changes the state only inside a handler.
pub fn show(edit app: App, palette: ColorSupport) {
  var is_too_small = false
  ui.with_size((columns, rows) => {
    is_too_small = columns < hud.width or rows < rows_needed(app)
    if is_too_small {
      ui.text("Make the terminal at least {hud.width} by {rows_needed(app)}, or press Q to quit.")

      // Nobody should drown in a cellar that they can't see.
      app.pause()
    } else {
      ui.canvas((edit frame) => draw(edit frame, app, palette))
    }
  })

  if app.phase is :playing and ui.every("tick", tick_time) { app.tick() }
  ui.intercept_keys(event => handle(edit app, event, is_too_small))
}

fn rows_needed(app: App) -> Int {
  hud.rows_above + app.game.cellar.tiles.height + hud.rows_below(app.game)
}

fn draw(edit frame: Frame, app: App, palette: ColorSupport) {
  tiles = app.game.cellar.tiles
  top = (frame.rows - rows_needed(app)) / 2
  board_left = (frame.columns - tiles.width * board.columns_per_spot) / 2
  board.draw(edit frame, board_left, top + hud.rows_above, app.game, palette)
  hud.draw(edit frame, (frame.columns - hud.width) / 2, top, tiles.height, app)
  cards.draw(edit frame, app)
}

// Returns false for an event that's left to the library, such as Ctrl-C.
fn handle(edit app: App, event: Event, is_too_small: Bool) -> Bool {
  // While the game can't be seen, Q quits at once and nothing else happens.
  claim if is_too_small { identical(app, old app) }
  claim if is_too_small {
    if event is :key(:char('q' | 'Q'), :plain) { ui.quit called } else { ui.quit never called }
  }

  // A key with Alt or another modifier may pause, but never resumes, quits or answers a question.
  claim if event is not :key(_, :plain) {
    ui.quit never called
      and identical(app.game, old app.game)
      and app.question == old app.question
      and (app.phase == old app.phase or app.phase is :paused)
  }

  match event {
    :key(:char('q' | 'Q'), :plain) if is_too_small => ui.quit()
    _ if is_too_small => return false
    :key(key, :plain) => press(edit app, lower_case(key))
    // This is how Esc arrives if another key follows it at once. But it may be a shortcut for
    // leaving the window, so it mustn't resume.
    :key(_, :alt) => app.pause()
    else => return false
  }

  true
}

// Caps Lock makes no difference.
fn lower_case(key: Key) -> Key {
  if key is :char(letter) { :char(letter.lower_ascii()) } else { key }
}

// Q and R lie beside WASD, and a key that's held repeats. So in a cellar they only ask, and it
// takes another key to say yes.
fn press(edit app: App, key: Key) {
  // Quitting and restarting:

  // Q quits from the title or an ending, Y quits when that's the question, and no other key does.
  claim if (key == :char('q') and old app.phase is :title | :over)
      or (key == :char('y') and old app.question == :quit) {
    ui.quit called
  } else {
    ui.quit never called
  }

  // It takes a Y to quit from a cellar, or to restart one that's under way.
  claim if key != :char('y') and old app.phase is :ready | :playing | :paused {
    ui.quit never called and app.game.ticks_left == old app.game.ticks_left
  }

  // No one key throws away a game that's being played, or costs it any time.
  claim if old app.phase is :playing {
    app.phase is :playing | :paused | :over and app.game.ticks_left == old app.game.ticks_left
  }

  // Questions:

  // In a cellar Q asks to quit, and once it's under way R asks to restart. No other key asks.
  claim match key {
    :char('q') if old app.phase is :ready | :playing | :paused => app.question == :quit
    :char('r') if old app.phase is :playing | :paused => app.question == :restart
    else => app.question is none or app.question == old app.question
  }

  // A question stays until it's answered. A no goes back to play, or to the wait for a first step.
  claim if old app.question is some(question) {
    match key {
      :char('y') if question is :restart =>
        app.phase is :ready and app.number == old app.number and app.question is none
      :enter | :escape | :char('n' | 'p') => app.question is none
        and identical(app.game, old app.game)
        and app.phase == if old app.phase is :ready { :ready } else { :playing }
      :char('q' | 'r') => app.question is not none and identical(app.game, old app.game)
      else => identical(app, old app)
    }
  }

  // Without a question, Y and N do nothing.
  claim if key is :char('y' | 'n') and old app.question is none { identical(app, old app) }

  // Pauses and endings:

  // In a pause, no key does anything but resume or ask.
  claim if old app.phase is :paused and old app.question is none {
    match key {
      :enter | :escape | :char('p') => app.phase is :playing and identical(app.game, old app.game)
      :char('q' | 'r') => identical(app.game, old app.game)
      else => identical(app, old app)
    }
  }

  // An ending stays until the player goes on with Enter, or replays the same cellar with R.
  claim if old app.phase is :over {
    match key {
      :enter => app.phase is :ready
      :char('r') => app.phase is :ready and app.number == old app.number
      else => identical(app, old app)
    }
  }

  // The hood, the gates and the hook:

  // Within a game, only Space hoods or opens the lantern.
  claim if key is not :char(' ' | 'r' | 'y') and old app.phase is not :over {
    app.game.is_hooded == old app.game.is_hooded
  }

  // E and F do nothing before the first step, under a card, or with no gate in reach.
  claim if key is :char('e' | 'f')
      and (old app.phase is not :playing
        or (old app.game.gates).in_reach(old app.game.player) is none) {
    identical(app, old app)
  }

  // Within a game, no other key works a gate.
  claim if key is not :char('e' | 'f' | 'r' | 'y') and old app.phase is not :over {
    identical(app.game.gates, old app.game.gates)
  }

  // G gets the key exactly when the hook can in play, and otherwise does nothing.
  claim if key == :char('g') {
    if old app.phase is :playing and (old app.game).can_hook() {
      old app.game.key is :dropped(_) and app.game.key is :held
    } else {
      identical(app, old app)
    }
  }

  match key {
    :char('q') if app.phase is :title | :over => ui.quit()
    :char('q') => app.ask(:quit)
    :char('r') if app.phase is :playing | :paused => app.ask(:restart)
    :char('r') if app.question is none => app.restart()
    :char('y') if app.question == :quit => ui.quit()
    :char('y') if app.question == :restart => app.restart()
    :char('n' | 'p') | :escape if app.question is not none => app.go_on()
    :char('p') | :escape if app.phase is :playing => app.pause()
    :char('p') | :escape if app.phase is :paused => app.go_on()
    :char(' ') => app.toggle_hood()
    :char('e') => app.drop_gate()
    :char('f') => app.wind_gate()
    :char('g') => app.cast_hook()
    :enter => app.go_on()
    else => if direction_for(key) is some(direction) { app.steer(direction) }
  }
}

fn direction_for(key: Key) -> Direction? {
  match key {
    :up | :char('w' | 'k') => :up
    :down | :char('s' | 'j') => :down
    :left | :char('a' | 'h') => :left
    :right | :char('d' | 'l') => :right
    else => none
  }
}
