// The lines above and below the board.
import extra/tui { Frame, Run, Style }
import ./app { App }
import ./board { marked_post_glyph, open_gate_glyph }
import ./game { Game, tick_time }
import ./gate
import ./grid { touches }
import ./levels { levels }

pub const width = 78

pub const rows_above = 2

const faint = Style { dim: true }
const gauge_width = 16
const hurry_time = 15s

// A second of play, after which a player who hasn't moved may be blocked.
const ticks_until_blocked = 10

fn has_gates(game: Game) -> Bool { not game.gates.all.is_empty() }

// Gates have two lines of their own, above the hint and the keys.
pub fn rows_below(game: Game) -> Int {
  if has_gates(game) { 4 } else { 2 }
}

// Draws around a space of `board_rows`, with the top left corner at this column and row.
pub fn draw(edit frame: Frame, left: Int, top: Int, board_rows: Int, app: App) {
  name = [
    Run { text: "Cellar {app.number} of {levels.size}  ", style: faint },
    Run { text: app.cellar_name(), style: Style { bold: true } },
  ]
  frame.put_row(left, top, name)
  put_right(edit frame, left + width, top, water_gauge(app.game))
  frame.put_row(left, top + 1, key_gauge(app.game))
  put_right(edit frame, left + width, top + 1, census(app.game))

  below = top + rows_above + board_rows
  for index, line in gate_lines(app) { put_centered(edit frame, below + index, line, Style {}) }
  last = below + rows_below(app.game) - 1
  put_centered(edit frame, last - 1, hint(app), Style { color: :yellow })
  put_centered(edit frame, last, keys(app.game), faint)
}

fn put_right(edit frame: Frame, right: Int, row: Int, runs: [Run]) {
  frame.put_row(right - runs.sum(run => run.text.char_count()), row, runs)
}

fn put_centered(edit frame: Frame, row: Int, text: Str, style: Style) {
  frame.put((frame.columns - text.char_count()) / 2, row, text, style)
}

// How much of a gauge this share fills.
fn length_of(share: F64) -> Int {
  (share * F64(gauge_width)).round().to_int_clamped(0, gauge_width)
}

fn gauge(filled: Int, length: Int, style: Style) -> List<Run> {
  [Run { text: "█".repeat(filled), style }, Run { text: "░".repeat(length - filled), style: faint }]
}

fn water_gauge(game: Game) -> List<Run> {
  style = Style { color: if game.time_left() <= hurry_time { :red } else { :blue }, bold: true }

  // This rounds up, so that 0:00 means that it's over.
  seconds = game.time_left().ms().ceil_div(1000)
  var runs: List<Run> = [Run { text: "Water " }]
  runs.append(gauge(length_of(game.water_level()), gauge_width, style))
  runs.push(Run { text: " {seconds / 60}:{(seconds % 60).zero_pad(2)}", style })
  runs
}

fn key_gauge(game: Game) -> List<Run> {
  gold = Style { color: :yellow, bold: true }
  green = Style { color: :green, bold: true }
  at = game.key.spot() else return [Run { text: "You have the key", style: gold }]
  size = game.slime.blob_at(at).size
  style = if game.key is :dropped(_) { gold } else { green }
  var runs: List<Run> = [Run { text: "Key's blob " }]
  (filled, mark) = key_gauge_lengths(size, game.carry_size, game.slime.cells.size)
  runs.append(gauge(min(filled, mark), mark, style))
  runs.push(Run { text: "│", style: gold })
  runs.append(gauge(max(filled - mark, 0), gauge_width - mark, style))
  runs.push(Run { text: " {"{size}".pad_start(2)}", style })
  runs.push(Run { text: "  drops below " })
  runs.push(Run { text: "{game.carry_size}", style: gold })
  runs
}

// How much of the key's gauge is filled, and how much of it comes before the mark.
fn key_gauge_lengths(size: Int, carry_size: Int, total: Int) -> (Int, Int) {
  // However the shares are rounded, the bar goes past the mark exactly when the key is carried.
  claim (result.0 > result.1) == (size >= carry_size)

  filled = length_of(F64(size) / F64(total))
  mark = min(length_of(F64(carry_size - 1) / F64(total)), gauge_width - 1)
  (if size >= carry_size { max(filled, mark + 1) } else { min(filled, mark) }, mark)
}

fn census(game: Game) -> List<Run> {
  blobs = game.slime.blobs().size.with_noun("blob", "blobs")
  [Run { text: "{game.slime.cells.size} cells in {blobs}", style: faint }]
}

fn keys(game: Game) -> Str {
  if has_gates(game) {
    "Arrows/WASD   Space hood   G hook   E drop gate   F wind up   P pause   Q quit"
  } else {
    "Arrows or WASD run   Space lantern hood   G boathook   P pause   Q quit"
  }
}

fn gate_lines(app: App) -> List<Text> {
  if not has_gates(app.game) { return [] }
  match app.phase {
    :ready => [
      "This slime is tough, but a gate {open_gate_glyph} cuts it, and keeps the pieces apart.",
      "The nearest within {gate.reach} spots is marked {marked_post_glyph}. E drops it, and F slowly winds it up.",
    ]
    :playing => [gate_status(app.game)]
    :title | :paused | :over => []
  }
}

fn gate_status(game: Game) -> Text {
  marked = game.gates.in_reach(game.player) else return "No gate is in reach."
  match game.gates.all[marked].state {
    :open => "The marked gate is open. E drops it."
    :dropped => "The marked gate is down. F winds it up."
    :winding(ticks_left) =>
      "The marked gate is being wound up: {(tick_time * ticks_left).float_seconds().to_fixed(1)}s"
  }
}

// Slime can't join other slime in the light, so a piece may have nowhere to flee from the player.
fn is_player_blocked(game: Game) -> Bool {
  not game.is_hooded
    and game.ticks_on_spot >= ticks_until_blocked
    and not game.slime.neighbors(game.player).is_empty()
}

fn hint(app: App) -> Str {
  // It names G exactly when G would get the key.
  claim result.has('G') == (app.phase is :playing and app.game.can_hook())

  // A player with the key is told of slime in the way exactly when it blocks them, or else to
  // run. The rule and the words are written out again, so that a slip in the code's would show.
  spec is_running = app.phase is :playing and app.game.key is :held
  spec is_blocked = not app.game.is_hooded
    and tick_time * app.game.ticks_on_spot >= 1s
    and any cell in app.game.slime.cells { touches(app.game.player, cell) }
  claim (result == "Slime in the way? Hood the lantern with Space, or go around it.")
    == (is_running and is_blocked)
  claim (result == "Run to the door!") == (is_running and not is_blocked)

  if app.phase is :ready { return "The water starts to rise at your first step." }
  if app.phase is not :playing { return "" }
  match app.game.key {
    :held if is_player_blocked(app.game) =>
      "Slime in the way? Hood the lantern with Space, or go around it."
    :held => "Run to the door!"
    :dropped(_) if app.game.can_hook() => "The key is in reach! Hook it with G!"
    :dropped(_) => "The key has dropped! Snatch it!"
    :swallowed(_) if app.game.is_hooded => "Your lantern is hooded, and the slime is at ease."
    :swallowed(_) => herding_hint(app.game)
  }
}

fn herding_hint(game: Game) -> Str {
  claim not result.has('G')

  is_split = game.slime.blobs().size > 1
  match (is_split, has_gates(game)) {
    (false, false) => "Press the slime against a grate, or into a corner."
    (false, true) => "Herd the slime through a gate, and drop it to cut off the end with the key."
    (true, false) => "It's split! Shave the piece with the key again before they merge."
    (true, true) => "It's split! Keep the pieces apart with gates, and cut the key's piece again."
  }
}
