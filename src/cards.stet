// The cards that cover the middle of the board while nobody is playing.
import extra/tui { Frame, Style }
import ./app { App, Question }
import ./board { door_glyph, grate_glyph, key_glyph, player_glyph }
import ./levels { levels }

data Card { title: Text, lines: List<Text>, keys: Text }

const instructions: List<Text> = [
  "The cellar is flooding, and a slime has eaten the only key.",
  "",
  "It hates your lantern. Drive it through grates and into corners",
  "to shave pieces off it, and keep after the piece with the key.",
  "The pieces hurry to merge, but can't join in the light.",
  "",
  "When the key's blob is too small, the key drops.",
  "Run into it before it's swallowed again, then run into the door.",
  "",
  "Hood the lantern to get around the slime without pushing it.",
  "",
  "{player_glyph} you     {key_glyph} the key     {grate_glyph} a grate     {door_glyph} the door",
]

table wording(question: Question) -> Str {
  :quit    => "Quit the game?"
  :restart => "Restart this cellar?"
}

fn card_for(app: App) -> Card? {
  // An ending shows exactly when the game is decided, and it's the right one.
  claim (result?.title == "THE WATER CLOSES OVER YOU") == (app.game.outcome is :drowned)
  claim (result?.title == "THE DOOR SWINGS OPEN" or result?.title == "DAYLIGHT AT LAST")
    == (app.game.outcome is :escaped)
  claim (result?.title == "DAYLIGHT AT LAST")
    == (app.game.outcome is :escaped and app.number == levels.size)

  // A question shows exactly when it's being asked, so a Y does what the card says.
  claim (result?.title == "Quit the game?") == (app.question == :quit)
  claim (result?.title == "Restart this cellar?") == (app.question == :restart)

  // No card hides the board while it can be played.
  claim (result is none) == (app.phase is :ready | :playing and app.question is none)

  if app.question is some(question) {
    return Card { title: wording(question), lines: [], keys: "Y yes   N no" }
  }

  match app.phase {
    :ready | :playing => none
    :title => Card {
      title: "THE SLIME HAS THE KEY",
      lines: instructions,
      keys: "Enter begin   Q quit",
    }
    :paused => Card { title: "PAUSED", lines: [], keys: "Enter resume   R restart   Q quit" }
    :over => ending_card(app)
  }
}

fn ending_card(app: App) -> Card {
  if app.game.outcome is :drowned {
    line = if app.game.key is :held {
      "You had the key, too."
    } else {
      "The slime doesn't mind the water."
    }

    return Card {
      title: "THE WATER CLOSES OVER YOU",
      lines: [line],
      keys: "Enter try again   Q quit",
    }
  }

  spare = "You got out with {app.game.time_left()} to spare."
  if app.is_last_cellar() {
    lines: List<Text> = [spare, "Far below, something wet goes looking for another key."]
    return Card { title: "DAYLIGHT AT LAST", lines, keys: "Enter play again   Q quit" }
  }

  lines: List<Text> = [spare, "The stairs lead up to another cellar."]
  Card { title: "THE DOOR SWINGS OPEN", lines, keys: "Enter go on   R replay   Q quit" }
}

const plain = Style { color: :rgb(0xe6, 0xe0, 0xd4), background: :rgb(0x0c, 0x0a, 0x10) }
const bright = Style { ..plain, color: :rgb(0x7e, 0xe0, 0x60), bold: true }
const amber = Style { ..plain, color: :rgb(0xff, 0xb4, 0x50) }

pub fn draw(edit frame: Frame, app: App) {
  card = card_for(app) else return
  var rows: List<(Text, Style)> = [(card.title, bright), ("", plain)]
  for line in card.lines { rows.push((line, plain)) }
  if not card.lines.is_empty() { rows.push(("", plain)) }
  rows.push((card.keys, amber))

  var width = 0
  for (text, _) in rows { width = max(width, text.char_count() + 4) }
  left = (frame.columns - width - 2) / 2
  top = (frame.rows - rows.size - 2) / 2
  frame.put(left, top, "╭{"─".repeat(width)}╮", amber)
  for index, (text, style) in rows {
    frame.put(left, top + 1 + index, "│{" ".repeat(width)}│", amber)
    frame.put(left + 1 + (width - text.char_count()) / 2, top + 1 + index, text, style)
  }

  frame.put(left, top + 1 + rows.size, "╰{"─".repeat(width)}╯", amber)
}
