// Works out the slime and the key from a screen alone, as someone who watched it would. Nothing
// here may look at the game, or use the code that finds blobs. It has its own copies of the board's
// glyphs and colors, since a slip in any that it shared would go unseen.
import colors { ColorSupport }
import graph
import extra/tui { Color, Frame, Style }

// A spot's column and row on the board.
pub type Place = (Int, Int)

pub data Sighting {
  // The slime that can be seen, which leaves out a cell that's under the key.
  slime: Set<Place> = Set(),
  bright: Set<Place> = Set(),
  key: Place? = none,
  is_key_swallowed: Bool = false,
}

const swallowed_gold: Color = :rgb(0xff, 0xd8, 0x3c)

// In any light, the bright blob has more green than this, and the others have less.
const bright_green = 0xa4

// How one spot of a board looks.
pub data Patch { glyph: Text, style: Style }

// What a terminal with these colors makes of a frame that holds just a board, in rows of spots.
pub fn as_shown(frame: Frame, palette: ColorSupport) -> List<List<Patch>> {
  var display = tui.Display.new(tui.Modes { palette })
  var terminal = tui.Pane.new(frame.columns, frame.rows, 0)
  _ = terminal.push(display.draw(frame).bytes)
  terminal.frame(0).runs().map(runs => {
    cells = runs.flat_map(run => run.text.char_list().map(char => (char, run.style)))
    cells.chunks(2).map(pair => Patch { glyph: "{pair[0].0}{pair[1].0}", style: pair[0].1 })
  })
}

// No card may be covering the board.
pub fn look_at(frame: Frame) -> Sighting {
  var seen = Sighting {}
  for y, runs in frame.runs() {
    cells = runs.flat_map(run => run.text.char_list().map(char => (char, run.style.background)))

    // Each row of the board begins with a wall or the door.
    left = cells.find_where(((char, _)) => char != ' ') else continue
    if cells[left].0 is not '┴' | '┬' | '[' { continue }
    for column in left..cells.size - 1 by 2 {
      place = ((column - left) / 2, Int(y))
      (first, paper) = cells[column]
      glyph = "{first}{cells[column + 1].0}"
      if glyph == "o╖" {
        expect seen.key is none
        (seen.key, seen.is_key_swallowed) = (place, paper == swallowed_gold)
      } else if ["▒▒", "░░", "╬╬", "••", "><"].has(glyph) {
        is_bright = paper is :rgb(_, green, _) and green > bright_green
        expect glyph != if is_bright { "░░" } else { "▒▒" }
        seen.slime.add(place)
        if is_bright { seen.bright.add(place) }
      }
    }
  }

  seen
}

pub fn blobs_of(cells: Set<Place>) -> List<Set<Place>> {
  var blobs = List<Set<Place>>()
  for cell in cells {
    if blobs.any(blob => blob.has(cell)) { continue }
    blobs.push(graph.reachable([cell], ((x, y)) => {
      [(x - 1, y), (x + 1, y), (x, y - 1), (x, y + 1)].filter(place => cells.has(place))
    }))
  }

  blobs
}
