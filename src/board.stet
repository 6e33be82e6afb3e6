// Draws the cellar and what's in it. Everything has a glyph of its own, so that the game can be
// played without color.
import extra/tui { Color, Frame, Style }
import ./game { Game }
import ./grid { Spot }

// Two columns make a spot about square.
pub const columns_per_spot = 2

const key_glyph = "o╖"

data Rgb { red: u8, green: u8, blue: u8 }

fn rgb(hex: u32) -> Rgb {
  Rgb { red: u8.wrap(hex >> 16), green: u8.wrap(hex >> 8), blue: u8.wrap(hex) }
}

fn Rgb.color(self) -> Color { :rgb(@red, @green, @blue) }

// Goes a share of the way from this color to the other.
fn Rgb.mix(self, other: Rgb, share: F64) -> Rgb {
  Rgb {
    red: between(@red, other.red, share),
    green: between(@green, other.green, share),
    blue: between(@blue, other.blue, share),
  }
}

fn between(from: u8, to: u8, share: F64) -> u8 {
  u8((F64(from) + (F64(to) - F64(from)) * share).to_int_clamped(0, 255))
}

const lamplight = rgb(0xffb450)
const flagstone = rgb(0x16141a)
const brick = rgb(0x4a4048)
const mortar = rgb(0x2e282f)
const iron = rgb(0xb4bcc8)
const oak = rgb(0x8a5220)
const gold = rgb(0xffd83c)
const slime_green = rgb(0x4cc03c)
const slime_shine = rgb(0x7ee060)
const white = rgb(0xffffff)

data Look { glyph: Text, ink: Rgb, paper: Rgb }

// Draws the board with its top left corner at this column and row.
pub fn draw(edit frame: Frame, column: Int, row: Int, game: Game) {
  light = game.light()
  for spot in game.cellar.tiles.spots() {
    look = look_at(game, spot)
    paper = look.paper.mix(lamplight, 0.55 * light.glare(spot).powi(2) + 0.1 * light.glare(spot))
    style = Style { color: look.ink.color(), background: paper.color(), bold: true }
    frame.put(column + spot.x * columns_per_spot, row + spot.y, look.glyph, style)
  }
}

fn look_at(game: Game, spot: Spot) -> Look {
  if spot == game.player {
    return Look { glyph: if game.is_hooded { "@." } else { "@*" }, ink: white, paper: flagstone }
  }

  if game.key == :swallowed(spot) {
    return Look { glyph: key_glyph, ink: flagstone, paper: gold }
  }

  if game.key == :dropped(spot) {
    return Look { glyph: key_glyph, ink: gold, paper: flagstone }
  }

  if game.slime.has(spot) {
    return Look { glyph: "░░", ink: slime_shine, paper: slime_green }
  }

  match game.cellar.tile(spot) {
    :floor => Look { glyph: "  ", ink: white, paper: flagstone }
    :grate => Look { glyph: "╫╫", ink: iron, paper: flagstone }
    :wall => Look { glyph: if spot.y % 2 == 0 { "┴┬" } else { "┬┴" }, ink: mortar, paper: brick }
    :door => Look { glyph: "[]", ink: gold, paper: oak }
  }
}
