// Draws the cellar and what's in it. Everything has a glyph of its own, so that the game can be
// played without color.
import colors { ColorSupport }
import extra/tui { Frame, Style }
import ./game { Game }
import ./gate { GateState }
import ./grid { Spot }
import ./light { Light }
import ./paint { Rgb, has_color, has_faint_shades, has_shades, rgb }

// Two columns make a spot about square.
pub const columns_per_spot = 2

pub const player_glyph = "@*"
const hooded_player_glyph = "@."
pub const key_glyph = "o╖"
pub const grate_glyph = "╫╫"
pub const door_glyph = "[]"
pub const open_gate_glyph = "::"
pub const shut_gate_glyph = "██"
pub const winding_gate_glyph = "^^"

// The rows of bricks take turns.
const wall_glyphs = ["┴┬", "┬┴"]

// The gate in reach is marked on its posts, where the slime can't cover the mark.
pub const marked_post_glyph = "◆◆"

// This marks the lit floor where shades can't show all of it, so nothing else may be drawn with it.
const light_mark = "·"

// The water and the light are vivid, since a terminal with 256 colors would round them to gray.
const flagstone = rgb(0x16141a)
const brick = rgb(0x4a4048)
const mortar = rgb(0x2e282f)
const iron = rgb(0xb4bcc8)
const oak = rgb(0x8a5220)
const beacon = rgb(0xff70c0)
const gold = rgb(0xffd83c)
const lamplight = rgb(0xffa818)
const shallows = rgb(0x041860)
const depths = rgb(0x083888)
const foam = rgb(0x5088b8)
const white = rgb(0xffffff)

// In 16 colors, the shine of one is bright green and the other's is cyan.
table Coat | skin: Rgb     | shine: Rgb {
  bright   | rgb(0x48b838) | rgb(0x64d448)
  dull     | rgb(0x1c7458) | rgb(0x349474)
}

// The blob that carries the key stands out from the rest. With no color, they have none of its
// glyphs.
table Breed   | glyph: Str | on_grate: Str | gaze: Str | wince: Str | coat: Coat {
  carrier     | "▒▒"       | "╬╬"          | "••"      | "><"       | :bright
  stray       | "░░"       | "╬╬"          | "••"      | "><"       | :dull
  plain_stray | "░░"       | "┼┼"          | "°°"      | "»«"       | :dull
}

// A blob winces if any of its cells gets more glare than this.
const wincing_glare = 0.4

type GatePart = bars(state: GateState, is_marked: Bool) | marked_post

data Look { glyph: Text, ink: Rgb, paper: Rgb }

// Draws the board with its top left corner at this column and row.
pub fn draw(edit frame: Frame, column: Int, row: Int, game: Game, palette: ColorSupport) {
  light = game.light()
  slime_looks = slime_looks(game, light, palette)
  gate_parts = gate_parts(game)
  for spot in game.cellar.tiles.spots() {
    beneath =
      slime_looks.get(spot) else scenery_look(game, light, spot, gate_parts.get(spot), palette)
    look = figure_look(game, spot, beneath.paper) else beneath
    style = Style { color: look.ink.color(), background: look.paper.color(), bold: true }
    frame.put(column + spot.x * columns_per_spot, row + spot.y, look.glyph, style)
  }
}

// The player or the key, which are drawn over all else.
fn figure_look(game: Game, spot: Spot, ground: Rgb) -> Look? {
  if spot == game.player {
    if game.is_hooded {
      return Look { glyph: hooded_player_glyph, ink: white, paper: ground }
    }

    return Look { glyph: player_glyph, ink: flagstone, paper: lamplight.mix(white, 0.6) }
  }

  if game.key == :swallowed(spot) {
    return Look { glyph: key_glyph, ink: flagstone, paper: gold }
  }

  if game.key != :dropped(spot) { return none }
  if is_flashing(game) {
    return Look { glyph: key_glyph, ink: flagstone, paper: white }
  }

  Look { glyph: key_glyph, ink: gold, paper: ground }
}

fn is_flashing(game: Game) -> Bool { game.ticks_left / 3 % 2 == 0 }

fn slime_looks(game: Game, light: Light, palette: ColorSupport) -> Map<Spot, Look> {
  stray: Breed = if has_color(palette) { :stray } else { :plain_stray }
  var looks = Map<Spot, Look>()
  for blob in game.slime.blobs() {
    breed: Breed = if game.key is :swallowed(at) and blob.has(at) { :carrier } else { stray }
    for cell in blob {
      // The top of a blob catches what light there is.
      gloss = if game.slime.has(cell.step(:up)) { 0.0 } else { 0.18 }
      shaded = breed.coat.skin.mix(white, gloss).mix(lamplight, 0.3 * light.glare(cell))
      paper = if has_shades(palette) { shaded } else { breed.coat.shine }
      looks[cell] = if game.cellar.tile(cell) is :grate {
        Look { glyph: breed.on_grate, ink: flagstone, paper }
      } else {
        Look { glyph: breed.glyph, ink: paper.mix(breed.coat.shine, 0.6), paper }
      }
    }

    if face_spot(game, blob) is some(face) {
      glyph = if blob.any(cell => light.glare(cell) > wincing_glare) {
        breed.wince
      } else {
        breed.gaze
      }

      looks[face] = Look { glyph, ink: flagstone, paper: breed.coat.shine }
    }
  }

  looks
}

// The cell nearest the middle of a blob that the key isn't in.
fn face_spot(game: Game, blob: [Spot]) -> Spot? {
  middle = Spot {
    x: (blob.sum(cell => cell.x) + blob.size / 2) / blob.size,
    y: blob.sum(cell => cell.y) / blob.size,
  }

  blob
    .filter(cell => game.key.spot() != cell)
    .min_by(cell => (cell.distance_to(middle), cell.y, cell.x))
}

fn gate_parts(game: Game) -> Map<Spot, GatePart> {
  marked = game.gates.in_reach(game.player)
  var parts = Map<Spot, GatePart>()
  for index, gate in game.gates.all {
    for spot in gate.spots { parts[spot] = :bars(gate.state, marked == index) }
    if marked != index { continue }
    for post in gate.posts() { parts[post] = :marked_post }
  }

  parts
}

fn scenery_look(
  game: Game,
  light: Light,
  spot: Spot,
  part: GatePart?,
  palette: ColorSupport,
) -> Look {
  if part == :marked_post {
    return Look { glyph: marked_post_glyph, ink: flagstone, paper: beacon }
  }

  shows_light_mark = light.is_lit(spot) and not has_faint_shades(palette)
  depth = water_depth(game, spot)
  ground = if depth > 0.0 { shallows.mix(depths, depth) } else { flagstone }
  unshaded = match game.cellar.tile(spot) {
    :floor if part is some(:bars(state, is_marked)) => Look {
      glyph: gate_glyph(state, game.is_shut(spot), shows_light_mark),
      ink: if is_marked { beacon } else { white },
      paper: ground,
    }
    :floor if shows_light_mark => {
      beside = if depth > 0.0 and ripple(game, spot).contains("~") { "~" } else { " " }
      Look { glyph: "{light_mark}{beside}", ink: white, paper: ground }
    }
    :floor if depth > 0.0 => Look { glyph: ripple(game, spot), ink: foam, paper: ground }
    :floor => Look { glyph: "  ", ink: white, paper: ground }
    :grate => Look { glyph: grate_glyph, ink: iron, paper: ground }
    :wall => Look { glyph: wall_glyphs[spot.y % 2], ink: mortar, paper: brick }
    :door if game.key is :held and is_flashing(game) => Look {
      glyph: door_glyph,
      ink: oak,
      paper: gold,
    }
    :door => Look { glyph: door_glyph, ink: gold, paper: oak }
  }

  glare = light.glare(spot)
  Look { ..unshaded, paper: unshaded.paper.mix(lamplight, glare * (0.2 + 0.45 * glare)) }
}

fn gate_glyph(state: GateState, is_shut: Bool, shows_light_mark: Bool) -> Text {
  if is_shut {
    return if state is :winding(_) { winding_gate_glyph } else { shut_gate_glyph }
  }

  if shows_light_mark { "{light_mark}:" } else { open_gate_glyph }
}

// The water creeps up from the bottom of the screen, with a wavy edge. It's above 0 where it has
// arrived, and reaches about 1.
fn water_depth(game: Game, spot: Spot) -> F64 {
  rows = F64(game.cellar.tiles.height - 1)
  wave = 0.4 * (0.5 * F64(spot.x) + 0.15 * F64(game.ticks_left)).sin()
  game.water_level() - (rows - F64(spot.y) - 0.5 + wave) / rows
}

fn ripple(game: Game, spot: Spot) -> Str {
  match (spot.x * 3 + spot.y * spot.y * 5 + game.ticks_left / 6) % 13 {
    0 => "~ "
    1 => " ~"
    else => "  "
  }
}
