// Colors that can be mixed, and what a terminal can show of them.
import colors { ColorSupport }
import extra/tui { Color }

pub fn has_color(palette: ColorSupport) -> Bool { palette is :ansi16 | :ansi256 | :true_color }

// With fewer colors, a mix is either lost or rounded to another hue.
pub fn has_shades(palette: ColorSupport) -> Bool { palette is :ansi256 | :true_color }

// With 256 colors, a faint mix may be rounded back to the color that it began as.
pub fn has_faint_shades(palette: ColorSupport) -> Bool { palette is :true_color }

pub data Rgb { red: u8, green: u8, blue: u8 }

// From a number such as 0xffb450.
pub fn rgb(hex: u32) -> Rgb {
  Rgb { red: u8.wrap(hex >> 16), green: u8.wrap(hex >> 8), blue: u8.wrap(hex) }
}

pub fn Rgb.color(self) -> Color { :rgb(@red, @green, @blue) }

// Goes a share of the way from this color to the other.
pub fn Rgb.mix(self, other: Rgb, share: F64) -> Rgb {
  Rgb {
    red: between(@red, other.red, share),
    green: between(@green, other.green, share),
    blue: between(@blue, other.blue, share),
  }
}

fn between(from: u8, to: u8, share: F64) -> u8 {
  u8((F64(from) + (F64(to) - F64(from)) * share).to_int_clamped(0, 255))
}

expect rgb(0x0080ff).mix(rgb(0x400000), 0.5) == rgb(0x20407f)
