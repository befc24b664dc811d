// Exact shades, and how people write them.
import colors

// An opaque sRGB color, as 0xRRGGBB. A shade has just one such number however it was spelled, so
// nobody can slip past a judgment by writing it another way.
pub type Shade = Int where 0 <= it <= 0xFFFFFF, "Enter a shade such as #1F77B4."

// The same message, for code that reads a shade itself. A `where` can't name a constant.
pub const bad_shade = "Enter a shade such as #1F77B4."

// Reads any opaque color of CSS. The # before hex digits may be left out.
pub fn parse(text: Str) -> Shade? {
  color = try parse_color(text)
  if color.alpha() == 255 { of_color(color) } else { none }
}

// The same, whether or not it's opaque.
pub fn parse_color(text: Str) -> colors.Color? {
  colors.parse(text.trim()) else colors.parse("#{text.trim()}")
}

pub fn of_color(color: colors.Color) -> Shade { Int(color.rgba >> 8) }

pub fn to_color(shade: Shade) -> colors.Color {
  colors.rgb(u8.wrap(shade >> 16), u8.wrap(shade >> 8), u8.wrap(shade))
}

pub fn hex(shade: Shade) -> Text { "#{shade.hex(6).upper_ascii()}" }
