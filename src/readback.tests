// How the tests read a finished picture.
import colors
import shading { Rgb }
import ./layers { to_byte }
import ./leaf { Leaf }
import ./linework { Linework }
import ./picture { paint }
import ./pigments { Palette }
import ./ppm { Ppm }

// Reads a picture's pixels back from its file, which must be of this size.
pub fn colors_of(picture: Ppm, width: Int, height: Int) -> List<colors.Color> {
  (file, header) = (picture.file, "P6\n{width} {height}\n255\n")
  expect file.starts_with(header) and file.size == header.size + 3 * width * height
  file[header.size..].chunks(3).map(bytes => colors.rgb(bytes[0], bytes[1], bytes[2]))
}

pub fn painted(leaf: Leaf, lines: Linework, palette: Palette) -> List<colors.Color> {
  colors_of(paint(leaf, lines, palette), leaf.grid.width, leaf.grid.height)
}

pub fn to_color(mix: Rgb) -> colors.Color {
  colors.rgb(to_byte(mix.r), to_byte(mix.g), to_byte(mix.b))
}

pub const black = colors.rgb(0, 0, 0)

// Only living veins have any blue, and only the lace has any red.
pub const vein_inks = Palette {
  spring: black,
  summer: black,
  gold: black,
  red: black,
  brown: black,
  vein: colors.rgb(0, 0, 255),
  lace: colors.rgb(255, 0, 0),
  background: black,
}
