// Pictures in the PPM format. No other module knows how one is laid out.
import colors { Color }

const bytes_per_pixel = 3

// The pixels are kept in the file itself, since a large picture is costly to copy.
pub type Ppm { pub readonly file: List<u8>, header_size: Int, width: Int }

// `paint` is given each y and its row, which it fills in by `set_pixel`.
pub fn Ppm.new(width: Int, height: Int, paint: pure fn(Int, edit [u8])) -> Ppm {
  (header, row_size) = ("P6\n{width} {height}\n255\n", bytes_per_pixel * width)
  var file = copy header.bytes
  file.grow_by(row_size * height, 0)
  file[header.size..].parallel_chunks(row_size, (at, edit row) => paint(at / row_size, edit row))
  Ppm { file, header_size: header.size, width }
}

pub fn set_pixel(edit row: [u8], x: Int, color: Color) {
  start = bytes_per_pixel * x
  row[start..start + bytes_per_pixel].copy_from([color.red(), color.green(), color.blue()])
}

// Returns so many pixels of a row, from x rightward, for `paste`.
pub fn Ppm.strip(self, x: Int, y: Int, length: Int) -> [u8] {
  @file[@offset(x, y)..@offset(x + length, y)]
}

pub fn Ppm.paste(edit self, x: Int, y: Int, strip: [u8]) {
  start = @offset(x, y)
  @file[start..start + strip.size].copy_from(strip)
}

fn Ppm.offset(self, x: Int, y: Int) -> Int { @header_size + bytes_per_pixel * (y * @width + x) }
