// Reads a saved picture's pixels. It only knows the kind of PNG that a canvas makes.
import gzip
import test_tabs { TestColor }

// Each pixel has four bytes, which are red, green, blue and opacity.
pub data Raster { width: Int, height: Int, bytes: List<u8> }

pub fn Raster.at(self, x: Int, y: Int) -> TestColor {
  i = 4 * (y * @width + x)
  TestColor { r: @bytes[i], g: @bytes[i + 1], b: @bytes[i + 2], a: @bytes[i + 3] }
}

pub fn read_png(file: [u8]) -> Raster {
  // It has 8 bits for each of four channels, and isn't interlaced.
  expect file[1..4] == "PNG".bytes and file[24..29] == [8, 6, 0, 0, 0]
  (width, height) = (number_at(file, 16), number_at(file, 20))
  var packed = List<u8>(), at = 8
  while at < file.size {
    size = number_at(file, at)
    if file[at + 4..at + 8] == "IDAT".bytes { packed.extend(file[at + 8..at + 8 + size]) }
    at += size + 12
  }

  rows = gzip.decompress(packed, format: :zlib) catch _ { panic("the PNG's pixels are damaged") }
  expect rows.size == height * (1 + 4 * width)
  Raster { width, height, bytes: unfiltered(rows, 4 * width) }
}

fn number_at(file: [u8], at: Int) -> Int { file.be32(at) else panic("the PNG is cut short") }

// A row's first byte says how to guess each of the others, which then say how far off that is.
fn unfiltered(rows: [u8], row_size: Int) -> List<u8> {
  var bytes = List<u8>()
  for row in rows.chunks(1 + row_size) {
    for x in 0..row_size {
      at = bytes.size
      left: Int = if x < 4 { 0 } else { bytes[at - 4] }
      above: Int = if at < row_size { 0 } else { bytes[at - row_size] }
      corner: Int = if x < 4 or at < row_size { 0 } else { bytes[at - row_size - 4] }
      bytes.push(row[1 + x] +% u8(guess(row[0], left, above, corner)))
    }
  }

  bytes
}

fn guess(filter: u8, left: Int, above: Int, corner: Int) -> Int {
  match filter {
    0 => 0
    1 => left
    2 => above
    3 => (left + above) / 2
    4 => {
      aim = left + above - corner
      side = if (aim - left).abs() <= (aim - above).abs() { left } else { above }
      if (aim - side).abs() <= (aim - corner).abs() { side } else { corner }
    }
    else => panic("PNG has no such filter")
  }
}
