// Reads back what src/deflate.stet and src/png.stet write. It's taken from the formats' own tables,
// and shares no code with them. test/print.py reads prints with zlib too.
import crc

const length_bases: [Int] = [
  3, 4, 5, 6, 7, 8, 9, 10, 11, 13, 15, 17, 19, 23, 27, 31, 35, 43, 51, 59, 67, 83, 99, 115, 131,
  163, 195, 227, 258,
]

const length_extras: [Int] = [
  0, 0, 0, 0, 0, 0, 0, 0, 1, 1, 1, 1, 2, 2, 2, 2, 3, 3, 3, 3, 4, 4, 4, 4, 5, 5, 5, 5, 0,
]

fn read_bits(stream: [u8], edit at: Int, count: Int) -> Int {
  var number = 0
  for place in 0..count {
    number |= ((Int(stream[at / 8]) >> (at % 8)) & 1) << place
    at += 1
  }

  number
}

fn read_symbol(stream: [u8], edit at: Int) -> Int {
  var code = 0
  for size in 1..=9 {
    code = 2 * code + read_bits(stream, edit at, 1)
    if size == 7 and code <= 0b0010111 { return 256 + code }
    if size == 8 and code <= 0b10111111 { return code - 0b00110000 }
    if size == 8 and code <= 0b11000111 { return 280 + code - 0b11000000 }
  }

  144 + code - 0b110010000
}

pub fn inflate(stream: [u8]) -> List<u8> {
  var at = 16, bytes = List<u8>()
  expect stream[0] == 0x78 and (stream.be16(0) else 1) % 31 == 0
  expect read_bits(stream, edit at, 1) == 1 and read_bits(stream, edit at, 2) == 1
  loop {
    symbol = read_symbol(stream, edit at)
    if symbol == 256 { break }
    if symbol < 256 {
      bytes.push(u8(symbol))
    } else {
      length = length_bases[symbol - 257] + read_bits(stream, edit at, length_extras[symbol - 257])
      if read_bits(stream, edit at, 5) != 0 { panic("the distance isn't 1") }
      bytes.grow_by(length, bytes[bytes.size - 1])
    }
  }

  var low = 1, high = 0
  for byte in bytes {
    low = (low + byte) % 65_521
    high = (high + low) % 65_521
  }

  expect stream[at.ceil_div(8)..] == u32(high * 65_536 + low).be_bytes()
  bytes
}

pub data Image { columns: Int, lines: Int, colors: List<Int>, filtered: List<u8> }

// Returns a pixel's color, as 0xRRGGBB.
pub fn Image.color(self, column: Int, line: Int) -> Int {
  @colors[@filtered[line * (@columns + 1) + 1 + column]]
}

// Expects every pixel to be water or one of these rings, which are a color and an outer radius,
// going outward. An edge may be out by one pixel.
pub fn Image.expect_rings(self, center: (Int, Int), rings: [(Int, Int)], water: Int) {
  color_at = List.filled_by(5000, distance => {
    rings.first_where(((_, radius)) => distance < radius)?.0 else water
  })

  var wrong = 0
  for line in 0..@lines {
    for column in 0..@columns {
      (x, y) = (F64(column - center.0) + 0.5, F64(line - center.1) + 0.5)
      distance = (x * x + y * y).sqrt().to_int_clamped()
      color = @color(column, line)
      if color != color_at[max(distance - 1, 0)] and color != color_at[distance + 1] { wrong += 1 }
    }
  }

  expect wrong == 0
}

fn number_at(bytes: [u8], at: Int) -> Int { bytes.be32(at) else panic("it's cut short") }

// Reads a PNG, which has to be whole and marked as 300 dots to the inch.
pub fn decode(file: [u8]) -> Image {
  expect file[0] == 0x89 and file[1..8] == "PNG\r\n\x1a\n"
  var chunks = Map<Text, List<u8>>(), at = 8
  while at < file.size {
    end = at + 8 + number_at(file, at)
    expect number_at(file, end) == crc.crc32(0, file[at + 4..end])
    chunks[file[at + 4..at + 8].utf8_lossy()] = file[at + 8..end]
    at = end + 4
  }

  expect chunks.keys() == ["IHDR", "PLTE", "pHYs", "IDAT", "IEND"]
  expect chunks["IHDR"][8..] == [8, 3, 0, 0, 0] and chunks["pHYs"][8..] == [1]
  for axis in [0, 4] {
    expect (F64(number_at(chunks["pHYs"], axis)) * 0.0254).round() == 300.0
  }

  (columns, lines) = (number_at(chunks["IHDR"], 0), number_at(chunks["IHDR"], 4))
  colors = chunks["PLTE"].chunks(3).map(rgb => Int(rgb[0]) * 65_536 + Int(rgb[1]) * 256 + rgb[2])
  filtered = inflate(chunks["IDAT"])
  expect filtered.size == lines * (columns + 1)
  for line in 0..lines { expect filtered[line * (columns + 1)] == 0 }
  Image { columns, lines, colors, filtered }
}
