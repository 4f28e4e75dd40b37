// Writes a picture of a few colors as a PNG.
import crc
import ./deflate

const signature: [u8; 8] = [0x89, 'P', 'N', 'G', '\r', '\n', 0x1a, '\n']

// This is 300 dots to the inch.
const dots_per_meter = 11_811

fn add_chunk(edit file: List<u8>, kind: Str, contents: [u8]) {
  file.put_be32(u32(contents.size))
  file.extend(kind)
  file.extend(contents)
  file.put_be32(crc.crc32(crc.crc32(0, kind), contents))
}

// `pixels` goes line by line from the top, and each is a position in `colors`, which are 0xRRGGBB.
pub fn encode(columns: u16, lines: u16, colors: [Int], pixels: [u8]) -> List<u8> {
  require pixels.size == Int(columns) * lines

  var header = List<u8>()
  header.put_be32(columns)
  header.put_be32(lines)
  header.extend([8, 3, 0, 0, 0])  // a byte for each pixel, from a palette, and not interlaced

  var palette = List<u8>()
  for color in colors { palette.extend(u32(color).be_bytes()[1..]) }

  var density = List<u8>()
  density.put_be32(dots_per_meter)
  density.put_be32(dots_per_meter)
  density.push(1)  // the meter

  var filtered = List<u8>()
  for line in pixels.chunks(columns) {
    filtered.push(0)  // no filter
    filtered.extend(line)
  }

  var file: List<u8> = copy signature[..]
  add_chunk(edit file, "IHDR", header)
  add_chunk(edit file, "PLTE", palette)
  add_chunk(edit file, "pHYs", density)
  add_chunk(edit file, "IDAT", deflate.compress(filtered))
  add_chunk(edit file, "IEND", [])
  file
}
