// Compresses bytes as a zlib stream (RFC 1950 and 1951). It only looks for runs of one byte, which
// is what a marbled line is made of, and writes them as one block in the fixed codes.

const shortest_match = 3
const longest_match = 258
const end_of_block = 256

// `pending` has the `count` bits that don't fill a byte yet, with the first one lowest.
type Bits { bytes: List<u8>, pending: Int = 0, count: Int = 0 }

// Adds the low `size` bits of a number, lowest first.
fn Bits.add(edit self, number: Int, size: Int) {
  @pending |= number << @count
  @count += size
  while @count >= 8 {
    @bytes.push(u8(@pending & 0xff))
    @pending >>= 8
    @count -= 8
  }
}

// Returns a symbol's fixed code and its size. The code is reversed, since it goes highest bit
// first.
fn fixed_code(symbol: Int) -> (Int, Int) {
  (code, size) = match symbol {
    0..=143 => (0x30 + symbol, 8)
    144..=255 => (0x190 + symbol - 144, 9)
    256..=279 => (symbol - 256, 7)
    else => (0xc0 + symbol - 280, 8)
  }

  var reversed = 0
  for bit in 0..size { reversed = (reversed << 1) | ((code >> bit) & 1) }
  (reversed, size)
}

const fixed_codes: List<(Int, Int)> = List.filled_by(286, symbol => fixed_code(symbol))

fn Bits.add_symbol(edit self, symbol: Int) {
  (code, size) = fixed_codes[symbol]
  @add(code, size)
}

// Says that the last byte comes this many more times.
fn Bits.add_repeat(edit self, length: Int) {
  require shortest_match <= length <= longest_match

  if length == longest_match {
    @add_symbol(285)
  } else {
    // The symbol gives the top three bits, and how many extra ones follow.
    excess = length - shortest_match
    var extra = 0
    while excess >> extra >= 8 { extra += 1 }
    @add_symbol(257 + 4 * extra + (excess >> extra))
    @add(excess & ((1 << extra) - 1), extra)
  }

  @add(0, 5)  // a distance of 1
}

fn adler32(bytes: [u8]) -> u32 {
  var low = 1, high = 0
  for chunk in bytes.chunks(4096) {
    for byte in chunk {
      low += byte
      high += low
    }

    (low, high) = (low % 65_521, high % 65_521)
  }

  u32((high << 16) | low)
}

pub fn compress(bytes: [u8]) -> List<u8> {
  var bits = Bits { bytes: [0x78, 0x01] }
  bits.add(0b011, 3)  // the last block, in the fixed codes

  var at = 0
  while at < bytes.size {
    limit = if at == 0 { 0 } else { min(longest_match, bytes.size - at) }
    var length = 0
    while length < limit and bytes[at + length] == bytes[at - 1] { length += 1 }

    if length >= shortest_match {
      bits.add_repeat(length)
      at += length
    } else {
      bits.add_symbol(bytes[at])
      at += 1
    }
  }

  bits.add_symbol(end_of_block)
  bits.add(0, 7)  // This pushes out a last byte that isn't full.
  bits.bytes.put_be32(adler32(bytes))
  take bits.bytes
}
