import ./png_reader { inflate }

test "the bytes are those that zlib gives in its fixed codes" {
  expect compress([]) == [0x78, 0x01, 0x03, 0x00, 0, 0, 0, 1]
  expect compress("a") == [0x78, 0x01, 0x4b, 0x04, 0x00, 0x00, 0x62, 0x00, 0x62]
}

test "a run of any length comes back" {
  for length in 0..800 {
    bytes = List.filled(length, u8(255))
    expect inflate(compress(bytes)) == bytes
  }
}

type RunLength = Int where 0 <= it <= 600

test "any mix of runs and single bytes comes back" (pieces: List<(List<u8>, u8, RunLength)>) {
  var bytes = List<u8>()
  for (singles, repeated, length) in pieces {
    bytes.extend(singles)
    bytes.grow_by(length, repeated)
  }

  expect inflate(compress(bytes)) == bytes
}

test "a long run takes less than a hundredth of its size" {
  bytes = List.filled(100_000, u8(255))
  expect compress(bytes).size < 1000 and inflate(compress(bytes)) == bytes
}
