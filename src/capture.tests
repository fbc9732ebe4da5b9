import random

// Follows the format one bit at a time.
fn expect_same_bits(capture: Capture, bytes: [u8]) {
  expect capture.size == bytes.size / 2
  expect capture.ends_in_half_sample == (bytes.size % 2 == 1)
  for wire, stream in capture.streams {
    expect stream.size == capture.size
    for at in 0..capture.size {
      expect stream.is_high(at) == ((bytes[2 * at + wire / 8] >> (wire % 8)) & 1 == 1)
    }
  }
}

fn read_in_pieces(bytes: [u8], piece_sizes: [u8]) -> Capture {
  var transposer = Transposer(), at = 0
  for size in piece_sizes {
    end = min(at + size, bytes.size)
    transposer.add(bytes[at..end])
    at = end
  }

  transposer.add(bytes[at..])
  transposer.finish()
}

fn noise(size: Size, seed: u8) -> List<u8> {
  var rng = random.new(seed)
  List.filled_by(size, _ => u8(rng.below(256)))
}

test "wire 0 is the lowest bit of a sample's first byte" {
  streams = read_in_pieces([0x01, 0x00, 0x00, 0x80, 0x01, 0x01], []).streams
  expect streams[0].blocks == [0b101]
  expect streams[8].blocks == [0b100]
  expect streams[15].blocks == [0b010]
}

test "every bit reaches its wire, at each size around a block's end" {
  bytes = noise(each(0, 1, 2, 3, 126, 127, 128, 129, 130, 255, 256, 257), 1)
  expect_same_bits(read_in_pieces(bytes, []), bytes)
}

test "it doesn't matter where the pieces are cut" (size: u16, seed: u8, piece_sizes: List<u8>) {
  bytes = noise(300 + Int(size) % 400, seed)
  expect_same_bits(read_in_pieces(bytes, piece_sizes), bytes)
}
