import random

fn noise(size: Size, seed: u8) -> List<u8> {
  var rng = random.new(seed)
  List.filled_by(sample_bytes * size, _ => u8(rng.below(256)))
}

fn Piece.fill_with(edit self, samples: [u8], wanted: Wires = all_wires) {
  @fill(0, samples.size / sample_bytes, wanted, (edit bytes) => bytes.copy_from(samples))
}

// Follows the format one bit at a time.
fn expect_same_bits(piece: Piece, samples: [u8], wanted: Wires = all_wires) {
  for wire in 0..wire_count {
    levels = List.filled_by(piece.size, at => (samples[2 * at + wire / 8] >> (wire % 8)) & 1 == 1)
    if piece.stream(wire) is some(stream) {
      expect List.filled_by(stream.size, at => stream.is_high(at)) == levels
      expect has_wire(wanted, wire) and levels.has(not levels[0])
    } else {
      expect not has_wire(wanted, wire) or not levels.has(not levels[0])
    }
  }
}

test "wire 0 is the lowest bit of a sample's first byte" {
  var piece = Piece()
  piece.fill_with([0x01, 0x00, 0x00, 0x80, 0x01, 0x01])
  expect (try piece.stream(0)).blocks[0] & 0b111 == 0b101
  expect (try piece.stream(8)).blocks[0] & 0b111 == 0b100
  expect (try piece.stream(15)).blocks[0] & 0b111 == 0b010
}

test "every bit reaches its wire, at each size around the end of a block or a group" {
  samples = noise(each(1, 2, 63, 64, 65, 127, 128, 129, 511, 512, 513), 1)
  var piece = Piece()
  piece.fill_with(samples)
  expect_same_bits(piece, samples)
}

test "a wire that changes only in the last sample isn't still" {
  var samples = List.filled(sample_bytes * each(2, 512, 513, 4097), u8(0xf0)), piece = Piece()
  samples[samples.size - 1] = 0x70
  piece.fill_with(samples)
  expect_same_bits(piece, samples)
}

test "nothing is left over from an earlier filling" (sizes: (u16, u8), seed: u8, wanted: Wires) {
  var piece = Piece()
  piece.fill_with(noise(1 + sizes.0 % 700, seed))
  samples = noise(1 + Int(sizes.1), ~seed).map(byte => byte & seed)
  piece.fill_with(samples, wanted)
  expect_same_bits(piece, samples, wanted)
}
