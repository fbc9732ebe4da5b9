// Transposes a recording, which has one bit of each wire in each sample, into a stream per wire.
//
// A sample is two bytes, low byte first. Wire 0 is its lowest bit.
import masks
import ./piece { sample_bytes, wire_count }
import ./recording { Recording }
import ./stream { Stream, block_size }

const block_bytes = block_size * sample_bytes

pub data Capture {
  size: Size,  // in samples
  streams: List<Stream>,
  ends_in_half_sample: Bool,
} where streams.size == wire_count

pub fn of(recording: Recording) -> Capture {
  var transposer = Transposer(expected_bytes: recording.size * sample_bytes), bytes = List<u8>()
  for start in 0..recording.size by 1 << 15 {
    size = min(1 << 15, recording.size - start) * sample_bytes
    bytes.grow_to(size, 0)
    recording.read(start, edit bytes[..size])
    transposer.add(bytes[..size])
  }

  transposer.finish()
}

// Takes a recording in pieces, which may be cut anywhere.
pub type Transposer {
  blocks: [List<u64>; wire_count],
  pending: List<u8>,  // the start of a block whose end hasn't come yet
}

// The expected size only saves the streams from being moved as they grow.
pub fn Transposer.new(expected_bytes: Size = 0) -> Transposer {
  var blocks = [List<u64>(); wire_count]
  for edit list in blocks { list.reserve(expected_bytes.ceil_div(block_bytes)) }
  Transposer { blocks, pending: [] }
}

pub fn Transposer.add(edit self, piece: [u8]) {
  var rest = piece
  if not @pending.is_empty() {
    taken = min(block_bytes - @pending.size, rest.size)
    @pending.extend(rest[..taken])
    if @pending.size < block_bytes { return }
    push_blocks(@pending, edit @blocks)
    @pending.clear()
    rest = rest[taken..]
  }

  whole = rest.size.round_down(block_bytes)
  push_blocks(rest[..whole], edit @blocks)
  @pending.extend(rest[whole..])
}

pub fn Transposer.finish(take self) -> Capture {
  size = @blocks[0].size * block_size + @pending.size / sample_bytes
  ends_in_half_sample = @pending.size % sample_bytes != 0
  if @pending.size >= sample_bytes {
    @pending.grow_to(block_bytes, 0)
    push_blocks(@pending, edit @blocks)
  }

  var streams = List<Stream>()
  for edit list in @blocks {
    streams.push(Stream { blocks: replace(edit list, []), size })
  }

  Capture { size, streams, ends_in_half_sample }
}

simd fn push_blocks(bytes: [u8], edit blocks: [List<u64>; wire_count]) {
  require bytes.size % block_bytes == 0

  for index in 0..bytes.size / block_bytes {
    start = index * block_bytes
    transposed = transpose(bytes[start..start + block_bytes])
    for wire in 0..wire_count { blocks[wire].push(transposed[wire]) }
  }
}

// Turns 64 samples of 16 bits into 16 blocks of 64 bits.
//
// The samples' low and high bytes go in a vector each. One instruction collects the top bit of
// every byte, which is one wire's block, and doubling the bytes brings up the next wire.
inline fn transpose(samples: [u8]) -> [u64; wire_count] {
  require samples.size == block_bytes

  claim every wire in 0..16 {
    every k in 0..64 {
      has_bit(result[wire], k) == has_bit(samples[2 * k + wire / 8], wire % 8)
    }
  }

  var low = [u8(0); block_size], high = [u8(0); block_size]
  for k in 0..block_size { low[k] = u8.wrap(samples.load_le16(sample_bytes * k)) }
  for k in 0..block_size { high[k] = u8(samples.load_le16(sample_bytes * k) >> 8) }

  var blocks = [u64(0); wire_count]
  for bit in reverse 0..8 {
    invariant every k in 0..64 { bit == 0 or low[k] == samples[2 * k] <<% (8 - bit) }
    invariant every k in 0..64 { bit == 0 or high[k] == samples[2 * k + 1] <<% (8 - bit) }
    invariant every done in bit..8 {
      every k in 0..64 { has_bit(blocks[done], k) == has_bit(samples[2 * k], done) }
    }

    invariant every done in bit + 8..16 {
      every k in 0..64 {
        has_bit(blocks[done], k) == has_bit(samples[2 * k + 1], done - 8)
      }
    }

    // This pass's wire has reached the top of each byte.
    prove every k in 0..64 { (low[k] >= 0x80) == has_bit(samples[2 * k], bit) }
    prove every k in 0..64 { (high[k] >= 0x80) == has_bit(samples[2 * k + 1], bit) }

    blocks[bit] = masks.bitmask_x64(k => low[k] >= 0x80)
    blocks[bit + 8] = masks.bitmask_x64(k => high[k] >= 0x80)
    double(edit low)
    double(edit high)
  }

  blocks
}

inline fn double(edit bytes: [u8; block_size]) {
  claim every k in 0..64 { bytes[k] == (old bytes)[k] +% (old bytes)[k] }

  for k in 0..block_size { bytes[k] = bytes[k] +% bytes[k] }
}
