// Transposes a run of samples, which have one bit of each wire, into a stream per wire.
//
// A sample is two bytes, low byte first. Wire 0 is its lowest bit.
part proofs/piece

import masks
import ./format
import ./stream { Stream, block_size }

pub const wire_count = 16
pub const sample_bytes = 2

// A piece and its streams fit in a core's cache, and a position in it fits in a u16.
pub const largest_piece = 1 << 16

// Samples are transposed eight blocks at a time, as many as the vector registers hold.
const group_blocks = 8
const block_bytes = block_size * sample_bytes
const group_bytes = group_blocks * block_bytes

pub type Wire = Int where 0 <= it < wire_count

// A bit for each wire. A sample is the set of the wires that are high.
pub type Wires = u16

pub const all_wires: Wires = 0xffff

pub fn set_of(wires: [Wire]) -> Wires {
  claim every wire in wires { has_bit(result, wire) }

  var set: Wires = 0
  for wire in wires { set |= u16(1) << wire }

  set
}

pub inline fn has_wire(set: Wires, wire: Wire) -> Bool {
  claim result == has_bit(set, wire)

  (set >> wire) & 1 == 1
}

// It's filled again and again, so that its memory is allocated only once.
pub type Piece {
  pub readonly start: Size = 0,  // where its first sample is in the recording
  pub readonly size: Size = 0,
  pub readonly bytes: List<u8> = [],
  pub readonly changing: Wires = 0,  // of the wanted wires
  streams: [Stream; wire_count] = [Stream { blocks: [], size: 0 }; wire_count],
}

pub fn Piece.new() -> Piece { Piece {} }

pub fn Piece.end(self) -> Size { @start + @size }

// Whether a wire's stream has exactly its bits from the sample `start` on, in order.
pub spec fn has_bits(stream: Stream, recording: [u8], wire: Int, start: Int) -> Bool {
  every at in 0..stream.size {
    stream.is_high_at(at) == format.is_high(recording, wire, start + at)
  }
}

// Whether this piece is a recording's samples from `start` on. Of the wanted wires, only one that's
// still has no stream.
pub spec fn Piece.shows(self, recording: [u8], start: Int, wanted: Wires) -> Bool {
  every wire in 0..wire_count {
    if has_bit(@changing, wire) {
      @streams[wire].size == @size and has_bits(@streams[wire], recording, wire, start)
    } else {
      not has_bit(wanted, wire) or format.is_still(recording, wire, start, start + @size)
    }
  }
}

pub spec fn Piece.has_samples_of(self, recording: [u8]) -> Bool {
  2 * @size <= @bytes.size and format.are_from(@bytes[..2 * @size], recording, @start)
}

// Has `read` supply the samples, and transposes those of the wanted wires that change in them.
pub fn Piece.fill<E>(
  edit self,
  start: Size,
  size: Size,
  wanted: Wires,
  read: fn(edit [u8]) fails E,
) {
  require 1 <= size <= largest_piece

  used = size * sample_bytes
  @bytes.grow_to(used.round_up(group_bytes), 0)
  read(edit @bytes[..used])
  @split(start, size, wanted)
}

fn Piece.split(edit self, start: Size, size: Size, wanted: Wires) {
  require 1 <= size <= largest_piece, (size * sample_bytes).round_up(group_bytes) <= @bytes.size

  claim @start == start and @size == size
  claim format.are_from(@bytes[..2 * size], old @bytes, 0)
  claim @shows(@bytes, 0, wanted)

  (@start, @size) = (start, size)
  padded = (size * sample_bytes).round_up(group_bytes)
  pad(edit @bytes[..padded], size)
  samples = @bytes[..padded]
  @changing = find_changing(samples, wanted)
  make_room(edit @streams, @changing, size, padded / group_bytes * group_blocks)
  if @changing != 0 { transpose(samples, @changing, edit @streams) }

  prove every wire in 0..wire_count {
    if has_bit(wanted, wire) and not has_bit(@changing, wire) {
      format.is_still(@bytes, wire, 0, size)
    }
  } by {
    prove every at in 0..size {
      format.is_high(samples, wire, at) == format.is_high(samples, wire, 0)
    } by {
      sample_has_bits(samples, wire, at)
      sample_has_bits(samples, wire, 0)
      prove differs(samples, at) & wanted & ~@changing == 0
    }
  }
}

// The padding repeats the last sample, so that no wire seems to change because of it.
inline fn pad(edit samples: [u8], size: Size) {
  claim every at in 0..min(2 * size, samples.size) { samples[at] == (old samples)[at] }

  last = samples.load_le16(sample_bytes * (size - 1))
  for at in size..samples.size / sample_bytes { samples.store_le16(sample_bytes * at, last) }
}

inline fn make_room(edit streams: [Stream; wire_count], wires: Wires, size: Size, blocks: Size) {
  claim every wire in 0..wire_count {
    if has_bit(wires, wire) { streams[wire].size == size }
  }

  for wire, edit stream in streams {
    if not has_wire(wires, wire) { continue }
    stream.blocks.grow_to(blocks, 0)
    stream.size = size
  }
}

pub spec fn Piece.change_count(self, wire: Wire) -> Int {
  if has_bit(@changing, wire) { @streams[wire].change_count() } else { 0 }
}

// Whether a piece has the recording's changes at all of its samples but the first.
pub spec fn Piece.has_changes_of(self, recording: [u8], wanted: Wires) -> Bool {
  every wire in 0..wire_count {
    if has_bit(wanted, wire) {
      @change_count(wire) == format.changes_in(recording, wire, @start + 1, @start + @size)
    }
  }
}

// Here and in a stream, samples are counted from the start of the piece.
pub inline fn Piece.sample(self, at: Size) -> Wires {
  claim every recording: List<u8> {
    every wire in 0..wire_count {
      if at < @size and @has_samples_of(recording) {
        has_bit(result, wire) == format.is_high(recording, wire, @start + at)
      }
    }
  }

  @bytes.load_le16(sample_bytes * at)
}

// Returns none for a wire that's still, or that wasn't wanted.
pub fn Piece.stream(self, wire: Wire) -> read Stream? {
  if has_wire(@changing, wire) { @streams[wire] } else { none }
}

// Returns those of the wanted wires that aren't at the same level in every sample.
simd fn find_changing(samples: [u8], wanted: Wires) -> Wires {
  require samples.size > 0, samples.size % group_bytes == 0

  // No wire is taken to be still if it changes.
  claim every at in 0..samples.size / sample_bytes { differs(samples, at) & wanted & ~result == 0 }

  var found: Wires = 0
  for index in 0..samples.size / group_bytes {
    invariant every at in 0..512 * index { differs(samples, at) & ~found == 0 }

    found |= changing_in_group(samples, index)
    if found & wanted == wanted { break }
  }

  found & wanted
}

// The wires that aren't as they were in the first sample.
inline fn differs(samples: [u8], at: Size) -> Wires {
  samples.load_le16(sample_bytes * at) ^ samples.load_le16(0)
}

inline fn changing_in_group(samples: [u8], index: Size) -> Wires {
  require (index + 1) * group_bytes <= samples.size

  claim every at in 512 * index..512 * index + 512 { differs(samples, at) & ~result == 0 }

  var lanes = [u16(0); 32]
  for row in 0..16 {
    invariant every k in 0..32 {
      every done in 0..row {
        differs(samples, 512 * index + 32 * done + k) & ~lanes[k] == 0
      }
    }

    for k in 0..32 { lanes[k] |= differs(samples, 512 * index + 32 * row + k) }
  }

  var found: Wires = 0
  for k in 0..32 {
    invariant every done in 0..k { lanes[done] & ~found == 0 }

    found |= lanes[k]
  }

  prove every at in 512 * index..512 * index + 512 {
    differs(samples, 512 * index + 32 * (at % 512 / 32) + at % 32) & ~lanes[at % 32] == 0
  }

  found
}

// Whether the first `count` blocks have a wire's bit from each of the samples, in its place.
spec fn holds_wire(blocks: [u64], samples: [u8], wire: Wire, count: Int) -> Bool {
  count <= blocks.size and 128 * count <= samples.size and every block in 0..count {
    every k in 0..64 {
      has_bit(blocks[block], k) == has_bit(samples[128 * block + 2 * k + wire / 8], wire % 8)
    }
  }
}

// The samples' low and high bytes go in vectors of their own. One instruction then tests a bit in
// each of 64 bytes, which gives one wire's block.
simd fn transpose(samples: [u8], wires: Wires, edit streams: [Stream; wire_count]) {
  claim every wire in 0..wire_count { streams[wire].size == (old streams)[wire].size }
  claim every wire in 0..wire_count {
    if has_wire(wires, wire) {
      holds_wire(streams[wire].blocks, samples, wire, samples.size / group_bytes * group_blocks)
    }
  }

  for index in 0..samples.size / group_bytes {
    group = samples[index * group_bytes..(index + 1) * group_bytes]
    first_block = index * group_blocks
    for half in 0..2 {
      if (wires >> (8 * half)) & 0xff == 0 { continue }
      rows = halves(group, half)
      for bit in 0..8 {
        invariant every wire in 0..wire_count {
          if has_wire(wires, wire) {
            holds_wire(
              streams[wire].blocks,
              samples,
              wire,
              first_block + if wire < 8 * half + bit { 8 } else { 0 },
            )
          }
        }

        wire = 8 * half + bit
        if not has_wire(wires, wire) { continue }
        collect(rows, bit, edit streams[wire].blocks[first_block..first_block + group_blocks])
      }
    }
  }
}

// Returns each sample's low byte if `half` is 0, or its high byte if it's 1.
inline fn halves(group: [u8], half: Int) -> [[u8; block_size]; group_blocks] {
  require group.size == group_bytes, 0 <= half < 2

  claim every row in 0..8 {
    every k in 0..64 { result[row][k] == group[128 * row + 2 * k + half] }
  }

  var rows = [[u8(0); block_size]; group_blocks]
  for row in 0..group_blocks {
    for k in 0..block_size {
      rows[row][k] = u8.wrap(group.load_le16(row * block_bytes + sample_bytes * k) >> (8 * half))
    }
  }

  rows
}

inline fn collect(rows: [[u8; block_size]; group_blocks], bit: Int, edit blocks: [u64]) {
  require 0 <= bit < 8, blocks.size == group_blocks

  claim every row in 0..8 {
    every k in 0..64 { has_bit(blocks[row], k) == has_bit(rows[row][k], bit) }
  }

  selector = u8(1) << bit
  for row in 0..group_blocks {
    blocks[row] = masks.bitmask_x64(k => rows[row][k] & selector != 0)
  }
}
