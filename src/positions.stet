// Lists the set bits of many masks, without a branch that depends on how many each one has.
import cpu/simd512

const position_bytes = 2
const per_layer = 4  // the positions that fit in a u64
const layer_bytes = per_layer * position_bytes
const in_each_field: u64 = 0x0001_0001_0001_0001

pub const row_size = 8                           // masks
const row_room = row_size * 64 * position_bytes  // for all that a row's masks can write

// Where each mask of the first row starts, in each of its fields.
const first_starts = starts_of_first_row()

fn starts_of_first_row() -> [u64; row_size] {
  var starts = [u64(0); row_size]
  for k in 0..row_size { starts[k] = 64 * u64(k) * in_each_field }
  starts
}

// Ascending numbers below 65,536. They're kept as bytes, so that one store can write four.
pub data Positions { bytes: [u8] }

pub inline fn Positions.size(self) -> Size { @bytes.size / position_bytes }
pub inline fn Positions.at(self, index: Size) -> u16 { @bytes.load_le16(position_bytes * index) }

pub spec fn Positions.all(self) -> [Int] {
  range_list(0, @bytes.size / 2).map(index => @bytes[2 * index] + 256 * @bytes[2 * index + 1])
}

pub inline fn Positions.slice(self, from: Size, to: Size) -> Positions {
  Positions { bytes: @bytes[position_bytes * from..position_bytes * to] }
}

pub simd fn Positions.ascend(self) -> Bool {
  claim if result {
    every i in 1..@size() { @at(i - 1) < @at(i) }
  }

  simd512.enable()
  var smallest_step: u16 = 1
  for i in 0..@size() - 1 {
    smallest_step = min(smallest_step, @at(i + 1).saturating_sub(@at(i)))
  }

  smallest_step > 0
}

// Writes the distance from each position to the next.
pub simd fn Positions.measure_gaps(self, edit gaps: [u16]) {
  require @size() == gaps.size + 1

  claim every i, gap in gaps { gap == distance(@at(i), @at(i + 1)) }

  simd512.enable()
  for i in 0..gaps.size { gaps[i] = distance(@at(i), @at(i + 1)) }
}

pub inline fn distance(a: u16, b: u16) -> u16 { max(a, b) - min(a, b) }

// How much room a mask's positions take.
type ByteCount = Int where 0 <= it <= 64 * position_bytes

// It's used again and again, so that its memory is allocated only once.
pub type Lister {
  unlisted: List<u64> = [],
  byte_counts: List<ByteCount> = [],
  layers: List<u64> = [],  // each mask's first four positions, then each one's next four…
  bytes: List<u8> = [],
  used: Size = 0,
}

pub fn Lister.new() -> Lister { Lister {} }

pub fn Lister.positions(self) -> Positions { Positions { bytes: @bytes[..@used] } }

// Lists the bits that are set in `marks` and also in `blocks ^ flip`. Bit k of item i is 64 * i +
// k.
pub simd fn Lister.list(edit self, marks: [u64], blocks: [u64], flip: u64) {
  require marks.size == blocks.size <= 1024, marks.size % row_size == 0

  size = marks.size
  @unlisted.grow_to(size, 0)
  @byte_counts.grow_to(size, 0)
  @layers.grow_to(size, 0)
  edit unlisted = @unlisted[..size]
  edit byte_counts = @byte_counts[..size]

  var has_more =
    peel_first(marks, blocks, flip, edit unlisted, edit byte_counts, edit @layers[..size])
  var layer_count: Size = 1
  while has_more {
    @layers.grow_to((layer_count + 1) * size, 0)
    has_more = peel_again(edit unlisted, edit @layers.chunk(layer_count, size))
    layer_count += 1
  }

  @bytes.grow_to(layer_count * size * layer_bytes + row_room, 0)
  @used = match layer_count {
    1 => join(@layers, 1, byte_counts, edit @bytes)
    2 => join(@layers, 2, byte_counts, edit @bytes)
    else => join(@layers, layer_count, byte_counts, edit @bytes)
  }
}

// This and peel_again return whether any bits are left.
inline fn peel_first(
  marks: [u64],
  blocks: [u64],
  flip: u64,
  edit unlisted: [u64],
  edit byte_counts: [ByteCount],
  edit layer: [u64],
) -> Bool {
  require marks.size == blocks.size == unlisted.size == byte_counts.size == layer.size

  var starts = first_starts, left = [u64(0); row_size]
  for index in 0..marks.size / row_size {
    at = index * row_size
    var row = [u64(0); row_size]
    for k in 0..row_size { row[k] = marks[at + k] & (blocks[at + k] ^ flip) }
    for k in 0..row_size { byte_counts[at + k] = position_bytes * row[k].count_ones() }
    peel(edit row, edit starts, edit layer[at..at + row_size])
    for k in 0..row_size { unlisted[at + k] = row[k] }
    for k in 0..row_size { left[k] |= row[k] }
  }

  left.any(mask => mask != 0)
}

inline fn peel_again(edit unlisted: [u64], edit layer: [u64]) -> Bool {
  require unlisted.size == layer.size

  var starts = first_starts, left = [u64(0); row_size]
  for index in 0..unlisted.size / row_size {
    at = index * row_size
    var row = [u64(0); row_size]
    for k in 0..row_size { row[k] = unlisted[at + k] }
    peel(edit row, edit starts, edit layer[at..at + row_size])
    for k in 0..row_size { unlisted[at + k] = row[k] }
    for k in 0..row_size { left[k] |= row[k] }
  }

  left.any(mask => mask != 0)
}

// Moves the lowest four bits of each mask into a layer, and `starts` on to the next row. If a mask
// has fewer, its last fields are junk, which may wrap.
inline fn peel(edit row: [u64; row_size], edit starts: [u64; row_size], edit layer: [u64]) {
  require layer.size == row_size

  var fields = [u64(0); row_size]
  for _ in 0..per_layer {
    for k in 0..row_size {
      below = row[k] -% 1
      fields[k] = (fields[k] >> 16) | (u64((below & ~row[k]).count_ones()) << 48)
      row[k] &= below
    }
  }

  for k in 0..row_size { layer[k] = fields[k] +% starts[k] }
  for k in 0..row_size { starts[k] = starts[k] +% 64 * row_size * in_each_field }
}

// Writes all of each mask's fields, and lets the next mask's overwrite those that are junk. Returns
// how many bytes the rest take.
inline fn join(
  layers: [u64],
  layer_count: Size,
  byte_counts: [ByteCount],
  edit bytes: [u8],
) -> Size {
  require layer_count <= 16, layers.size >= layer_count * byte_counts.size

  var used: Size = 0
  for index in 0..byte_counts.size / row_size {
    edit room = bytes[used..used + row_room]
    var at = 0
    for k in 0..row_size {
      i = index * row_size + k
      for layer in 0..layer_count {
        room.store_le64(at + layer * layer_bytes, layers[layer * byte_counts.size + i])
      }

      at += byte_counts[i]
    }

    used += at
  }

  used
}
