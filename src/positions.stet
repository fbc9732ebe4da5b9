// Lists the set bits of many masks, without a branch that depends on how many each one has.
import cpu/simd512

const position_bytes = 2
const per_layer = 4  // the positions that fit in a u64
const layer_bytes = per_layer * position_bytes
const in_each_field: u64 = 0x0001_0001_0001_0001

// Ascending numbers below 65,536. They're kept as bytes, so that one store can write four.
pub data Positions { bytes: [u8] }

pub inline fn Positions.size(self) -> Size { @bytes.size / position_bytes }
pub inline fn Positions.at(self, index: Size) -> u16 { @bytes.load_le16(position_bytes * index) }

pub inline fn Positions.slice(self, from: Size, to: Size) -> Positions {
  Positions { bytes: @bytes[position_bytes * from..position_bytes * to] }
}

// It's used again and again, so that its memory is allocated only once.
pub type Lister {
  unlisted: List<u64> = [],
  byte_counts: List<u64> = [],  // how much room each mask's positions take
  layers: List<u64> = [],       // each mask's first four positions, then each one's next four…
  bytes: List<u8> = [],
  used: Size = 0,
}

pub fn Lister.new() -> Lister { Lister {} }

pub fn Lister.positions(self) -> Positions { Positions { bytes: @bytes[..@used] } }

// Lists the bits that are set in `masks` and also in `blocks ^ flip`. Bit k of mask i is 64 * i +
// k.
pub fn Lister.list(edit self, masks: [u64], blocks: [u64], flip: u64) {
  require masks.size == blocks.size <= 1024

  size = masks.size
  @unlisted.grow_to(size, 0)
  @byte_counts.grow_to(size, 0)
  (total, most) = select(masks, blocks, flip, edit @unlisted[..size], edit @byte_counts[..size])

  layer_count = most.ceil_div(layer_bytes)
  @layers.grow_to(layer_count * size, 0)
  for layer in 0..layer_count {
    peel(edit @unlisted[..size], edit @layers.chunk(layer, size))
  }

  @used = total
  @bytes.grow_to(total + layer_count * layer_bytes, 0)
  match layer_count {
    0 => {}
    1 => join(@layers, 1, @byte_counts[..size], edit @bytes)
    2 => join(@layers, 2, @byte_counts[..size], edit @bytes)
    else => join(@layers, layer_count, @byte_counts[..size], edit @bytes)
  }
}

// Returns the sum of the byte counts, and the largest.
simd fn select(
  masks: [u64],
  blocks: [u64],
  flip: u64,
  edit selected: [u64],
  edit byte_counts: [u64],
) -> (Size, Size) {
  require masks.size == blocks.size == selected.size == byte_counts.size, masks.size <= 1024

  simd512.enable()
  var total = 0, most = 0
  for i in 0..masks.size {
    mask = masks[i] & (blocks[i] ^ flip)
    count = position_bytes * mask.count_ones()
    selected[i] = mask
    byte_counts[i] = u64(count)
    total += count
    most = max(most, count)
  }

  (total, most)
}

// Moves the lowest four bits of each mask into a layer. If it has fewer, the last fields are junk.
simd fn peel(edit masks: [u64], edit layer: [u64]) {
  require masks.size == layer.size <= 1024

  simd512.enable()
  var starts: u64 = 0
  for i in 0..masks.size {
    var mask = masks[i], fields = starts
    for field in 0..per_layer {
      below = mask -% 1
      fields = fields +% (u64((below & ~mask).count_ones()) << (16 * field))
      mask &= below
    }

    masks[i] = mask
    layer[i] = fields
    starts = starts +% 64 * in_each_field
  }
}

// Writes all of each mask's fields, and lets the next mask's overwrite those that are junk.
inline fn join(layers: [u64], layer_count: Size, byte_counts: [u64], edit bytes: [u8]) {
  require layers.size >= layer_count * byte_counts.size

  var at: Size = 0
  for i, count in byte_counts {
    edit room = bytes[at..at + layer_count * layer_bytes]
    for layer in 0..layer_count {
      room.store_le64(layer * layer_bytes, layers[layer * byte_counts.size + i])
    }

    at += Int(count)
  }
}
