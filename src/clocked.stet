// Keeps a clock's edges, and the bit that each data wire had at each.
//
// What counts as a pause isn't known until the whole recording has been seen, so these aren't yet
// grouped into words.
part proofs/clocked

import ./edge_times { EdgeTimes, Packer }
import ./format
import ./piece { Piece, Wire, Wires, has_wire, sample_bytes, wire_count }
import ./positions { Positions }
import ./stream { block_size }

// A piece adds at most half as many edges as it has samples, so a batch still fits in one.
pub const edges_per_batch = 1 << 14

// A run of edges. The samples at those edges are transposed, just as a recording's are.
pub type Batch {
  pub readonly times: EdgeTimes,
  first_sample: Wires,
  changing: Wires,    // the others have their first bit at every edge
  blocks: List<u64>,  // one changing wire's after another's
}

pub spec fn edges_of(batches: [Frozen<Batch>]) -> [Size] {
  batches.flat_map(batch => batch.times.all)
}

// The level that a wire had at each edge.
pub spec fn levels_of(batches: [Frozen<Batch>], wire: Wire) -> [Bool] {
  batches.flat_map(batch => batch.levels(wire))
}

spec fn Batch.levels(self, wire: Wire) -> [Bool] {
  opaque

  claim result.size == @times.size
    and every index, level in result { level == @is_high(wire, index) }

  range_list(0, @times.size).map(index => @is_high(wire, index))
}

spec fn Batch.is_high(self, wire: Wire, index: Int) -> Bool {
  if not has_bit(@changing, wire) { return has_bit(@first_sample, wire) }
  block = wires_below(@changing, wire) * @times.size.ceil_div(64) + index / 64
  0 <= block < @blocks.size and has_bit(@blocks[block], index % 64)
}

spec fn wires_below(wires: Wires, end: Int) -> Int {
  if 0 <= end < 16 { (wires & ((u16(1) << end) - 1)).count_ones() } else { wires.count_ones() }
}

spec fn levels_in(samples: [u8], wire: Wire, count: Int) -> [Bool] {
  opaque

  claim result.size == max(count, 0)
    and every at, level in result { level == format.is_high(samples, wire, at) }

  range_list(0, max(count, 0)).map(at => format.is_high(samples, wire, at))
}

// Gathers edges into batches.
pub type Recorder {
  wires: Wires,
  batch_size: Size,  // a batch ends once it has this many edges
  batches: List<Frozen<Batch>> = [],
  times: Packer = Packer(),
  samples: List<u8> = [],  // one for each of those times, and then spare room
  transposed: Piece = Piece(),
}
  claim sample_bytes * @times.size <= @samples.size

// All the edges that it has been given, in order.
pub spec fn Recorder.edges(self) -> [Size] { edges_of(@batches) + @times.all }

pub spec fn Recorder.levels(self, wire: Wire) -> [Bool] {
  levels_of(@batches, wire) + levels_in(@samples, wire, @times.size)
}

// Whether it has the same edges as another, and the same bits on the wires that it's for.
spec fn Recorder.is_same_as(self, other: Recorder) -> Bool {
  @wires == other.wires and @edges() == other.edges() and every wire in 0..wire_count {
    if has_bit(@wires, wire) { @levels(wire) == other.levels(wire) }
  }
}

pub fn Recorder.new(wires: Wires, batch_size: Size = edges_per_batch) -> Recorder {
  claim result.wires == wires and result.edges() == []
  claim every wire in 0..wire_count { result.levels(wire) == [] }

  Recorder { wires, batch_size }
}

pub fn Recorder.add(edit self, at: Size, sample: Wires) {
  claim @wires == old @wires and @edges() == (old self).edges() + [at]
  claim every wire in 0..wire_count {
    if has_bit(@wires, wire) {
      @levels(wire) == (old self).levels(wire) + [has_bit(sample, wire)]
    }
  }

  @make_room(1)
  @samples.store_le16(sample_bytes * @times.size, sample)

  @times.add(at)
}

// A wire's level in a piece at each of some positions.
spec fn levels_at(source: [u8], edges: Positions, wire: Wire) -> [Bool] {
  edges.all().map(at => format.is_high(source, wire, at))
}

pub fn Recorder.add_all(edit self, source: Piece, edges: Positions) {
  spec before = (old self).edges()
  claim @wires == old @wires
    and @edges().size == before.size + edges.size()
    and before.is_prefix_of(@edges())
  claim every i in 0..edges.size() { @edges()[before.size + i] == source.start + edges.at(i) }
  claim every wire in 0..wire_count {
    if has_bit(@wires, wire) {
      @levels(wire) == (old self).levels(wire) + levels_at(source.bytes, edges, wire)
    }
  }

  @make_room(edges.size())
  spec earlier = @samples
  from = sample_bytes * @times.size
  gather(source.bytes, edges, edit @samples[from..from + sample_bytes * edges.size()])
  prove every wire in 0..wire_count {
    levels_in(@samples, wire, @times.size + edges.size())
      == levels_in(earlier, wire, @times.size) + levels_at(source.bytes, edges, wire)
  }

  @times.add_all(source.start, edges)
}

fn Recorder.make_room(edit self, count: Size) {
  claim @is_same_as(old self) and sample_bytes * (@times.size + count) <= @samples.size

  if @times.size >= @batch_size { @end_batch() }
  @samples.grow_to(sample_bytes * (@times.size + count), 0)
}

fn gather(source: [u8], edges: Positions, edit samples: [u8]) {
  require samples.size == sample_bytes * edges.size()

  claim are_gathered(samples, source, edges, edges.size())

  // Four samples go in each store.
  for index in 0..edges.size() / 4 {
    invariant are_gathered(samples, source, edges, 4 * index)

    var four: u64 = 0
    for k in 0..4 {
      four |= u64(sample_at(source, edges.at(4 * index + k))) << (16 * k)
    }

    samples.store_le64(4 * sample_bytes * index, four)
  }

  for i in edges.size().round_down(4)..edges.size() {
    samples.store_le16(sample_bytes * i, sample_at(source, edges.at(i)))
  }
}

inline fn sample_at(source: [u8], at: Size) -> Wires { source.load_le16(sample_bytes * at) }

fn Recorder.end_batch(edit self) {
  claim @is_same_as(old self) and @times.size == 0

  if @times.size == 0 { return }
  batch = Batch.of(@times.pack(), @samples, @wires, edit @transposed)
  @batches.push(Frozen.of(batch))
}

fn Batch.of(take times: EdgeTimes, samples: [u8], wires: Wires, edit transposed: Piece) -> Batch {
  require sample_bytes * times.size <= samples.size

  claim result.times.all == times.all
  claim every wire in 0..wire_count {
    if has_bit(wires, wire) { result.levels(wire) == levels_in(samples, wire, times.size) }
  }

  size = times.size
  transposed.fill(0, size, wires, (edit bytes) => bytes.copy_from(samples[..sample_bytes * size]))
  proof transposed.shows_source(samples, 0, wires)
  changing = transposed.changing
  count = size.ceil_div(block_size)
  var blocks = List<u64>()
  blocks.reserve_exact(changing.count_ones() * count)
  for wire in 0..wire_count {
    invariant blocks.size == wires_below(changing, wire) * count
    invariant every done in 0..wire {
      if has_bit(changing, done) {
        has_levels(blocks, wires_below(changing, done) * count, samples, done, size)
      }
    }

    proof one_more_wire(changing, wire)
    stream = transposed.stream(wire) else continue
    spec before = blocks
    blocks.extend(stream.blocks[..count])
    prove every at in 0..size {
      has_bit(blocks[before.size + at / 64], at % 64) == stream.is_high_at(at)
    }

    prove has_levels(blocks, before.size, samples, wire, size)
  }

  batch = Batch { times, first_sample: samples.load_le16(0), changing, blocks }
  prove every wire in 0..wire_count {
    if has_bit(wires, wire) {
      every at in 0..size { batch.is_high(wire, at) == format.is_high(samples, wire, at) }
    }
  } by {
    piece.sample_has_bits(samples, wire, 0)
  }

  batch
}

// Puts the edges that are waiting in a batch, and frees the room that they took.
pub fn Recorder.flush(edit self) {
  claim @is_same_as(old self)

  @end_batch()
  (@times, @samples, @transposed) = (Packer(), [], Piece())
}

pub fn Recorder.append(edit self, take later: Recorder) {
  claim @wires == old @wires and @edges() == (old self).edges() + later.edges()
  claim every wire in 0..wire_count {
    if has_bit(@wires & later.wires, wire) {
      @levels(wire) == (old self).levels(wire) + later.levels(wire)
    }
  }

  @end_batch()
  @batches.append(later.finish())
}

pub fn Recorder.finish(take self) -> List<Frozen<Batch>> {
  claim edges_of(result) == (old self).edges()
  claim every wire in 0..wire_count {
    if has_bit(old @wires, wire) { levels_of(result, wire) == (old self).levels(wire) }
  }

  @end_batch()
  take @batches
}

// Sixty-four bits of each of some wires, with the earliest bit highest.
pub type Row = [u64; wire_count]

// Edges and their bits, unpacked for reading. It has a spare row at the end.
pub type Excerpt { pub readonly edges: List<Size> = [], rows: List<Row> = [] }

pub spec fn Excerpt.is_high(self, column: Int, index: Int) -> Bool {
  bit_in_rows(@rows, column, index)
}

spec fn bit_in_rows(rows: [Row], column: Int, index: Int) -> Bool {
  0 <= column < wire_count
    and 0 <= index < 64 * rows.size
    and has_bit(rows[index / 64][column], 63 - index % 64)
}

// Whether each column has its wire's level at each of the edges, from the start of the batches.
pub spec fn Excerpt.has_bits_of(self, batches: [Frozen<Batch>], wires: [Wire]) -> Bool {
  every column, wire in wires {
    @edges.size <= levels_of(batches, wire).size and every index in 0..@edges.size {
      @is_high(column, index) == levels_of(batches, wire)[index]
    }
  }
}

// Unpacks `count` edges from the start of the batches, or all that they have.
pub fn excerpt(batches: [Frozen<Batch>], count: Size, wires: [Wire]) -> Excerpt {
  claim result.edges == edges_of(batches).first_items(count)
  claim result.has_bits_of(batches, wires)

  var excerpt = Excerpt {}
  excerpt.edges.reserve_exact(count + edge_times.run_size)
  excerpt.rows.grow_to(count / block_size + 2, [0; wire_count])
  for index, batch in batches {
    invariant excerpt.edges == edges_of(batches[..index]).first_items(count)

    prove every wire in wires { has_batch_at(batches, index, wire) } by {
      finds_batch(batches, index, wire)
    }

    if excerpt.edges.size == count { break }
    excerpt.append(batch.value, min(batch.times.size, count - excerpt.edges.size), wires)
  }

  excerpt
}

fn Excerpt.append(edit self, batch: Batch, count: Size, wires: [Wire]) {
  claim count <= batch.times.size and @edges == old @edges + batch.times.all[..count]

  spec start = (old @edges).size
  claim every column, wire in wires {
    every index in 0..start + count {
      @is_high(column, index)
        == if index < start {
          (old self).is_high(column, index)
        } else {
          batch.levels(wire)[index - start]
        }
    }
  }

  first = @edges.size
  batch.times.unpack(count, edit @edges)

  var blocks = List.filled(count.ceil_div(block_size), u64(0))
  for column, wire in wires {
    invariant every other in 0..wire_count {
      every index in 0..first {
        bit_in_rows(@rows, other, index) == bit_in_rows(old @rows, other, index)
      }
    }

    batch.copy_bits(wire, edit blocks)
    put_column(edit @rows, column, first, blocks)
  }
}

// Fills the blocks with a wire's first bits, with the earliest highest.
inline fn Batch.copy_bits(self, wire: Wire, edit blocks: [u64]) {
  claim every index in 0..64 * blocks.size {
    has_bit(blocks[index / 64], 63 - index % 64) == @is_high(wire, index)
  }

  if @blocks_of(wire) is some(all) {
    reverse_each(all[..blocks.size], edit blocks)
  } else {
    blocks.fill(if has_wire(@first_sample, wire) { u64.max_value() } else { 0 })
  }
}

// Each block is split between two rows. What comes after the last bit is junk.
inline fn put_column(edit rows: [Row], column: Size, start: Size, blocks: [u64]) {
  require column < wire_count, start / block_size + blocks.size < rows.size

  claim every other in 0..wire_count {
    every index in 0..64 * rows.size {
      if other != column or index < start {
        bit_in_rows(rows, other, index) == bit_in_rows(old rows, other, index)
      }
    }
  }

  claim every index in start..start + 64 * blocks.size {
    bit_in_rows(rows, column, index)
      == has_bit(blocks[(index - start) / 64], 63 - (index - start) % 64)
  }

  (first_row, shift) = (start / block_size, start % block_size)
  var spilled = rows[first_row][column] & ~(u64.max_value() >> shift)
  for index, block in blocks {
    invariant every row in 0..rows.size {
      every other in 0..wire_count {
        if other != column or row < first_row { rows[row][other] == (old rows)[row][other] }
      }
    }

    invariant is_spliced(spilled, (old rows)[first_row][column], blocks, index, shift, shift)
      and spilled & (u64.max_value() >> shift) == 0
    invariant every row in first_row..first_row + index {
      is_spliced(
        rows[row][column],
        (old rows)[first_row][column],
        blocks,
        row - first_row,
        shift,
        64,
      )
    }

    proof splices(spilled, block, shift)
    rows[first_row + index][column] = spilled | (block >> shift)
    spilled = (block <<% 1) <<% (63 - shift)
  }

  rows[first_row + blocks.size][column] = spilled
}

simd fn reverse_each(blocks: [u64], edit reversed: [u64]) {
  require blocks.size == reversed.size

  claim every index, block in blocks {
    every k in 0..64 { has_bit(reversed[index], 63 - k) == has_bit(block, k) }
  }

  for index, block in blocks { reversed[index] = mirrored(block, 64) }
}

// Puts the lowest `count` bits in the other order.
pub inline fn mirrored(bits: u64, count: Size) -> u64 {
  require 1 <= count <= 64

  claim every k in 0..64 { has_bit(result, k) == has_bit(bits, count - 1 - k) }

  bits.reverse_bits() >> (64 - count)
}

fn Batch.blocks_of(self, wire: Wire) -> [u64]? {
  if not has_wire(@changing, wire) { return none }
  before = (@changing & ((u16(1) << wire) - 1)).count_ones()
  @blocks.chunk(before, @times.size.ceil_div(block_size))
}

// Returns each wire's bits at `count` edges from the one at `index`, with the earliest highest.
pub inline fn Excerpt.bits(self, index: Size, count: Size) -> Row {
  require 1 <= count <= 64

  claim every column in 0..wire_count {
    every k in 0..64 {
      has_bit(result[column], k) == (k < count and @is_high(column, index + count - 1 - k))
    }
  }

  (row, shift) = (index / block_size, index % block_size)
  pair = @rows[row..row + 2]
  var bits = [u64(0); wire_count]
  for k in 0..wire_count { bits[k] = bits_across(pair[0][k], pair[1][k], shift, count) }

  bits
}

inline fn bits_across(first: u64, second: u64, shift: Size, count: Size) -> u64 {
  require shift < 64, 1 <= count <= 64

  claim every k in 0..64 {
    has_bit(result, k)
      == (k < count
        and if shift + count - k <= 64 {
          has_bit(first, 64 - shift - count + k)
        } else {
          has_bit(second, 128 - shift - count + k)
        })
  }

  ((first <<% shift) | ((second >> 1) >> (63 - shift))) >> (64 - count)
}
