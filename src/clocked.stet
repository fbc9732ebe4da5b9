// Keeps a clock's edges, and the bit that each data wire had at each.
//
// What counts as a pause isn't known until the whole recording has been seen, so these aren't yet
// grouped into words.
import ./edge_times { EdgeTimes, Packer }
import ./piece { Piece, Wire, Wires, has_wire, sample_bytes, wire_count }
import ./positions { Positions }
import ./stream { block_size }

// A piece adds at most half as many edges as it has samples, so a batch still fits in one.
pub const edges_per_batch = 1 << 14

// A run of edges. The samples at those edges are transposed, just as a recording's are.
pub type Batch {
  pub readonly times: EdgeTimes,
  first_sample: Wires,
  changing: Wires,    // the others have their first bit at every edge
  blocks: List<u64>,  // one changing wire's after another's
}

pub spec fn edges_of(batches: [Frozen<Batch>]) -> [Size] {
  batches.flat_map(batch => batch.times.all)
}

// Gathers edges into batches.
pub type Recorder {
  wires: Wires,
  batches: List<Frozen<Batch>> = [],
  times: Packer = Packer(),
  samples: List<u8> = [],  // one for each of those times, and then spare room
  transposed: Piece = Piece(),
}

// All the edges that it has been given, in order.
pub spec fn Recorder.edges(self) -> [Size] { edges_of(@batches) + @times.all }

pub fn Recorder.new(wires: Wires) -> Recorder {
  claim result.edges() == []

  Recorder { wires }
}

pub fn Recorder.add(edit self, at: Size, sample: Wires) {
  claim @edges() == (old self).edges() + [at]

  @make_room(1)
  @samples.store_le16(sample_bytes * @times.size, sample)
  @times.add(at)
}

pub fn Recorder.add_all(edit self, source: Piece, edges: Positions) {
  spec before = (old self).edges()
  claim @edges().size == before.size + edges.size() and before.is_prefix_of(@edges())
  claim every i in 0..edges.size() { @edges()[before.size + i] == source.start + edges.at(i) }

  @make_room(edges.size())
  from = sample_bytes * @times.size
  gather(source.bytes, edges, edit @samples[from..from + sample_bytes * edges.size()])
  @times.add_all(source.start, edges)
}

fn Recorder.make_room(edit self, count: Size) {
  if @times.size >= edges_per_batch { @end_batch() }
  @samples.grow_to(sample_bytes * (@times.size + count), 0)
}

fn gather(source: [u8], edges: Positions, edit samples: [u8]) {
  require samples.size == sample_bytes * edges.size()

  // Four samples go in each store.
  for index in 0..edges.size() / 4 {
    var four: u64 = 0
    for k in 0..4 {
      four |= u64(sample_at(source, edges.at(4 * index + k))) << (16 * k)
    }

    samples.store_le64(4 * sample_bytes * index, four)
  }

  for i in edges.size().round_down(4)..edges.size() {
    samples.store_le16(sample_bytes * i, sample_at(source, edges.at(i)))
  }
}

inline fn sample_at(source: [u8], at: Size) -> Wires { source.load_le16(sample_bytes * at) }

fn Recorder.end_batch(edit self) {
  claim @edges() == (old self).edges() and @times.size == 0

  size = @times.size
  if size == 0 { return }

  samples = @samples[..sample_bytes * size]
  @transposed.fill(0, size, @wires, (edit bytes) => bytes.copy_from(samples))
  changing = @transposed.changing
  var blocks = List<u64>()
  blocks.reserve_exact(changing.count_ones() * size.ceil_div(block_size))
  for wire in 0..wire_count {
    stream = @transposed.stream(wire) else continue
    blocks.extend(stream.blocks[..stream.block_count()])
  }

  times = @times.pack()
  @batches.push(Frozen.of(Batch { times, first_sample: samples.load_le16(0), changing, blocks }))
}

// Puts the edges that are waiting in a batch, and frees the room that they took.
pub fn Recorder.flush(edit self) {
  claim @edges() == (old self).edges()

  @end_batch()
  (@times, @samples, @transposed) = (Packer(), [], Piece())
}

pub fn Recorder.append(edit self, take later: Recorder) {
  claim @edges() == (old self).edges() + later.edges()

  @end_batch()
  @batches.append(later.finish())
}

pub fn Recorder.finish(take self) -> List<Frozen<Batch>> {
  claim edges_of(result) == (old self).edges()

  @end_batch()
  take @batches
}

// Sixty-four bits of each of some wires, with the earliest bit highest.
pub type Row = [u64; wire_count]

// Edges and their bits, unpacked for reading. It has a spare row at the end.
pub type Excerpt { pub readonly edges: List<Size> = [], rows: List<Row> = [] }

// Unpacks `count` edges from the start of the batches, or all that they have.
pub fn excerpt(batches: [Frozen<Batch>], count: Size, wires: [Wire]) -> Excerpt {
  claim result.edges == edges_of(batches).first_items(count)

  var excerpt = Excerpt {}
  excerpt.edges.reserve_exact(count + edge_times.run_size)
  excerpt.rows.grow_to(count / block_size + 2, [0; wire_count])
  for index, batch in batches {
    invariant excerpt.edges == edges_of(batches[..index]).first_items(count)

    proof split_batches(batches, index)
    if excerpt.edges.size == count { break }
    excerpt.append(batch.value, min(batch.times.size, count - excerpt.edges.size), wires)
  }

  excerpt
}

pub proof fn split_batches(batches: [Frozen<Batch>], index: Size) {
  require index <= batches.size
  claim edges_of(batches) == edges_of(batches[..index]) + edges_of(batches[index..])
  claim if index < batches.size {
    edges_of(batches[..index + 1]) == edges_of(batches[..index]) + batches[index].times.all
      and edges_of(batches[index..]) == batches[index].times.all + edges_of(batches[index + 1..])
  }
}

fn Excerpt.append(edit self, batch: Batch, count: Size, wires: [Wire]) {
  claim count <= batch.times.size and @edges == old @edges + batch.times.all[..count]

  start = @edges.size
  batch.times.unpack(count, edit @edges)

  (first_row, shift) = (start / block_size, start % block_size)
  var blocks = List.filled(count.ceil_div(block_size), u64(0))
  edit rows = @rows[first_row..first_row + blocks.size + 1]
  for column, wire in wires {
    if batch.blocks_of(wire) is some(all) {
      reverse_each(all[..blocks.size], edit blocks)
    } else {
      blocks.fill(if has_wire(batch.first_sample, wire) { u64.max_value() } else { 0 })
    }

    // Each block is split between two rows. What comes after the last bit is junk.
    var spilled = rows[0][column] & ~(u64.max_value() >> shift)
    for index, block in blocks {
      rows[index][column] = spilled | (block >> shift)
      spilled = (block <<% 1) <<% (63 - shift)
    }

    rows[blocks.size][column] = spilled
  }
}

simd fn reverse_each(blocks: [u64], edit reversed: [u64]) {
  require blocks.size == reversed.size

  for index, block in blocks { reversed[index] = block.reverse_bits() }
}

fn Batch.blocks_of(self, wire: Wire) -> [u64]? {
  if not has_wire(@changing, wire) { return none }
  before = (@changing & ((u16(1) << wire) - 1)).count_ones()
  @blocks.chunk(before, @times.size.ceil_div(block_size))
}

// Returns each wire's bits at `count` edges from the one at `index`, with the earliest highest.
pub inline fn Excerpt.bits(self, index: Size, count: Size) -> Row {
  require 1 <= count <= 64

  (row, shift) = (index / block_size, index % block_size)
  pair = @rows[row..row + 2]
  var bits = [u64(0); wire_count]
  for k in 0..wire_count {
    bits[k] = ((pair[0][k] <<% shift) | ((pair[1][k] >> 1) >> (63 - shift))) >> (64 - count)
  }

  bits
}
