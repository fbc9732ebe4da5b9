// Keeps a clock's edges, and the bit that each data wire had at each.
//
// What counts as a pause isn't known until the whole recording has been seen, so these aren't yet
// grouped into words.
import ./edge_times { EdgeTimes }
import ./piece { Piece, Wire, Wires, has_wire, sample_bytes, wire_count }
import ./positions { Positions }
import ./stream { block_size }

// A piece adds at most half as many edges as it has samples, so a batch still fits in one.
const edges_per_batch = 1 << 14

// A run of edges. The samples at those edges are transposed, just as a recording's are.
pub type Batch {
  pub readonly times: EdgeTimes,
  first_sample: Wires,
  changing: Wires,    // the others have their first bit at every edge
  blocks: List<u64>,  // one changing wire's after another's
}

// Gathers edges into batches.
pub type Recorder {
  wires: Wires,
  batches: List<Frozen<Batch>> = [],
  waiting: Size = 0,  // how many of the times and samples are in use
  times: List<Size> = [],
  samples: List<u8> = [],
  transposed: Piece = Piece(),
}

pub fn Recorder.new(wires: Wires) -> Recorder { Recorder { wires } }

pub fn Recorder.add(edit self, at: Size, sample: Wires) {
  index = @make_room(1)
  @times[index] = at
  @samples.store_le16(sample_bytes * index, sample)
}

pub fn Recorder.add_all(edit self, source: Piece, edges: Positions) {
  from = @make_room(edges.size())
  list_times(source.start, edges, edit @times[from..@waiting])
  gather(source.bytes, edges, edit @samples[sample_bytes * from..sample_bytes * @waiting])
}

// Returns where the room begins.
fn Recorder.make_room(edit self, count: Size) -> Size {
  if @waiting >= edges_per_batch { @end_batch() }
  @waiting += count
  @times.grow_to(@waiting, 0)
  @samples.grow_to(sample_bytes * @waiting, 0)
  @waiting - count
}

simd fn list_times(offset: Size, edges: Positions, edit times: [Size]) {
  require times.size == edges.size(), offset <= (1 << 56) - (1 << 16)

  for i in 0..times.size { times[i] = offset + edges.at(i) }
}

fn gather(source: [u8], edges: Positions, edit samples: [u8]) {
  require samples.size == sample_bytes * edges.size()

  for i in 0..edges.size() {
    samples.store_le16(sample_bytes * i, source.load_le16(sample_bytes * Int(edges.at(i))))
  }
}

fn Recorder.end_batch(edit self) {
  size = replace(edit @waiting, 0)
  if size == 0 { return }

  samples = @samples[..sample_bytes * size]
  @transposed.fill(0, size, @wires, (edit bytes) => bytes.copy_from(samples))
  changing = @transposed.changing
  var blocks = List<u64>()
  blocks.reserve_exact(changing.count_ones() * size.ceil_div(block_size))
  for wire in 0..wire_count {
    stream = @transposed.stream(wire) else continue
    blocks.extend(stream.blocks[..stream.block_count()])
  }

  times = edge_times.of(@times[..size])
  @batches.push(Frozen.of(Batch { times, first_sample: samples.load_le16(0), changing, blocks }))
}

// Puts the edges that are waiting in a batch, and frees the room that they took.
pub fn Recorder.flush(edit self) {
  @end_batch()
  (@times, @samples, @transposed) = ([], [], Piece())
}

pub fn Recorder.append(edit self, take later: Recorder) {
  @end_batch()
  @batches.append(later.finish())
}

pub fn Recorder.finish(take self) -> List<Frozen<Batch>> {
  @end_batch()
  take @batches
}

// Sixty-four bits of each of some wires, with the earliest bit highest.
pub type Row = [u64; wire_count]

// Edges and their bits, unpacked for reading. It has a spare row at the end.
pub type Excerpt { pub readonly edges: List<Size> = [], rows: List<Row> = [] }

// Unpacks `count` edges from the start of the batches, or all that they have.
pub fn excerpt(batches: [Frozen<Batch>], count: Size, wires: [Wire]) -> Excerpt {
  var excerpt = Excerpt {}
  excerpt.edges.reserve_exact(count)
  excerpt.rows.grow_to(count / block_size + 2, [0; wire_count])
  for batch in batches {
    if excerpt.edges.size == count { break }
    excerpt.append(batch.value, min(batch.times.size, count - excerpt.edges.size), wires)
  }

  excerpt
}

fn Excerpt.append(edit self, batch: Batch, count: Size, wires: [Wire]) {
  start = @edges.size
  @edges.grow_by(count, 0)
  batch.times.unpack(edit @edges[start..])

  (first_row, shift) = (start / block_size, start % block_size)
  for column, wire in wires {
    blocks = batch.blocks_of(wire)
    level = if has_wire(batch.first_sample, wire) { u64.max_value() } else { 0 }
    for index in 0..count.ceil_div(block_size) {
      unwanted = max((index + 1) * block_size - count, 0)
      block = if blocks is some(all) { all[index].reverse_bits() } else { level }
      bits = block & (u64.max_value() <<% unwanted)
      @rows[first_row + index][column] |= bits >> shift
      @rows[first_row + index + 1][column] |= (bits <<% 1) <<% (63 - shift)
    }
  }
}

fn Batch.blocks_of(self, wire: Wire) -> [u64]? {
  if not has_wire(@changing, wire) { return none }
  before = (@changing & ((u16(1) << wire) - 1)).count_ones()
  @blocks.chunk(before, @times.size.ceil_div(block_size))
}

// Returns each wire's bits at `count` edges from the one at `index`, with the earliest highest.
pub inline fn Excerpt.bits(self, index: Size, count: Size) -> Row {
  require 1 <= count <= 64

  (row, shift) = (index / block_size, index % block_size)
  pair = @rows[row..row + 2]
  var bits = [u64(0); wire_count]
  for k in 0..wire_count {
    bits[k] = ((pair[0][k] <<% shift) | ((pair[1][k] >> 1) >> (63 - shift))) >> (64 - count)
  }

  bits
}
