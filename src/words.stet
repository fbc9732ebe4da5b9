// Groups a clock's edges into words, and reads the data bits at those edges.
import cpu/simd512
import ./clocked { Batch, Excerpt, Row }
import ./edge_times { EdgeTimes }
import ./piece { Wire, wire_count }

pub type Edge = rising | falling
pub type WordSize = Int where 1 <= it <= 64
pub type BitOrder = msb_first | lsb_first

pub data Framing {
  edge: Edge,
  word_size: WordSize,
  longest_gap: Size,  // between two edges of a word. Any longer gap is a pause
}

pub fn Framing.is_pause(self, from: Size, to: Size) -> Bool { to - from > @longest_gap }

pub type Cut = pause | end_of_recording

// Some words with no pause among them. A word is the samples at which its bits were clocked in, so
// it serves for every data wire.
pub type Run {
  pub readonly whole: [Size],     // the edges of the whole words
  pub readonly leftover: [Size],  // those of an incomplete word after them, if there is one
  pub readonly cut_by: Cut,       // what left that word incomplete
}

// Where a run begins: in an excerpt's edges, and in its burst.
pub data Place { excerpt: read Excerpt, index: Size, whole_before: Size }

// Returns the value on each wire of the word that begins at `whole[at]`.
pub inline fn Run.values(self, place: Place, at: Size, size: WordSize, order: BitOrder) -> Row {
  require at + size <= @whole.size

  var values = place.excerpt.bits(place.index + at, size)
  if order == :lsb_first {
    for k in 0..wire_count { values[k] = values[k].reverse_bits() >> (64 - size) }
  }

  values
}

// An incomplete word has no value, only bits. Returns each wire's as they came, as in "101".
pub fn Run.leftover_bits(self, place: Place) -> List<Text> {
  count = @leftover.size
  place.excerpt.bits(place.index + @whole.size, count).map(bits => bits.to_radix(2, count))
}

// A recording's words, which can be read a batch at a time, in any order.
pub type Words {
  pub readonly framing: Framing,
  batches: List<Frozen<Batch>>,
  carried: List<Size>,  // how many edges each batch's first burst had in earlier batches
  recording_size: Size,
}

pub fn of(take batches: List<Frozen<Batch>>, framing: Framing, recording_size: Size) -> Words {
  var carried = List<Size>(), in_burst: Size = 0, previous_edge: Size = 0
  for batch in batches {
    times = batch.times
    if framing.is_pause(previous_edge, times.first) { in_burst = 0 }
    carried.push(in_burst)
    in_burst = times.count_after_pause(framing.longest_gap) else (in_burst + times.size)
    previous_edge = times.last
  }

  Words { framing, batches, carried, recording_size }
}

pub fn Words.batch_count(self) -> Size { @batches.size }

pub fn Words.times_in(self, batch: Size) -> read EdgeTimes { @batches[batch].times }

// Visits in order the words that begin in a batch. The last may end in a later one.
pub inline fn Words.each_in<E>(self, batch: Size, wires: [Wire], visit: fn(Run, Place) fails E) {
  framing = @framing
  own_edges = @batches[batch].times.size
  excerpt = clocked.excerpt(@batches[batch..], own_edges + framing.word_size - 1, wires)
  edges = excerpt.edges[..]

  // The first few edges may end a word that began in an earlier batch.
  var whole_before: Size = @carried[batch].ceil_div(framing.word_size)
  missing = whole_before * framing.word_size - @carried[batch]
  var index = count_before_pause(edges.first_items(missing), framing)

  while index < own_edges {
    if index > 0 and framing.is_pause(edges[index - 1], edges[index]) { whole_before = 0 }
    wanted = (own_edges - index).round_up(framing.word_size)
    run = first_run(edges[index..].first_items(wanted), framing, @recording_size)
    visit(run, Place { excerpt, index, whole_before })
    index += run.whole.size + run.leftover.size
  }
}

// The edges have to be enough for some whole words, or else all that are left in the recording.
fn first_run(edges: [Size], framing: Framing, recording_size: Size) -> Run {
  require edges.size > 0

  // A run is the next edges in order. Only whole words go in `whole`, and none is left over.
  claim result.whole + result.leftover == edges[..result.whole.size + result.leftover.size]
  claim result.whole.size % framing.word_size == 0
  claim result.leftover.size < framing.word_size

  // No word reaches across a pause.
  claim every i in 1..result.whole.size + result.leftover.size {
    edges[i] - edges[i - 1] <= framing.longest_gap
  }

  // While there are more edges, only a pause ends a run.
  claim every end in 0..edges.size {
    if end == result.whole.size + result.leftover.size {
      end > 0 and edges[end] - edges[end - 1] > framing.longest_gap and result.cut_by == :pause
    }
  }

  count = count_before_pause(edges, framing)
  is_paused = count < edges.size or framing.is_pause(edges[count - 1], recording_size)
  whole = count.round_down(framing.word_size)
  Run {
    whole: edges[..whole],
    leftover: edges[whole..count],
    cut_by: if is_paused { :pause } else { :end_of_recording },
  }
}

simd fn count_before_pause(edges: [Size], framing: Framing) -> Size {
  simd512.enable()
  for i in 1..edges.size {
    if framing.is_pause(edges[i - 1], edges[i]) { return i }
  }

  edges.size
}
