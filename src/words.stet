// Groups a clock's edges into words, and reads the data bits at those edges.
import ./clocked { Batch, Excerpt, Row }
import ./edge_times { EdgeTimes }
import ./piece { Wire, wire_count }

pub type Edge = rising | falling
pub type WordSize = Int where 1 <= it <= 64
pub type BitOrder = msb_first | lsb_first

pub data Framing {
  edge: Edge,
  word_size: WordSize,
  longest_gap: Size,  // between two edges of a word. Any longer gap is a pause
}

pub fn Framing.is_pause(self, from: Size, to: Size) -> Bool { to - from > @longest_gap }

pub type Cut = pause | end_of_recording

// A word is the samples at which its bits were clocked in, so it serves for every data wire.
pub type Word { pub readonly edges: [Size], pub readonly cut_by: Cut? } where 1 <= edges.size <= 64

pub fn Word.first(self) -> Size { @edges[0] }
pub fn Word.last(self) -> Size { @edges[@edges.size - 1] }

// Where a word is: in an excerpt's edges, and in its burst.
pub data Place { excerpt: read Excerpt, index: Size, whole_before: Size }

// Returns the word's value on each wire. An incomplete word has no value, only bits.
pub inline fn Word.values(self, place: Place, order: BitOrder) -> Row? {
  claim (result is none) == (@cut_by is not none)

  if @cut_by is not none { return none }
  var values = place.excerpt.bits(place.index, @edges.size)
  if order == :lsb_first {
    for k in 0..wire_count { values[k] = values[k].reverse_bits() >> (64 - @edges.size) }
  }

  values
}

// Returns each wire's bits in the order that they came, as in "101".
pub fn Word.bits(self, place: Place) -> List<Text> {
  place.excerpt.bits(place.index, @edges.size).map(bits => bits.to_radix(2, @edges.size))
}

// A recording's words, which can be read a batch at a time, in any order.
pub type Words {
  pub readonly framing: Framing,
  batches: List<Frozen<Batch>>,
  carried: List<Size>,  // how many edges each batch's first burst had in earlier batches
  recording_size: Size,
}

pub fn of(take batches: List<Frozen<Batch>>, framing: Framing, recording_size: Size) -> Words {
  var carried = List<Size>(), in_burst: Size = 0, previous_edge: Size = 0
  for batch in batches {
    times = batch.times
    if framing.is_pause(previous_edge, times.first) { in_burst = 0 }
    carried.push(in_burst)
    in_burst = times.count_after_pause(framing.longest_gap) else (in_burst + times.size)
    previous_edge = times.last
  }

  Words { framing, batches, carried, recording_size }
}

pub fn Words.batch_count(self) -> Size { @batches.size }

pub fn Words.times_in(self, batch: Size) -> read EdgeTimes { @batches[batch].times }

// Visits in order the words that begin in a batch. The last may end in a later one.
pub inline fn Words.each_in<E>(self, batch: Size, wires: [Wire], visit: fn(Word, Place) fails E) {
  framing = @framing
  own_edges = @batches[batch].times.size
  excerpt = clocked.excerpt(@batches[batch..], own_edges + framing.word_size - 1, wires)
  edges = excerpt.edges[..]

  // The first few edges may end a word that began in an earlier batch.
  var whole_before: Size = @carried[batch].ceil_div(framing.word_size), index: Size = 0
  missing = whole_before * framing.word_size - @carried[batch]
  if missing > 0 {
    index = first_word(edges, Framing { ..framing, word_size: missing }, @recording_size).edges.size
  }

  while index < own_edges {
    if index > 0 and framing.is_pause(edges[index - 1], edges[index]) { whole_before = 0 }
    word = first_word(edges[index..], framing, @recording_size)
    visit(word, Place { excerpt, index, whole_before })
    index += word.edges.size
    whole_before += 1
  }
}

// The edges have to be enough for a word, or else all that are left in the recording.
inline fn first_word(edges: [Size], framing: Framing, recording_size: Size) -> Word {
  require edges.size > 0

  // A word is the next edges in order, and is whole exactly when it has all of its bits.
  claim result.edges.size <= min(edges.size, framing.word_size)
  claim result.edges == edges[..result.edges.size]
  claim (result.cut_by is none) == (result.edges.size == framing.word_size)

  // No word reaches across a pause.
  claim every i in 1..result.edges.size { edges[i] - edges[i - 1] <= framing.longest_gap }

  // While there are more edges, only a pause cuts a word short.
  claim if result.edges.size < min(edges.size, framing.word_size) {
    result.cut_by == :pause
      and edges[result.edges.size] - edges[result.edges.size - 1] > framing.longest_gap
  }

  size = min(edges.size, framing.word_size)
  for i in 1..size {
    if framing.is_pause(edges[i - 1], edges[i]) {
      return Word { edges: edges[..i], cut_by: :pause }
    }
  }

  if size == framing.word_size { return Word { edges: edges[..size], cut_by: none } }
  is_paused = framing.is_pause(edges[size - 1], recording_size)
  Word { edges, cut_by: if is_paused { :pause } else { :end_of_recording } }
}
