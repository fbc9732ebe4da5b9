// Groups a clock's edges into words, and reads the data bits at those edges.
import ./stream { Stream }
import ./transitions

const edges_per_batch = 1024

pub type Edge = rising | falling
pub type WordSize = Int where 1 <= it <= 64
pub type BitOrder = msb_first | lsb_first

pub data Framing {
  edge: Edge,
  word_size: WordSize,
  longest_gap: Size,  // between two edges of a word. Any longer gap is a pause
  glitch_limit: Size,
}

pub fn Framing.is_pause(self, from: Size, to: Size) -> Bool { to - from > @longest_gap }

pub type Cut = pause | end_of_recording

// A word is the samples at which its bits were clocked in, so it serves for every data wire.
pub type Word { pub readonly edges: [Size], pub readonly cut_by: Cut? } where 1 <= edges.size <= 64

pub fn Word.first(self) -> Size { @edges[0] }
pub fn Word.last(self) -> Size { @edges[@edges.size - 1] }

// An incomplete word has no value, only bits.
pub inline fn Word.value(self, data: Stream, order: BitOrder) -> u64? {
  require @last() < data.size

  claim (result is none) == (@cut_by is not none)

  if @cut_by is not none { return none }
  var value = u64(0)
  for at in @edges { value = (value <<% 1) | data.bit(at) }
  match order {
    :msb_first => value
    :lsb_first => value.reverse_bits() >> (64 - @edges.size)
  }
}

// Returns the bits in the order that they came, as in "101".
pub fn Word.bits(self, data: Stream) -> Text {
  require @last() < data.size

  @edges.map(at => "{data.bit(at)}").join("")
}

// Visits the words in order. A glitch on the clock isn't an edge, so it clocks nothing in.
pub fn each_word<E>(clock: Stream, framing: Framing, visit: fn(Word) fails E) {
  if clock.size == 0 { return }

  var edges = List<Size>(), is_high = clock.is_high(0)
  wanted_level = framing.edge == :rising
  for transition in transitions.of(clock, framing.glitch_limit) {
    if not transition.is_edge() { continue }
    is_high = not is_high
    if is_high != wanted_level { continue }

    edges.push(transition.last)
    if edges.size == edges_per_batch {
      visit_words(edit edges, framing.word_size, framing, clock.size, visit)
    }
  }

  visit_words(edit edges, 1, framing, clock.size, visit)
}

// Takes words from the front of the edges, until fewer than `fewest_edges` are left.
fn visit_words<E>(
  edit edges: List<Size>,
  fewest_edges: WordSize,
  framing: Framing,
  recording_size: Size,
  visit: fn(Word) fails E,
) {
  var taken: Size = 0
  while edges.size - taken >= fewest_edges {
    word = first_word(edges[taken..], framing, recording_size)
    visit(word)
    taken += word.edges.size
  }

  edges.remove_range(0, taken)
}

// The edges have to be enough for a word, or else all that are left in the recording.
inline fn first_word(edges: [Size], framing: Framing, recording_size: Size) -> Word {
  require edges.size > 0

  // A word is the next edges in order, and is whole exactly when it has all of its bits.
  claim result.edges.size <= min(edges.size, framing.word_size)
  claim result.edges == edges[..result.edges.size]
  claim (result.cut_by is none) == (result.edges.size == framing.word_size)

  // No word reaches across a pause.
  claim every i in 1..result.edges.size { edges[i] - edges[i - 1] <= framing.longest_gap }

  // While there are more edges, only a pause cuts a word short.
  claim if result.edges.size < min(edges.size, framing.word_size) {
    result.cut_by == :pause
      and edges[result.edges.size] - edges[result.edges.size - 1] > framing.longest_gap
  }

  size = min(edges.size, framing.word_size)
  for i in 1..size {
    if framing.is_pause(edges[i - 1], edges[i]) {
      return Word { edges: edges[..i], cut_by: :pause }
    }
  }

  if size == framing.word_size { return Word { edges: edges[..size], cut_by: none } }
  is_paused = framing.is_pause(edges[size - 1], recording_size)
  Word { edges, cut_by: if is_paused { :pause } else { :end_of_recording } }
}
