// Lemmas for grouping edges into words.
part of words

// Within a burst, each edge is one further on, and has the same end.
proof fn Framing.counts_on(self, edges: [Size], from: Int, to: Int) {
  require 0 <= from <= to, @is_unbroken(edges, from, to + 1)
  claim @place_in_burst(edges, to) == @place_in_burst(edges, from) + to - from
  claim @burst_end(edges, to) == @burst_end(edges, from)
  decreases to - from

  if to > from { @counts_on(edges, from, to - 1) }
}

// How an edge's burst relates to that of the edge before it.
proof fn Framing.crosses_gap(self, edges: [Size], index: Int, recording_size: Size) {
  require 0 <= index < edges.size
  claim @follows_incomplete(edges, index)
    == if @is_break(edges, index) {
      @is_mid_word(edges, index)
    } else {
      @follows_incomplete(edges, index - 1)
    }

  claim @ends_cut(edges, index - 1, recording_size)
    == if @is_break(edges, index) {
      @is_mid_word(edges, index)
    } else {
      @ends_cut(edges, index, recording_size)
    }
}

// What the breaks among a batch's own edges show of its first burst and its last.
proof fn Framing.crosses_batch(
  self,
  edges: [Size],
  start: Int,
  own: [Size],
  inner: InnerBreaks?,
  recording_size: Size,
) {
  require 0 <= start < start + own.size <= edges.size, own == edges[start..start + own.size]
  require @are_inner_breaks(inner, own)

  spec last_edge = start + own.size - 1
  spec carried = @place_in_burst(edges, start)
  claim if inner is some(InnerBreaks { first, next_to_last, last }) {
    @ends_cut(edges, start, recording_size) == ((carried + first) % @word_size != 0)
      and @place_in_burst(edges, last_edge) + 1 == own.size - last
      and @follows_incomplete(edges, last_edge)
        == if next_to_last is some(from) {
          (last - from) % @word_size != 0
        } else {
          @ends_cut(edges, start, recording_size)
        }
  } else {
    @ends_cut(edges, start, recording_size) == @ends_cut(edges, last_edge, recording_size)
      and @place_in_burst(edges, last_edge) + 1 == carried + own.size
      and @follows_incomplete(edges, last_edge) == @follows_incomplete(edges, start)
  }

  if inner is some(InnerBreaks { first, next_to_last, last }) {
    @counts_on(edges, start, start + first - 1)
    @counts_on(edges, start + (next_to_last else 0), start + last - 1)
    @counts_on(edges, start + last, last_edge)
  } else {
    @counts_on(edges, start, last_edge)
  }
}

proof fn Framing.finds_next_word(self, edges: [Size], from: Int, to: Int) {
  require 0 <= from <= to <= edges.size, @starts_word(edges, to)
  require every index in from..to { not @starts_word(edges, index) }
  claim @next_word(edges, from) == to
  decreases to - from

  if from < to { @finds_next_word(edges, from + 1, to) }
}

// The edges that end a word from an earlier batch start none.
proof fn Framing.skips_rest_of_word(self, edges: [Size], start: Int, count: Size, missing: Size) {
  require start >= 0,
    missing < @word_size,
    (@place_in_burst(edges, start) + missing) % @word_size == 0
  require count <= missing, start + count <= edges.size, @is_unbroken(edges, start, start + count)
  require count == missing or @is_break(edges, start + count)
  claim @starts_word(edges, start + count)
  claim every index in start..start + count { not @starts_word(edges, index) }
  claim @is_break(edges, start + count)
    or @place_in_burst(edges, start + count) == @place_in_burst(edges, start) + missing
  claim @follows_incomplete(edges, start + count)
    == if count > 0 and @is_break(edges, start + count) {
      count < missing
    } else {
      @follows_incomplete(edges, start)
    }

  if count > 0 { @counts_on(edges, start, start + count - 1) }
  prove every index in start..start + count { not @starts_word(edges, index) } by {
    @counts_on(edges, start, index)
  }
}

proof fn adds_multiple(multiple: Int, more: Int, size: WordSize) {
  require multiple >= 0, more >= 0, multiple % size == 0
  claim (multiple + more) % size == more % size
}

// A run that begins a word, and is cut into words from there, has the recording's own words.
proof fn Run.splits_words(self, edges: [Size], start: Int, framing: Framing) {
  require start >= 0, @size() > 0, start + @size() <= edges.size, framing.starts_word(edges, start)
  require framing.is_unbroken(edges, start, start + @size())
  require @whole.size % framing.word_size == 0, @leftover.size < framing.word_size
  require @leftover.size == 0 or framing.is_break(edges, start + @size())
  claim @has_words_of(edges, start, framing)
  claim framing.starts_word(edges, start + @size())
  claim framing.is_mid_word(edges, start + @size()) == (@leftover.size > 0)

  size = framing.word_size
  place = framing.place_in_burst(edges, start)
  prove every at in 0..@size() { framing.starts_word(edges, start + at) == (at % size == 0) } by {
    framing.counts_on(edges, start, start + at)
  }

  framing.counts_on(edges, start, start + @size() - 1)
  adds_multiple(place, @size(), size)
  adds_multiple(@whole.size, @leftover.size, size)
}
