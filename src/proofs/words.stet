// Lemmas for grouping edges into words.
part of words

// Within a burst, each edge is one further on.
proof fn Framing.counts_on(self, edges: [Size], from: Int, to: Int) {
  require 0 <= from <= to, @is_unbroken(edges, from, to + 1)
  claim @place_in_burst(edges, to) == @place_in_burst(edges, from) + to - from
  decreases to - from

  if to > from { @counts_on(edges, from, to - 1) }
}

proof fn Framing.finds_next_word(self, edges: [Size], from: Int, to: Int) {
  require 0 <= from <= to <= edges.size, @starts_word(edges, to)
  require every index in from..to { not @starts_word(edges, index) }
  claim @next_word(edges, from) == to
  decreases to - from

  if from < to { @finds_next_word(edges, from + 1, to) }
}

// The edges that end a word from an earlier batch start none.
proof fn Framing.skips_rest_of_word(self, edges: [Size], start: Int, count: Size, missing: Size) {
  require start >= 0,
    missing < @word_size,
    (@place_in_burst(edges, start) + missing) % @word_size == 0
  require count <= missing, start + count <= edges.size, @is_unbroken(edges, start, start + count)
  require count == missing or @is_break(edges, start + count)
  claim @starts_word(edges, start + count)
  claim every index in start..start + count { not @starts_word(edges, index) }
  claim @is_break(edges, start + count)
    or @place_in_burst(edges, start + count) == @place_in_burst(edges, start) + missing

  if not @is_break(edges, start + count) { @counts_on(edges, start, start + count) }
  prove every index in start..start + count { not @starts_word(edges, index) } by {
    @counts_on(edges, start, index)
  }
}

proof fn adds_multiple(multiple: Int, more: Int, size: WordSize) {
  require multiple >= 0, more >= 0, multiple % size == 0
  claim (multiple + more) % size == more % size
}

// A run that begins a word, and is cut into words from there, has the recording's own words.
proof fn Run.splits_words(self, edges: [Size], start: Int, framing: Framing) {
  require start >= 0, @size() > 0, start + @size() <= edges.size, framing.starts_word(edges, start)
  require framing.is_unbroken(edges, start, start + @size())
  require @whole.size % framing.word_size == 0, @leftover.size < framing.word_size
  require @leftover.size == 0 or framing.is_break(edges, start + @size())
  claim @has_words_of(edges, start, framing)
  claim framing.starts_word(edges, start + @size())

  size = framing.word_size
  place = framing.place_in_burst(edges, start)
  prove every at in 0..@size() { framing.starts_word(edges, start + at) == (at % size == 0) } by {
    framing.counts_on(edges, start, start + at)
    adds_multiple(place, at, size)
  }

  if not framing.is_break(edges, start + @size()) {
    framing.counts_on(edges, start, start + @size())
  }
}
