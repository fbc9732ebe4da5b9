// Groups a clock's edges into words, and reads the data bits at those edges.
//
// A break is a pause, or an edge of the select wire. A burst is the edges between two breaks.
part proofs/words

import parallel
import cpu/simd512
import ./clocked { Batch, Excerpt, Row, edges_of }
import ./edge_times { EdgeTimes }
import ./frames { Frames }
import ./piece { Wire, wire_count }
import ./timeline { Span }

pub type Edge = rising | falling
pub type WordSize = Int where 1 <= it <= 64
pub type BitOrder = msb_first | lsb_first

pub data Framing {
  edge: Edge,
  word_size: WordSize,
  longest_gap: Size?,               // any longer gap is a pause. It's none if there's no limit
  short_pauses: Set<Size> = Set(),  // the samples that end the other pauses
  frames: Frames? = none,           // if there's a select wire
} where frames is none or short_pauses.is_empty()

// The vector loops compare each gap with a number, so with no limit this is one that none exceeds.
inline fn Framing.gap_limit(self) -> Size { @longest_gap else Size.largest() }

pub fn Framing.is_pause(self, from: Size, to: Size) -> Bool {
  to - from > @gap_limit() or @short_pauses.has(to)
}

// Whether a burst of this many edges ends in an incomplete word.
fn Framing.leaves_bits(self, burst_size: Size) -> Bool { burst_size % @word_size != 0 }

// These define the words for the claims. They go through all of a recording's edges one at a time,
// knowing nothing of batches or runs.

spec fn Framing.pauses_between(self, from: Size, to: Size) -> Bool {
  (@longest_gap is some(longest) and to - from > longest) or @short_pauses.has(to)
}

spec fn Framing.select_changes_between(self, from: Int, to: Int) -> Bool {
  @frames is some(all) and all.separate(from, to)
}

spec fn Framing.stops_between(self, from: Size, to: Size) -> Bool {
  @pauses_between(from, to) or @select_changes_between(from, to)
}

// Whether a pause, or an end of a frame or of the recording, comes just before this edge.
spec fn Framing.is_break(self, edges: [Size], index: Int) -> Bool {
  index <= 0 or index >= edges.size or @stops_between(edges[index - 1], edges[index])
}

spec fn Framing.is_unbroken(self, edges: [Size], from: Int, to: Int) -> Bool {
  every index in from + 1..to { not @is_break(edges, index) }
}

spec fn Framing.place_in_burst(self, edges: [Size], index: Int) -> Int {
  claim 0 <= result <= max(index, 0)

  if @is_break(edges, index) { 0 } else { @place_in_burst(edges, index - 1) + 1 }
}

spec fn Framing.starts_word(self, edges: [Size], index: Int) -> Bool {
  @place_in_burst(edges, index) % @word_size == 0
}

spec fn Framing.is_cut_short(self, edges: [Size], start: Int) -> Bool {
  not @is_unbroken(edges, start, start + @word_size)
}

spec fn Framing.next_word(self, edges: [Size], from: Int) -> Int {
  decreases edges.size - from

  if from >= edges.size or @starts_word(edges, from) { from } else { @next_word(edges, from + 1) }
}

spec fn Framing.burst_end(self, edges: [Size], index: Int) -> Int {
  decreases edges.size - index

  if @is_break(edges, index + 1) { index + 1 } else { @burst_end(edges, index + 1) }
}

// Whether the edges before `end` leave a word unfinished.
spec fn Framing.is_mid_word(self, edges: [Size], end: Int) -> Bool {
  end > 0 and (@place_in_burst(edges, end - 1) + 1) % @word_size != 0
}

// Whether the burst before this edge's ends in an incomplete word.
spec fn Framing.follows_incomplete(self, edges: [Size], index: Int) -> Bool {
  @is_mid_word(edges, index - @place_in_burst(edges, index))
}

// Whether this edge's burst ends in a word that a break cuts short.
spec fn Framing.ends_cut(self, edges: [Size], index: Int, recording_size: Size) -> Bool {
  end = @burst_end(edges, index)
  @is_mid_word(edges, end)
    and (end < edges.size or (edges.last() is some(last) and @pauses_between(last, recording_size)))
}

pub type Cut = pause | end_of_frame | end_of_recording

// What ends the burst whose last edge is the one before `end`.
spec fn Framing.cut_at(self, edges: [Size], end: Int, recording_size: Size) -> Cut {
  last = edges.get(end - 1) else return :end_of_recording
  if @select_changes_between(last, if end < edges.size { edges[end] } else { recording_size - 1 }) {
    :end_of_frame
  } else if end < edges.size or @pauses_between(last, recording_size) {
    :pause
  } else {
    :end_of_recording
  }
}

// Some words with no break among them. A word is the samples at which its bits were clocked in, so
// it serves for every data wire.
pub type Run {
  index: Size,                      // where it begins in its excerpt's edges
  pub readonly whole_before: Size,  // the words before it in its burst
  pub readonly whole: [Size],       // the edges of the whole words
  pub readonly leftover: [Size],    // those of an incomplete word after them, if there is one
  pub readonly cut_by: Cut,         // what left that word incomplete

  // Whether its burst follows an incomplete word, or ends in one that a break cuts short.
  is_near_cut_word: Bool,
}

spec fn Run.size(self) -> Int { @whole.size + @leftover.size }

pub inline fn Run.first_edge(self) -> Size { @whole.first() else @leftover[0] }

// Whether a word begins at every word's size from the run's start, and is left over, with no value,
// just if it's cut short.
spec fn Run.has_words_of(self, edges: [Size], start: Int, framing: Framing) -> Bool {
  every at in 0..@size() {
    framing.starts_word(edges, start + at) == (at % framing.word_size == 0)
      and (at % framing.word_size != 0
        or framing.is_cut_short(edges, start + at) == (at >= @whole.size))
  }
}

// Returns the value on each wire of the word that begins at `whole[at]`.
pub inline fn Run.values(self, excerpt: Excerpt, at: Size, size: WordSize, order: BitOrder) -> Row {
  require at + size <= @whole.size

  // A value has just the word's bits, in the chosen order.
  claim every column in 0..wire_count {
    every k in 0..64 {
      has_bit(result[column], k)
        == (k < size
          and excerpt.is_high(
            column,
            @index + at + if order is :lsb_first { k } else { size - 1 - k },
          ))
    }
  }

  var values = excerpt.bits(@index + at, size)
  if order == :lsb_first {
    for k in 0..wire_count { values[k] = clocked.mirrored(values[k], size) }
  }

  values
}

// An incomplete word has no value, only bits. Returns each wire's as they came, as in "101".
pub fn Run.leftover_bits(self, excerpt: Excerpt) -> List<Text> {
  count = @leftover.size
  excerpt.bits(@index + @whole.size, count).map(bits => bits.to_radix(2, count))
}

// A recording's words, which can be read a batch at a time, in any order.
pub type Words {
  pub readonly framing: Framing,
  batches: List<Frozen<Batch>>,
  pub readonly recording_size: Size,

  // These have what each batch can't tell from its own edges.
  carried: List<Size>,             // how many edges its first burst had in earlier batches
  follows_incomplete: List<Bool>,  // whether its first burst follows an incomplete word
  ends_cut: List<Bool>,            // whether its last burst ends in a word that a break cuts short
}
  claim are_carried(@carried, @batches, @framing) and @carried.size == @batches.size
  claim @follows_incomplete.size == @ends_cut.size == @batches.size
  claim fit_first_bursts(@follows_incomplete, @batches, @framing)
  claim fit_last_bursts(@ends_cut, @batches, @framing, @recording_size)

spec fn edges_before(batches: [Frozen<Batch>], batch: Int) -> Int {
  if 0 <= batch <= batches.size { edges_of(batches[..batch]).size } else { 0 }
}

spec fn are_carried(carried: [Size], batches: [Frozen<Batch>], framing: Framing) -> Bool {
  every batch, count in carried {
    count == framing.place_in_burst(edges_of(batches), edges_before(batches, batch))
  }
}

spec fn fit_first_bursts(
  follows_incomplete: [Bool],
  batches: [Frozen<Batch>],
  framing: Framing,
) -> Bool {
  every batch, follows in follows_incomplete {
    follows == framing.follows_incomplete(edges_of(batches), edges_before(batches, batch))
  }
}

spec fn fit_last_bursts(
  ends_cut: [Bool],
  batches: [Frozen<Batch>],
  framing: Framing,
  recording_size: Size,
) -> Bool {
  every batch, is_cut in ends_cut {
    is_cut
      == framing.ends_cut(edges_of(batches), edges_before(batches, batch + 1) - 1, recording_size)
  }
}

pub fn of(take batches: List<Frozen<Batch>>, framing: Framing, recording_size: Size) -> Words {
  claim result.batches == batches
    and identical(result.framing, framing)
    and result.recording_size == recording_size

  spec edges = edges_of(batches)
  inner_breaks = parallel.map(batches, batch => InnerBreaks.among(batch.times, framing))
  var breaks = Breaks(framing)
  var carried = List<Size>(), follows_incomplete = List<Bool>(), ends_cut = List<Bool>()
  var in_burst: Size = 0, was_incomplete = false, previous_edge: Size = 0
  for index, batch in batches {
    invariant carried.size == index and are_carried(carried, batches, framing)
    invariant follows_incomplete.size == index
      and fit_first_bursts(follows_incomplete, batches, framing)
    invariant ends_cut.size <= index and fit_last_bursts(ends_cut, batches, framing, recording_size)
    invariant every unsettled in ends_cut.size..index {
      framing.ends_cut(edges, edges_before(batches, unsettled + 1) - 1, recording_size)
        == framing.ends_cut(edges, edges_before(batches, index) - 1, recording_size)
    }

    invariant if index == 0 {
      in_burst == 0 and not was_incomplete
    } else {
      0 < edges_before(batches, index) <= edges.size
        and previous_edge == edges[edges_before(batches, index) - 1]
        and in_burst == framing.place_in_burst(edges, edges_before(batches, index) - 1) + 1
        and was_incomplete == framing.follows_incomplete(edges, edges_before(batches, index) - 1)
    }

    // A burst's end settles `ends_cut` for all the earlier batches that ended in it.
    times = batch.times
    spec start = edges_before(batches, index)
    proof clocked.split_batches(batches, index)
    proof framing.crosses_gap(edges, start, recording_size)
    prove framing.are_inner_breaks(inner_breaks[index], times.all)
    proof framing.crosses_batch(edges, start, times.all, inner_breaks[index], recording_size)
    if breaks.has_between(previous_edge, times.first) {
      (was_incomplete, in_burst) = (framing.leaves_bits(in_burst), 0)
      ends_cut.grow_to(index, was_incomplete)
    }

    prove in_burst == framing.place_in_burst(edges, start)
    prove was_incomplete == framing.follows_incomplete(edges, start)
    carried.push(in_burst)
    follows_incomplete.push(was_incomplete)
    if inner_breaks[index] is some(inner) {
      was_incomplete = framing.leaves_bits(in_burst + inner.first)
      ends_cut.grow_to(index, was_incomplete)
      if inner.next_to_last is some(from) {
        was_incomplete = framing.leaves_bits(inner.last - from)
      }

      in_burst = times.size - inner.last
    } else {
      in_burst += times.size
    }

    previous_edge = times.last
  }

  ends_in_pause = framing.is_pause(previous_edge, recording_size)
  ends_cut.grow_to(batches.size, ends_in_pause and framing.leaves_bits(in_burst))
  Words { framing, batches, recording_size, carried, follows_incomplete, ends_cut }
}

pub fn Words.batch_count(self) -> Size { @batches.size }

pub fn Words.times_in(self, batch: Size) -> read EdgeTimes { @batches[batch].times }

// Visits in order the words that begin in a batch. The last may end in a later one. Each run comes
// with whether it's marked, by the rule for a bus that has no select wire.
pub inline fn Words.each_in<E>(
  self,
  batch: Size,
  wires: [Wire],
  visit: fn(Run, Excerpt, Bool) fails E,
) {
  @with_runs_in(batch, wires, (runs, excerpt) => {
    for run in runs { visit(run, excerpt, run.is_near_cut_word) }
  })
}

pub inline fn Words.with_runs_in<E>(
  self,
  batch: Size,
  wires: [Wire],
  visit: fn([Run], Excerpt) fails E,
) {
  excerpt = @excerpt_for(batch, wires)
  visit(@runs_in(batch, excerpt.edges), excerpt)
}

// Returns a batch's edges, and the one after them if there is one.
pub fn Words.edges_and_next(self, batch: Size) -> List<Size> {
  var edges = List<Size>()
  @batches[batch].times.unpack(@batches[batch].times.size, edit edges)
  if @batches.get(batch + 1) is some(next) { edges.push(next.times.first) }
  edges
}

// What's in a frame, or in part of one. A word that only the end of the recording cuts short
// doesn't count as cut.
pub data Contents { bits: Size = 0, has_cut_word: Bool = false }

pub fn Contents.add(edit self, more: Contents) {
  @bits += more.bits
  @has_cut_word = @has_cut_word or more.has_cut_word
}

// Returns what a batch has of a frame. It takes `edges_and_next`, and skips other frames' words.
pub fn Words.part_of_frame(self, batch: Size, edges: [Size], frame: Span) -> Contents {
  own = edges[..@batches[batch].times.size]
  from = own.partition_point(at => at < frame.start)
  to = own.partition_point(at => at < frame.end)
  var breaks = Breaks(@framing), index = from
  while index < to {
    burst = first_burst(edges[index..], edit breaks, @recording_size)
    count = burst.whole.size + burst.leftover.size
    burst_size = if index == 0 { @carried[batch] + count } else { count }
    index += count

    // A burst that goes on in the next batch is left to that one.
    if index <= to and burst.cut_by != :end_of_recording and @framing.leaves_bits(burst_size) {
      return Contents { bits: to - from, has_cut_word: true }
    }
  }

  Contents { bits: to - from }
}

// Whether these are a batch's edges, and enough of the later ones to finish any word.
spec fn Words.are_edges_for(self, batch: Size, edges: [Size]) -> Bool {
  all = edges_of(@batches)
  start = edges_before(@batches, batch)
  batch < @batches.size
    and edges_before(@batches, batch + 1) == start + @batches[batch].times.size <= all.size
    and edges.size == min(@batches[batch].times.size + @framing.word_size - 1, all.size - start)
    and edges == all[start..start + edges.size]
}

fn Words.excerpt_for(self, batch: Size, wires: [Wire]) -> Excerpt {
  claim @are_edges_for(batch, result.edges)

  // Each column has its wire's bits at those same edges.
  claim every column, wire in wires {
    every index in 0..result.edges.size {
      clocked.levels_of(@batches, wire).get(edges_before(@batches, batch) + index)
        == result.is_high(column, index)
    }
  } by {
    clocked.split_levels(@batches, batch, wire)
  }

  count = @batches[batch].times.size + @framing.word_size - 1
  proof clocked.split_batches(@batches, batch)
  clocked.excerpt(@batches[batch..], count, wires)
}

// Where the words that begin in a batch start, among all the edges.
spec fn Words.first_word_in(self, batch: Int) -> Int {
  @framing.next_word(edges_of(@batches), edges_before(@batches, batch))
}

// The first batch's runs begin at the first edge, and the last one's end after the last.
pub proof fn Words.batches_cover_edges(self) {
  claim @first_word_in(0) == 0 and @first_word_in(@batches.size) == edges_of(@batches).size
}

// Whether a run is the recording's words from the edge at `start` on.
spec fn Words.is_run(self, run: Run, start: Int) -> Bool {
  opaque

  edges = edges_of(@batches)
  end = start + run.size()
  0 <= start < end <= edges.size
    and run.whole + run.leftover == edges[start..end]
    and run.has_words_of(edges, start, @framing)
    and @framing.is_unbroken(edges, start, end)
    and run.whole.size % @framing.word_size == 0
    and run.leftover.size < @framing.word_size
    and run.whole_before * @framing.word_size == @framing.place_in_burst(edges, start)
    and (run.leftover.size == 0 or run.cut_by == @framing.cut_at(edges, end, @recording_size))
}

spec fn Words.is_near_cut_word(self, index: Int) -> Bool {
  edges = edges_of(@batches)
  @framing.follows_incomplete(edges, index) or @framing.ends_cut(edges, index, @recording_size)
}

// Whether a run's `is_near_cut_word` is right for each of its edges.
spec fn Words.knows_cut_words(self, run: Run, start: Int) -> Bool {
  opaque

  every index in start..start + run.size() { run.is_near_cut_word == @is_near_cut_word(index) }
}

// Whether runs follow one another from `from` to `to`, with no edge left out or in two of them.
spec fn cover(runs: [Run], from: Int, to: Int) -> Bool {
  if runs.size == 0 { return from == to }
  runs[0].index == from
    and runs[runs.size - 1].index + runs[runs.size - 1].size() == to
    and every next in 1..runs.size {
      runs[next].index == runs[next - 1].index + runs[next - 1].size()
    }
}

fn Words.runs_in(self, batch: Size, edges: [Size]) -> List<Run> {
  from edges
  proved require @are_edges_for(batch, edges)

  // Every edge is in just one run, since the next batch's runs begin where these end.
  claim cover(
    result,
    @first_word_in(batch) - edges_before(@batches, batch),
    @first_word_in(batch + 1) - edges_before(@batches, batch),
  )

  // A word has no value just when it's cut short, and none reaches across a pause or the start or
  // end of a frame.
  claim every run in result { @is_run(run, edges_before(@batches, batch) + run.index) }

  // Each run knows whether its burst follows an incomplete word, or ends in one that a break
  // cuts short, however many batches away those are.
  claim every run in result {
    @knows_cut_words(run, edges_before(@batches, batch) + run.index)
  }

  framing = @framing
  own_edges = @batches[batch].times.size
  spec all = edges_of(@batches)
  spec start = edges_before(@batches, batch)

  // The first few edges may end a word that began in an earlier batch.
  var whole_before: Size = @carried[batch].ceil_div(framing.word_size)
  missing = whole_before * framing.word_size - @carried[batch]
  var breaks = Breaks(framing)
  var index = breaks.count_before_first(edges.first_items(missing)), runs = List<Run>()
  var follows_incomplete = @follows_incomplete[batch], was_incomplete = index < missing
  spec first = index
  proof framing.skips_rest_of_word(all, start, index, missing)
  proof framing.finds_next_word(all, start, start + index)

  while index < own_edges {
    invariant index <= edges.size and framing.starts_word(all, start + index)
    invariant every at in start + own_edges..start + index { not framing.starts_word(all, at) }
    invariant index >= own_edges
      or (index > 0 and framing.is_break(all, start + index))
      or whole_before * framing.word_size == framing.place_in_burst(all, start + index)
    invariant cover(runs, first, index) and identical(breaks.framing, framing)
    invariant index >= own_edges
      or framing.follows_incomplete(all, start + index)
        == if index > 0 and framing.is_break(all, start + index) {
          was_incomplete
        } else {
          follows_incomplete
        }

    if index > 0 and breaks.has_between(edges[index - 1], edges[index]) {
      (whole_before, follows_incomplete) = (0, was_incomplete)
    }

    run = @run_at(batch, edges, index, whole_before, follows_incomplete, edit breaks)
    runs.push(run)
    was_incomplete = not run.leftover.is_empty()
    index += run.whole.size + run.leftover.size
  }

  runs
}

inline fn Words.run_at(
  self,
  batch: Size,
  edges: [Size],
  index: Size,
  whole_before: Size,
  follows_incomplete: Bool,
  edit breaks: Breaks,
) -> Run {
  from edges
  proved require @are_edges_for(batch, edges) and index < @batches[batch].times.size
  proved require whole_before * @framing.word_size
    == @framing.place_in_burst(edges_of(@batches), edges_before(@batches, batch) + index)
  proved require follows_incomplete
    == @framing.follows_incomplete(edges_of(@batches), edges_before(@batches, batch) + index)
  proved require identical(breaks.framing, @framing)

  claim identical(breaks.framing, @framing)
  claim result.index == index and index < index + result.size() <= edges.size
  claim @is_run(result, edges_before(@batches, batch) + index)
  claim @knows_cut_words(result, edges_before(@batches, batch) + index)
  claim (result.leftover.size > 0) == @framing.is_mid_word(
    edges_of(@batches),
    edges_before(@batches, batch) + index + result.size(),
  )
  claim @framing.starts_word(
    edges_of(@batches),
    edges_before(@batches, batch) + index + result.size(),
  )
  claim index + result.size() >= @batches[batch].times.size
    or @framing.is_break(edges_of(@batches), edges_before(@batches, batch) + index + result.size())
  claim every at in edges_before(@batches, batch + 1)
      ..edges_before(@batches, batch) + index + result.size() {
    not @framing.starts_word(edges_of(@batches), at)
  }

  own_left = @batches[batch].times.size - index
  wanted = edges[index..].first_items(own_left.round_up(@framing.word_size))
  Burst { whole, leftover, cut_by } = first_burst(wanted, edit breaks, @recording_size)
  is_last = whole.size + leftover.size >= own_left
  ends_cut = if is_last { @ends_cut[batch] } else { not leftover.is_empty() }
  is_near_cut_word = follows_incomplete or ends_cut
  run = Run { index, whole_before, whole, leftover, cut_by, is_near_cut_word }
  spec all = edges_of(@batches)
  spec start = edges_before(@batches, batch) + index

  prove run.size() < own_left.round_up(@framing.word_size) or run.leftover.size == 0
  proof run.splits_words(all, start, @framing)
  proof @framing.counts_on(all, start, start + min(run.size(), own_left) - 1)

  // This is right for the first edge, and the others are in the same burst.
  prove run.is_near_cut_word == @is_near_cut_word(start)
  prove every at in start..start + run.size() {
    @is_near_cut_word(at) == @is_near_cut_word(start)
  } by {
    @framing.counts_on(all, start, at)
  }

  run
}

// Some edges with no break among them, as whole words and what's left over.
type Burst { whole: [Size], leftover: [Size], cut_by: Cut }

spec fn Burst.size(self) -> Int { @whole.size + @leftover.size }

// The edges have to be enough for some whole words, or else all that are left in the recording.
inline fn first_burst(edges: [Size], edit breaks: Breaks, recording_size: Size) -> Burst {
  from edges
  require edges.size > 0

  spec framing = (old breaks).framing
  claim identical(breaks.framing, framing)

  // A burst is the next edges in order. Only whole words go in `whole`, and none is left over.
  claim result.whole + result.leftover == edges[..result.whole.size + result.leftover.size]
  claim result.whole.size % framing.word_size == 0
  claim result.leftover.size < framing.word_size

  // No word reaches across a break.
  claim every i in 1..result.whole.size + result.leftover.size {
    not framing.stops_between(edges[i - 1], edges[i])
  }

  // While there are more edges, only a break ends a burst.
  claim every end in 0..edges.size {
    if end == result.whole.size + result.leftover.size {
      end > 0 and framing.stops_between(edges[end - 1], edges[end])
    }
  }

  claim result.cut_by == framing.cut_at(edges, result.size(), recording_size)

  count = breaks.count_before_first(edges)
  last = edges[count - 1]
  cut_by: Cut = if breaks.select_changes(last, edges.get(count) else (recording_size - 1)) {
    :end_of_frame
  } else if count < edges.size or breaks.framing.is_pause(last, recording_size) {
    :pause
  } else {
    :end_of_recording
  }

  whole = count.round_down(breaks.framing.word_size)
  Burst { whole: edges[..whole], leftover: edges[whole..count], cut_by }
}

// Finds where bursts end.
type Breaks { framing: read Framing, select: frames.Cursor? }
  claim if @framing.frames is some(all) {
    @select is some(cursor) and cursor.is_for(all)
  } else {
    @select is none
  }

fn Breaks.new(framing: Framing) -> Breaks {
  claim identical(result.framing, framing)

  Breaks { framing, select: framing.frames?.cursor() }
}

inline fn Breaks.select_changes(edit self, from: Size, to: Size) -> Bool {
  claim identical(@framing, old @framing)
  claim result == @framing.select_changes_between(from, to)

  edit cursor = @select else return false
  not cursor.span_at(from).has(to)
}

inline fn Breaks.has_between(edit self, from: Size, to: Size) -> Bool {
  claim identical(@framing, old @framing)
  claim result == @framing.stops_between(from, to)

  @framing.is_pause(from, to) or @select_changes(from, to)
}

simd fn Breaks.count_before_first(edit self, edges: [Size]) -> Size {
  claim identical(@framing, old @framing)
  claim min(edges.size, 1) <= result <= edges.size
  claim every i in 1..result { not @framing.stops_between(edges[i - 1], edges[i]) }
  claim result == edges.size or @framing.stops_between(edges[result - 1], edges[result])

  simd512.enable()
  framing = @framing
  longest_gap = framing.gap_limit()
  if edit @select is some(cursor) {
    // With nothing to look up, this loop and the next run in vectors.
    span = cursor.span_at(edges.first() else return 0)
    for i in 1..edges.size {
      if (edges[i] - edges[i - 1] > longest_gap) | (not span.has(edges[i])) { return i }
    }
  } else if framing.short_pauses.is_empty() {
    for i in 1..edges.size {
      if edges[i] - edges[i - 1] > longest_gap { return i }
    }
  } else {
    for i in 1..edges.size {
      if framing.is_pause(edges[i - 1], edges[i]) { return i }
    }
  }

  edges.size
}

// The breaks in a batch that bear on other batches' words, each as the index of the edge after it.
type InnerBreaks { first: Size, next_to_last: Size?, last: Size }

spec fn Framing.are_inner_breaks(self, inner: InnerBreaks?, edges: [Size]) -> Bool {
  InnerBreaks { first, next_to_last, last } = inner else return @is_unbroken(edges, 0, edges.size)
  @is_burst(edges, 0, first)
    and @is_burst(edges, next_to_last else 0, last)
    and @is_burst(edges, last, edges.size)
    and (next_to_last is none) == (first == last)
}

spec fn Framing.is_burst(self, edges: [Size], from: Int, to: Int) -> Bool {
  0 <= from < to <= edges.size
    and @is_break(edges, from)
    and @is_unbroken(edges, from, to)
    and @is_break(edges, to)
}

fn InnerBreaks.among(times: EdgeTimes, framing: Framing) -> InnerBreaks? {
  claim framing.are_inner_breaks(result, times.all)

  // A long gap can be found without unpacking the times.
  if framing.short_pauses.is_empty() and framing.frames is none {
    last = try times.find_last_gap(framing.gap_limit(), times.size)
    next_to_last = times.find_last_gap(framing.gap_limit(), last)
    first = if next_to_last is none { last } else { try times.find_gap(framing.gap_limit()) }
    return InnerBreaks { first, next_to_last, last }
  }

  var edges = List<Size>(), breaks = Breaks(framing)
  times.unpack(times.size, edit edges)
  last = try breaks.find_last(edges)
  next_to_last = breaks.find_last(edges[..last])
  first = if next_to_last is none { last } else { breaks.count_before_first(edges) }
  InnerBreaks { first, next_to_last, last }
}

fn Breaks.find_last(edit self, edges: [Size]) -> Size? {
  claim identical(@framing, old @framing)
  claim if result is some(index) { 0 < index < edges.size and @framing.is_break(edges, index) }
  claim @framing.is_unbroken(edges, result else 0, edges.size)

  if edit @select is some(cursor) {
    (span, longest_gap) = (cursor.span_at(try edges.last()), @framing.gap_limit())
    for i in reverse 1..edges.size {
      if (edges[i] - edges[i - 1] > longest_gap) | (not span.has(edges[i - 1])) { return i }
    }
  } else {
    for i in reverse 1..edges.size {
      if @framing.is_pause(edges[i - 1], edges[i]) { return i }
    }
  }

  none
}
