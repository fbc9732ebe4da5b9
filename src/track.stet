// Follows one wire through a stretch of a recording, a piece at a time.
import ./clocked { Batch, Recorder, edges_per_batch }
import ./cycles { Cycles }
import ./edges { Edges }
import ./first_edges { FirstEdges }
import ./frames { Select }
import ./glitches { Glitches }
import ./piece { Piece, Wire, Wires, has_wire }
import ./positions { Positions }
import ./reading_edge { edges_to_look_at }
import ./stream { Stream, block_size }
import ./survey { Survey }
import ./timeline { Span }
import ./transitions { Joiner, Transition }
import ./words { Edge }

// To read these wires at one kind of edge.
pub data Clocking { edge: Edge, wires: Wires, batch_size: Size = edges_per_batch }

// What to find out about a wire. Its counts always come, and the rest costs time.
pub data Look {
  wire: Wire,
  glitch_limit: Size,
  times_cycles: Bool = false,
  times_pulses: Bool = false,
  locates: Bool = false,   // its glitches and its first edges
  select: Select? = none,  // to note where it changes while this is active
  clocks: Clocking? = none,
}

pub fn Look.needs_falls(self) -> Bool { @times_pulses or @clocks?.edge == :falling }

// Returns a look that finds all that either does, if they see the same edges.
pub fn Look.joined(self, other: Look) -> Look? {
  if @wire != other.wire or @glitch_limit != other.glitch_limit { return none }
  if @clocks is not none and other.clocks is not none and @clocks != other.clocks { return none }
  if @select is not none and other.select is not none and @select != other.select { return none }
  Look {
    ..self,
    times_cycles: @times_cycles or other.times_cycles,
    times_pulses: @times_pulses or other.times_pulses,
    locates: @locates or other.locates,
    select: @select else other.select,
    clocks: @clocks else other.clocks,
  }
}

pub data Finding {
  look: Look,
  survey: Survey,
  glitches: Frozen<Glitches>,
  first_edges: List<Size>,     // the samples at which they begin
  selected_spans: List<Span>,  // these have all its changes while the select wire is active
  batches: List<Frozen<Batch>>,
}

// A transition at the start or end of a piece, which may be only part of one.
type Border { transition: Transition, settled_sample: Wires }

fn Border.of(transition: Transition, piece: Piece) -> Border {
  Border {
    transition: transition.shifted(piece.start),
    settled_sample: piece.sample(transition.last),
  }
}

pub type Track {
  pub readonly look: Look,
  pub readonly changes: Int = 0,
  begins_recording: Bool,
  head: Border? = none,  // the first transition, left for the earlier track to record
  joiner: Joiner,  // has the latest one, which isn't recorded until it's known to be over
  settled_sample: Wires = 0,  // where that one has settled so far
  glitch_count: Int = 0,
  edge_count: Int = 0,
  cycles: Cycles,
  glitches: Glitches = Glitches(),
  first_edges: FirstEdges,
  selected_spans: List<Span> = [],
  recorder: Recorder,
}

// Makes the track of a whole recording.
pub fn Track.new(look: Look) -> Track {
  Track {
    look,
    begins_recording: true,
    joiner: Joiner(look.glitch_limit),
    cycles: Cycles(look.times_cycles, look.times_pulses),
    first_edges: FirstEdges(if look.locates { edges_to_look_at } else { 0 }),
    recorder: Recorder(look.clocks?.wires else 0, look.clocks?.batch_size else edges_per_batch),
  }
}

// Makes an empty track for some later section.
pub fn Track.for_section(self) -> Track {
  Track { ..Track(@look), begins_recording: false, first_edges: FirstEdges(@first_edges.missing()) }
}

// `found` has the edges of this wire in the piece.
pub fn Track.add(edit self, piece: Piece, stream: Stream, found: Edges, edit scratch: List<u16>) {
  claim @changes == old @changes + found.changes

  @changes += found.changes
  if @look.select is some(select) and selected_span(piece, stream, select) is some(span) {
    @selected_spans.push(span)
  }

  @meet(Border.of(found.first else return, piece))
  last = found.last else return

  @close()
  @glitch_count += found.inner_glitches.size
  @edge_count += found.inner_count
  falls = if @look.times_pulses { found.falls() } else { Positions { bytes: [] } }
  @cycles.add_edges(piece.start, found.rises(), falls, edit scratch)
  if @look.locates {
    @glitches.add_run(found.inner_glitches, stream, piece.start, @look.glitch_limit)
  }

  if not @first_edges.is_full() { @add_first_edges(stream, piece.start, last) }

  if @look.clocks is some(clocking) {
    // What's added at once goes in one batch, and a noisy piece has edges enough for many.
    all = if clocking.edge == :rising { found.rises() } else { found.falls() }
    for from in 0..all.size() by clocking.batch_size {
      @recorder.add_all(piece, all.slice(from, min(from + clocking.batch_size, all.size())))
    }
  }

  @meet(Border.of(last, piece))
}

fn Track.add_first_edges(edit self, stream: Stream, offset: Size, last: Transition) {
  var inner = transitions.of(stream, @look.glitch_limit)
  _ = inner.next()
  while not @first_edges.is_full() and inner.next() is some(next) and next != last {
    @first_edges.add(next.shifted(offset))
  }
}

// Frees what was only needed for adding pieces.
pub fn Track.end_section(edit self) { @recorder.flush() }

// Adds the track of the stretch that comes next.
pub fn Track.append(edit self, take later: Track) {
  claim @changes == old @changes + later.changes

  @changes += later.changes
  @selected_spans.extend(later.selected_spans)
  @meet(later.head else later.open() else return)
  if later.head is none { return }

  @close()
  @glitch_count += later.glitch_count
  @edge_count += later.edge_count
  @cycles.append(later.cycles)
  @glitches.append(take later.glitches)
  @first_edges.append(later.first_edges)
  @recorder.append(take later.recorder)
  (@joiner, @settled_sample) = (later.joiner, later.settled_sample)
}

// This is for the track of the whole recording.
pub fn Track.finish(take self) -> Finding {
  claim result.survey.changes == old @changes and result.look == old @look

  @close()
  survey = Survey {
    changes: @changes,
    glitches: @glitch_count,
    edges: @edge_count,
    compared_cycles: @cycles.compared,
    steady_cycles: @cycles.steady,
    usual_cycle: @cycles.lengths?.median(),
    usual_pulse: @cycles.pulses?.median(),
  }

  Finding {
    look: @look,
    survey,
    glitches: Frozen.of(take @glitches),
    first_edges: @first_edges.samples,
    selected_spans: take @selected_spans,
    batches: (take @recorder).finish(),
  }
}

fn Track.open(self) -> Border? {
  Border { transition: try @joiner.open, settled_sample: @settled_sample }
}

fn Track.meet(edit self, next: Border) {
  if @joiner.add(next.transition) is some(ended) { @keep(ended) }
  @settled_sample = next.settled_sample
}

fn Track.close(edit self) {
  if @joiner.close() is some(ended) { @keep(ended) }
}

fn Track.keep(edit self, ended: Transition) {
  border = Border { transition: ended, settled_sample: @settled_sample }
  if @head is none and not @begins_recording { @head = border } else { @record(border) }
}

fn Track.record(edit self, border: Border) {
  transition = border.transition
  if transition.is_glitch() {
    @glitch_count += 1
    if @look.locates { @glitches.add(transition) }
  }

  if not transition.is_edge() { return }

  @edge_count += 1
  @first_edges.add(transition)
  is_rise = has_wire(border.settled_sample, @look.wire)
  if is_rise { @cycles.add_rise(transition.last) } else { @cycles.add_fall(transition.last) }
  if @look.clocks is some(clocking) and is_rise == (clocking.edge == :rising) {
    @recorder.add(transition.last, border.settled_sample)
  }
}

// Returns a span that has all the changes in a piece's stream while the select wire is active.
fn selected_span(source: Piece, stream: Stream, select: Select) -> Span? {
  is_active_high = select.active == :high
  levels = source.stream(select.wire)
  if levels is none and has_wire(source.sample(0), select.wire) != is_active_high { return none }

  flip = if is_active_high { 0 } else { u64.max_value() }
  var first = 0, last = stream.block_count() - 1
  while not has_change(stream, levels, flip, first) {
    if first == last { return none }
    first += 1
  }

  while not has_change(stream, levels, flip, last) { last -= 1 }
  Span {
    start: source.start + first * block_size,
    end: min(source.start + (last + 1) * block_size, source.end()),
  }
}

// Whether a block has a change where `levels ^ flip` is set, or anywhere if there are no levels.
inline fn has_change(stream: Stream, levels: read Stream?, flip: u64, block: Size) -> Bool {
  active = if levels is some(select) { select.blocks[block] ^ flip } else { u64.max_value() }
  stream.changes_in_block(block) & active != 0
}
