// Suggests at which of the clock's edges to read the data.
//
// A sender changes its data at one edge, so that it's still at the other. The change may be
// recorded a little before that edge, or some way after it.
import ./lengths { Lengths }
import ./piece { Piece, Wire }
import ./recording { Recording }
import ./words { Edge }

pub const edges_to_look_at = 1000  // on each data wire

const fewest_samples_read = 4096

// `data_edges` has the samples at which each data wire's first edges begin.
pub fn suggest(recording: Recording, clock: Wire, data_edges: [List<Size>], cycle: Size) -> Edge {
  var in_order = List<(Size, Size)>()
  for index, edges in data_edges {
    for at in edges { in_order.push((at, index)) }
  }

  in_order.sort_by_int(edge => edge.0)

  var in_bursts = List.filled(data_edges.size, Votes {})
  var before_bursts = List.filled(data_edges.size, Votes {})
  var behind = Search { wire: clock }, just_behind = Search { wire: clock }
  var ahead = Search { wire: clock }
  skew = longest_skew(cycle)
  for (at, index) in in_order {
    // An edge in a pause would only show the level that the clock rests at.
    next = ahead.first_change(recording, at, at + 1 + cycle) else continue

    // Data that changes along with that edge of the clock is read at the other.
    is_at_next = next.at == at
      or (next.at - at <= skew and just_behind.first_change(recording, at - skew, at) is none)
    vote = if is_at_next { opposite(next.edge) } else { next.edge }
    is_in_burst = behind.first_change(recording, at + 1 - cycle, at + 1) is not none
    if is_in_burst { in_bursts[index].add(vote) } else { before_bursts[index].add(vote) }
  }

  // A stuck instrument's data may change only before bursts. But a select wire does that whichever
  // edge is right, so those votes are a last resort.
  votes = if in_bursts.any(wire => wire != Votes {}) { in_bursts } else { before_bursts }
  if votes.sum(wire => wire.lead_of_falling()) > 0 { :falling } else { :rising }
}

// Returns the median time from each of a clock's edges to the next but one.
pub fn cycle_among(edges: [Size]) -> Size? {
  var cycles = Lengths()
  for index in 2..edges.size { cycles.add(edges[index] - edges[index - 2]) }
  cycles.median()
}

// How far data can lead the clock. It's well short of a quarter of a cycle, where data that's early
// for one edge would look like data that's late for the other.
fn longest_skew(cycle: Size) -> Size { cycle / 6 }

table opposite(edge: Edge) -> Edge {
  :rising  => :falling
  :falling => :rising
}

// How many of a wire's changes call for reading it at each edge.
type Votes { rising: Int = 0, falling: Int = 0 }

fn Votes.add(edit self, edge: Edge) {
  if edge == :rising { @rising += 1 } else { @falling += 1 }
}

// A wire whose votes are split isn't following this clock, so it has no say.
fn Votes.lead_of_falling(self) -> Int {
  if max(@rising, @falling) >= 4 * min(@rising, @falling) { @falling - @rising } else { 0 }
}

// Looks for a wire's changes further and further on, and never searches a sample twice.
type Search { wire: Wire, piece: Piece = Piece(), searched: Size = 1 }

type Change { at: Size, edge: Edge }

// Returns the wire's first change in from..to, if it has one.
fn Search.first_change(edit self, recording: Recording, from: Int, to: Int) -> Change? {
  @searched = max(@searched, from)
  while @searched < min(to, recording.size) {
    if @searched >= @piece.end() {
      size = min(max(to - from, fewest_samples_read), recording.piece_size)
      end = min(@searched - 1 + size, recording.size)
      recording.load(@searched - 1, end, piece.set_of([@wire]), edit @piece)
    }

    if @piece.stream(@wire) is some(stream)
        and stream.changes(from: @searched - @piece.start).first() is some(at) {
      @searched = @piece.start + at
      if @searched >= to { return none }
      return Change { at: @searched, edge: if stream.is_high(at) { :rising } else { :falling } }
    }

    @searched = @piece.end()
  }

  none
}
