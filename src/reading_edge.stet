// Suggests at which of the clock's edges to read the data.
//
// A sender changes its data at one edge, so that it's still at the other. The change may be
// recorded a little before that edge, or some way after it.
import ./piece { Piece, Wire }
import ./recording { Recording }
import ./words { Edge }

pub const edges_to_look_at = 1000  // on each data wire

const fewest_samples_read = 4096

// `data_edges` has the samples at which each data wire's first edges begin.
pub fn suggest(recording: Recording, clock: Wire, data_edges: [List<Size>], cycle: Size) -> Edge {
  var in_order = List<(Size, Size)>()
  for index, edges in data_edges {
    for at in edges { in_order.push((at, index)) }
  }

  in_order.sort_by_int(edge => edge.0)

  // Edges in a pause, such as a select wire's, would only show the level that the clock rests at.
  // So one counts if the clock changed in the cycle up to it, and changes again in the next.
  var votes = List.filled(data_edges.size, Votes {})
  var behind = Search { wire: clock }, beside = Search { wire: clock }
  var ahead = Search { wire: clock }
  skew = longest_skew(cycle)
  for (at, index) in in_order {
    if behind.first_change(recording, at + 1 - cycle, at + 1) is none { continue }
    next = ahead.first_change(recording, at + 1, at + 1 + cycle) else continue
    cause = beside.first_change(recording, at - skew, at + 1 + skew)
    votes[index].add(cause.map(edge => opposite(edge)) else next)
  }

  if votes.sum(wire => wire.lead_of_falling()) > 0 { :falling } else { :rising }
}

// How far data can lead the clock. It's well short of a quarter of a cycle, where data that's early
// for one edge would look like data that's late for the other.
fn longest_skew(cycle: Size) -> Size { cycle / 6 }

table opposite(edge: Edge) -> Edge {
  :rising  => :falling
  :falling => :rising
}

// How many of a wire's changes call for reading it at each edge.
type Votes { rising: Int = 0, falling: Int = 0 }

fn Votes.add(edit self, edge: Edge) {
  if edge == :rising { @rising += 1 } else { @falling += 1 }
}

// A wire whose votes are split isn't following this clock, so it has no say.
fn Votes.lead_of_falling(self) -> Int {
  if max(@rising, @falling) >= 4 * min(@rising, @falling) { @falling - @rising } else { 0 }
}

// Looks for a wire's changes further and further on, and never searches a sample twice.
type Search { wire: Wire, piece: Piece = Piece(), searched: Size = 1 }

// Returns which way the wire first changes in from..to, if it does.
fn Search.first_change(edit self, recording: Recording, from: Int, to: Int) -> Edge? {
  @searched = max(@searched, from)
  while @searched < min(to, recording.size) {
    if @searched >= @piece.end() {
      size = min(max(to - from, fewest_samples_read), recording.piece_size)
      end = min(@searched - 1 + size, recording.size)
      recording.load(@searched - 1, end, piece.set_of([@wire]), edit @piece)
    }

    if @piece.stream(@wire) is some(stream)
        and stream.changes(from: @searched - @piece.start).first() is some(at) {
      @searched = @piece.start + at
      if @searched >= to { return none }
      return if stream.is_high(at) { :rising } else { :falling }
    }

    @searched = @piece.end()
  }

  none
}
