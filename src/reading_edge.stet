// Suggests at which of the clock's edges to read the data.
//
// A sender changes its data just after one edge, so that it's still at the other. Data that changes
// while the clock is high is therefore read at falling edges.
import ./piece { Piece, Wire }
import ./recording { Recording }
import ./words { Edge }

pub const edges_to_look_at = 1000  // on each data wire

const fewest_samples_read = 4096

// `data_edges` has the samples at which each data wire's first edges begin.
pub fn suggest(recording: Recording, clock: Wire, data_edges: [List<Size>], cycle: Size) -> Edge {
  var in_order = List<(Size, Size)>()
  for index, edges in data_edges {
    for at in edges { in_order.push((at, index)) }
  }

  in_order.sort_by_int(edge => edge.0)

  // Edges in a pause, such as a select wire's, would only show the level that the clock rests at.
  // So one counts if the clock changed in the cycle up to it, and changes again in the next.
  var high = List.filled(data_edges.size, 0), low = List.filled(data_edges.size, 0)
  var behind = Search { wire: clock }, ahead = Search { wire: clock }
  for (at, index) in in_order {
    next = at + 1
    if behind.level_before_change(recording, next - cycle, next) is none { continue }
    is_high = ahead.level_before_change(recording, next, next + cycle) else continue
    if is_high { high[index] += 1 } else { low[index] += 1 }
  }

  var lead_of_high = 0
  for index in 0..data_edges.size {
    // A wire that changes at both levels isn't following this clock, so it has no say.
    is_following = max(high[index], low[index]) >= 4 * min(high[index], low[index])
    if is_following { lead_of_high += high[index] - low[index] }
  }

  if lead_of_high > 0 { :falling } else { :rising }
}

// Looks for a wire's changes further and further on, and never searches a sample twice.
type Search { wire: Wire, piece: Piece = Piece(), searched: Size = 1 }

// Returns whether the wire is high just before its first change in from..to, if it has one.
fn Search.level_before_change(edit self, recording: Recording, from: Int, to: Int) -> Bool? {
  @searched = max(@searched, from)
  while @searched < min(to, recording.size) {
    if @searched >= @piece.end() {
      size = min(max(to - from, fewest_samples_read), recording.piece_size)
      end = min(@searched - 1 + size, recording.size)
      recording.load(@searched - 1, end, piece.set_of([@wire]), edit @piece)
    }

    if @piece.stream(@wire) is some(stream)
        and stream.changes(from: @searched - @piece.start).first() is some(at) {
      @searched = @piece.start + at
      return if @searched < to { stream.is_high(at - 1) } else { none }
    }

    @searched = @piece.end()
  }

  none
}
