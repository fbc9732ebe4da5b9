// Suggests at which of the clock's edges to read the data.
//
// A sender changes its data just after one edge, so that it's still at the other. Data that changes
// while the clock is high is therefore read at falling edges.
import ./capture { Capture }
import ./piece { Wire }
import ./stream { Stream }
import ./transitions
import ./words { Edge }

const edges_to_look_at = 1000  // on each data wire

pub fn suggest(
  capture: Capture,
  clock: Wire,
  data: [Wire],
  cycle: Size,
  glitch_limit: Size,
) -> Edge {
  var lead_of_high = 0
  for wire in data {
    (high, low) =
      edges_by_clock_level(capture.streams[wire], capture.streams[clock], cycle, glitch_limit)

    // A wire that changes at both levels isn't following this clock, so it has no say.
    if max(high, low) >= 4 * min(high, low) { lead_of_high += high - low }
  }

  if lead_of_high > 0 { :falling } else { :rising }
}

// Counts a data wire's first edges while the clock is high, and while it's low. Those in a pause,
// such as a select wire's, would only show the level that the clock rests at.
fn edges_by_clock_level(
  data: Stream,
  clock: Stream,
  cycle: Size,
  glitch_limit: Size,
) -> (Int, Int) {
  var high = 0, low = 0, looked_at = 0
  for transition in transitions.of(data, glitch_limit) {
    if not transition.is_edge() { continue }
    if is_running(clock, transition.first, cycle) {
      if clock.is_high(transition.first) { high += 1 } else { low += 1 }
    }

    looked_at += 1
    if looked_at == edges_to_look_at { break }
  }

  (high, low)
}

// Whether the clock changed in the cycle up to this sample, and changes again in the next.
fn is_running(clock: Stream, at: Size, cycle: Size) -> Bool {
  next = at + 1
  clock.count_changes(max(next - cycle, 0), next) > 0
    and clock.count_changes(next, min(next + cycle, clock.size)) > 0
}
