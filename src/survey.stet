// Measures how each wire behaves over the whole recording.
import parallel
import ./capture { Capture }
import ./lengths { Lengths }
import ./stream { Stream }
import ./transitions

// A cycle runs from one rising edge to the next, whatever glitches come between them.
pub data Survey {
  changes: Int,  // including those in glitches
  glitches: Int = 0,
  edges: Int = 0,
  compared_cycles: Size = 0,  // all but the first
  steady_cycles: Size = 0,    // those about as long as the one before
  usual_cycle: Size? = none,
  usual_pulse: Size? = none,  // the shorter part of a cycle, high or low
}

pub fn of_each_wire(capture: Capture, glitch_limit: Size) -> List<Survey> {
  claim result.size == capture.streams.size
  claim every wire, stream in capture.streams { result[wire].changes == stream.change_count() }

  parallel.map(capture.streams, stream => of(stream, glitch_limit))
}

pub fn of(stream: Stream, glitch_limit: Size) -> Survey {
  claim result.changes == stream.change_count()

  var survey = Survey { changes: stream.count_changes(0, stream.size) }
  if survey.changes == 0 { return survey }

  var cycles = Lengths(), pulses = Lengths()
  var is_high = stream.is_high(0)
  var last_rise: Size? = none, last_cycle: Size? = none, last_fall: Size = 0
  for transition in transitions.of(stream, glitch_limit) {
    if transition.is_glitch() { survey.glitches += 1 }
    if not transition.is_edge() { continue }

    survey.edges += 1
    at = transition.last
    is_high = not is_high
    if not is_high {
      last_fall = at
      continue
    }

    if last_rise is some(start) {
      cycle: Size = at - start
      cycles.add(cycle)
      pulses.add(min(last_fall - start, at - last_fall))
      if last_cycle is some(before) {
        survey.compared_cycles += 1
        survey.steady_cycles += Int(are_alike(before, cycle))
      }

      last_cycle = cycle
    }

    last_rise = at
  }

  Survey { ..survey, usual_cycle: cycles.median(), usual_pulse: pulses.median() }
}

// Sampling alone makes a clock's cycles differ by a sample, and a clock made in software wanders.
inline fn are_alike(a: Size, b: Size) -> Bool { 4 * min(a, b) >= 3 * max(a, b) }
