// Measures how each wire behaves over the whole recording.
import parallel
import ./capture { Capture }
import ./stream { Stream }
import ./transitions

pub data Survey {
  changes: Int,  // including those in glitches
  glitches: Int = 0,
}

pub fn of_each_wire(capture: Capture, glitch_limit: Size) -> List<Survey> {
  parallel.map(capture.streams, stream => of(stream, glitch_limit))
}

pub fn of(stream: Stream, glitch_limit: Size) -> Survey {
  var survey = Survey { changes: stream.count_changes(0, stream.size) }
  if survey.changes == 0 { return survey }

  for transition in transitions.of(stream, glitch_limit) {
    if transition.is_glitch() { survey.glitches += 1 }
  }

  survey
}
