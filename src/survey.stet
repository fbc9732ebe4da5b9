// How a wire behaves over the whole recording.

pub data Survey {
  changes: Int,  // including those in glitches
  glitches: Int = 0,
  edges: Int = 0,
  compared_cycles: Size = 0,  // all but the first
  steady_cycles: Size = 0,    // those about as long as the one before
  usual_cycle: Size? = none,
  usual_pulse: Size? = none,  // the shorter part of a cycle, high or low
}

pub fn Survey.is_mostly_glitches(self) -> Bool { 2 * @edges < @changes }
