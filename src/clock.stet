// Suggests which wire is the clock, and judges the one that the user named.
import ./looks { at_every_change }
import ./piece { Wire, wire_count }
import ./recording { Recording }
import ./scan { Findings }
import ./survey { Survey }

// A clock that pauses after every four bits has half of its cycles steady. Random data and noise
// have about a third at most.
pub fn looks_like_clock(found: Survey) -> Bool {
  found.changes > 0
    and found.steady_cycles > 0
    and 5 * found.steady_cycles >= 2 * found.compared_cycles
}

// A select wire, or data that alternates, can be as steady as the clock but has fewer cycles. So
// this takes the candidate with the most steady cycles, and the first of any that tie.
pub fn suggest(surveys: [Survey], candidates: [Wire]) -> Wire? {
  require surveys.size == wire_count

  // A wire that never changes is never suggested.
  claim if result is some(wire) { surveys[wire].changes > 0 and candidates.has(wire) }
  claim (result is none) == candidates.all(wire => not looks_like_clock(surveys[wire]))
  claim if result is some(best) {
    looks_like_clock(surveys[best]) and every wire in candidates {
      if looks_like_clock(surveys[wire]) {
        surveys[wire].steady_cycles <= surveys[best].steady_cycles
      }
    }
  }

  candidates
    .filter(wire => looks_like_clock(surveys[wire]))
    .max_by(wire => surveys[wire].steady_cycles)
}

// What the report says about the clock.
pub type Verdict =
  | no_wire
  | no_wire_left  // those that look like a clock have other roles
  | suggested(Wire)
  | named(Wire)  // and there's nothing to say against it
  | outdone(named: Wire, likelier: Wire)
  | unlike_a_clock(Wire)

// `shown` are the surveys in the report's table, and `compared` those that the suggestion went by.
pub fn judge(named: Wire?, suggested: Wire?, shown: [Survey], compared: [Survey]) -> Verdict {
  claim if result is :suggested(wire) { suggested == wire }

  wire = named else suggested else {
    return if shown.any(survey => looks_like_clock(survey)) { :no_wire_left } else { :no_wire }
  }

  if suggested == wire {
    :suggested(wire)
  } else if suggested is some(best) and not is_as_good(compared[wire], compared[best]) {
    :outdone(wire, best)
  } else if looks_like_clock(shown[wire]) {
    :named(wire)
  } else {
    :unlike_a_clock(wire)
  }
}

// The suggested wire may only have won a tie.
fn is_as_good(named: Survey, suggested: Survey) -> Bool {
  looks_like_clock(named) and named.steady_cycles >= suggested.steady_cycles
}

// Finds the wires that are mostly glitches, and would look like a clock if those were taken for
// edges. One may be a clock that was sampled too slowly, or else interference, so the user has to
// decide.
pub fn find_hidden(
  recording: Recording,
  surveys: [Survey],
  wires: [Wire],
  edit findings: Findings,
) -> List<Wire> {
  suspects = wires.filter(wire => surveys[wire].is_mostly_glitches())
  findings.take_looks(recording, suspects.map(wire => at_every_change(wire)))
  suspects.filter(wire => looks_like_clock(findings.of(at_every_change(wire)).survey))
}
