// Guesses how long a pulse can be and still be a glitch, unless the user has said.
import ./choices { Choices }
import ./clock
import ./looks { at_first, at_pulses, for_report }
import ./piece { Wire, wire_count }
import ./recording { Recording }
import ./scan { Findings }
import ./survey { Survey }

// What counts as brief depends on the clock, and finding the clock means looking past glitches. So
// a first look takes only single samples for glitches, and a slow clock earns a second look.
pub fn glitch_limit_for(recording: Recording, choices: Choices, edit findings: Findings) -> Size {
  claim every contents: List<u8> {
    if succeeds
        and recording.holds(contents)
        and (old findings).are_counted(contents, recording.size) {
      findings.are_counted(contents, recording.size)
    }
  }

  if choices.glitch_limit is some(given) { return given }
  if findings.is_empty() {
    findings.take_looks(recording, List.filled_by(wire_count, wire => for_report(choices, wire, 1)))
  }

  wire = choices.clock else first_suggestion(recording, choices, edit findings) else return 1
  findings.take_looks(recording, [at_pulses(wire)])
  pulse = findings.of(at_pulses(wire)).survey.usual_pulse else return 1
  max(pulse / 4, 1)
}

// Suggests a clock at the first look.
fn first_suggestion(recording: Recording, choices: Choices, edit findings: Findings) -> Wire? {
  findings.take_looks(recording, [at_first(try busiest_candidate(choices, findings))])
  rivals = rivals_for_clock(choices, findings)
  findings.take_looks(recording, rivals.map(wire => at_first(wire)))
  var surveys = List.filled(wire_count, Survey { changes: 0 })
  for wire in rivals { surveys[wire] = findings.of(at_first(wire)).survey }
  clock.suggest(surveys, rivals)
}

fn busiest_candidate(choices: Choices, findings: Findings) -> Wire? {
  choices.clock_candidates().max_by(wire => findings.changes_on(wire))
}

// A cycle takes two changes, so if the busiest wire is a clock, most others have too few changes to
// beat it, and needn't be measured.
pub fn rivals_for_clock(choices: Choices, findings: Findings) -> List<Wire> {
  busiest = busiest_candidate(choices, findings) else return []
  leader = findings.of(at_first(busiest)).survey
  to_beat = if clock.looks_like_clock(leader) { leader.steady_cycles } else { 0 }
  choices.clock_candidates()
    .filter(wire => wire == busiest or findings.changes_on(wire) > 2 * to_beat)
}
