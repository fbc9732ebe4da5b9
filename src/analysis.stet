// Works out whatever the user didn't say about a recording.
import ./bus { Bus, bus_for }
import ./choices { Choices }
import ./clock
import ./format
import ./framed_edges
import ./frames { Frames, Select }
import ./glitches { Glitches }
import ./looks {
  at_clock, at_each_wire, at_every_change, at_first, at_pulses, at_select, for_report,
}
import ./messages { Entry, Messages }
import ./piece { Wire, wire_count }
import ./reading_edge
import ./recording { Recording }
import ./scan { Findings }
import ./short_pauses
import ./survey { Survey }
import ./timeline
import ./track { Clocking, Look }
import ./words { BitOrder, Edge, Framing, WordSize, Words }

const few_edges = 100

pub data Analysis {
  glitch_limit: Size,
  surveys: List<Survey>,
  glitches: List<Frozen<Glitches>>,  // each wire's, unless it's ignored
  watched: List<Wire>,  // the wires that aren't ignored
  suggested_clock: Wire?,  // the wire that would be the clock if the user had named none
  suggestion_limit: Size,  // the glitch limit that there would be then
  likelier_clock: Wire?,  // the suggested one, if it looks more like a clock than the user's
  hidden_clocks: List<Wire>,
  select: Select?,
  bus: Bus?,  // none if there's no clock
}

// Each step of an analysis depends on what the one before found in the whole recording. To read
// that only once, this rehearses on a miniature, and takes all the looks that it needed in one
// scan. A wrong guess costs another scan, and never changes an answer.
pub fn of(recording: Recording, choices: Choices) -> Analysis {
  claim never uses files except [files.read]

  // Every change on every wire is counted once.
  claim every contents: List<u8> {
    if succeeds and recording.holds(contents) {
      are_counted(result.surveys, contents, recording.size)
    }
  }

  // A wire that never changes is never suggested, and is the clock only if the user named it.
  claim every contents: List<u8> {
    if succeeds and recording.holds(contents) and result.suggested_clock is some(wire) {
      not format.is_still(contents, wire, 0, recording.size)
    }
  } by {
    // The suggestion goes by the count, which is zero just for a wire that's still.
    if result.suggested_clock is some(wire) { format.none_if_still(contents, wire, recording.size) }
  }

  claim if succeeds {
    result.bus?.clock == (choices.clock else result.suggested_clock)
  }

  var findings = Findings()
  if recording.miniature() is some(miniature) {
    var rehearsed = Findings()
    guess = work_out(miniature, choices, edit rehearsed)
    findings.take_looks(recording, likely_looks(guess, rehearsed, choices))
  }

  work_out(recording, choices, edit findings)
}

spec fn are_counted(surveys: [Survey], contents: [u8], size: Size) -> Bool {
  surveys.size == wire_count and every wire, survey in surveys {
    survey.changes == format.changes_before(contents, wire, size)
  }
}

fn likely_looks(guess: Analysis, rehearsed: Findings, choices: Choices) -> List<Look> {
  var looks = List.filled_by(wire_count, wire => for_report(choices, wire, guess.glitch_limit))
  if guess.bus is some(bus) {
    looks.push(at_clock(choices, bus.clock, bus.words.framing.edge, guess.glitch_limit))
    if choices.glitch_limit is none { looks.push(at_pulses(bus.clock)) }
    if choices.select is some(select) {
      for edge in Edge.all { looks.push(at_select(select, edge, guess.glitch_limit)) }
    }
  }

  if choices.clock is not none and choices.glitch_limit is none {
    looks.extend(rivals_for_clock(choices, rehearsed).map(wire => at_pulses(wire)))
    looks.extend(at_each_wire(guess.suggestion_limit))
  }

  // The miniature shows little of a quiet wire, and another look at one costs little.
  for wire in guess.watched {
    survey = guess.surveys[wire]
    if survey.edges < few_edges or survey.is_mostly_glitches() { looks.push(at_every_change(wire)) }
  }

  looks
}

fn work_out(recording: Recording, choices: Choices, edit findings: Findings) -> Analysis {
  claim every contents: List<u8> {
    if succeeds
        and recording.holds(contents)
        and (old findings).are_counted(contents, recording.size) {
      are_counted(result.surveys, contents, recording.size)
    }
  }

  claim every contents: List<u8> {
    if succeeds
        and recording.holds(contents)
        and (old findings).are_counted(contents, recording.size)
        and result.suggested_clock is some(wire) {
      format.changes_before(contents, wire, recording.size) > 0
    }
  }

  claim if succeeds {
    result.bus?.clock == (choices.clock else result.suggested_clock)
  }

  glitch_limit = choices.glitch_limit else suggest_glitch_limit(recording, choices, edit findings)
  looks = List.filled_by(wire_count, wire => for_report(choices, wire, glitch_limit))
  findings.take_looks(recording, looks)
  surveys = looks.map(look => findings.of(look).survey)
  glitches = looks.map(look => findings.of(look).glitches)

  // A named clock sets the glitch limit, which could hide a better one.
  unaided = Choices { ..choices, clock: none }
  suggestion_limit =
    choices.glitch_limit else suggest_glitch_limit(recording, unaided, edit findings)
  findings.take_looks(recording, at_each_wire(suggestion_limit))
  compared = at_each_wire(suggestion_limit).map(look => findings.of(look).survey)
  suggested_clock = clock.suggest(compared, choices.clock_candidates())
  likelier_clock = clock.likelier(compared, suggested_clock, choices.clock)

  watched = choices.watched()
  clock_wire = choices.clock else suggested_clock
  bus = clock_wire.map(
    wire => bus_for(recording, choices, surveys, wire, glitch_limit, edit findings)
  )
  hidden_clocks = find_hidden_clocks(recording, surveys, choices.bus_wires(), edit findings)
  Analysis {
    glitch_limit,
    surveys,
    glitches,
    watched,
    suggested_clock,
    suggestion_limit,
    likelier_clock,
    hidden_clocks,
    select: choices.select,
    bus,
  }
}

// What counts as brief depends on the clock, and finding the clock means looking past glitches. So
// a first look takes only single samples for glitches, and a slow clock earns a second look.
fn suggest_glitch_limit(recording: Recording, choices: Choices, edit findings: Findings) -> Size {
  claim every contents: List<u8> {
    if succeeds
        and recording.holds(contents)
        and (old findings).are_counted(contents, recording.size) {
      findings.are_counted(contents, recording.size)
    }
  }

  if findings.is_empty() {
    findings.take_looks(recording, List.filled_by(wire_count, wire => for_report(choices, wire, 1)))
  }

  wire = choices.clock else first_suggestion(recording, choices, edit findings) else return 1
  findings.take_looks(recording, [at_pulses(wire)])
  pulse = findings.of(at_pulses(wire)).survey.usual_pulse else return 1
  max(pulse / 4, 1)
}

// Suggests a clock at the first look.
fn first_suggestion(recording: Recording, choices: Choices, edit findings: Findings) -> Wire? {
  findings.take_looks(recording, [at_first(try busiest_candidate(choices, findings))])
  rivals = rivals_for_clock(choices, findings)
  findings.take_looks(recording, rivals.map(wire => at_first(wire)))
  var surveys = List.filled(wire_count, Survey { changes: 0 })
  for wire in rivals { surveys[wire] = findings.of(at_first(wire)).survey }
  clock.suggest(surveys, rivals)
}

fn busiest_candidate(choices: Choices, findings: Findings) -> Wire? {
  choices.clock_candidates().max_by(wire => findings.changes_on(wire))
}

// A cycle takes two changes, so if the busiest wire is a clock, most others have too few changes to
// beat it, and needn't be measured.
fn rivals_for_clock(choices: Choices, findings: Findings) -> List<Wire> {
  busiest = busiest_candidate(choices, findings) else return []
  leader = findings.of(at_first(busiest)).survey
  to_beat = if clock.looks_like_clock(leader) { leader.steady_cycles } else { 0 }
  choices.clock_candidates()
    .filter(wire => wire == busiest or findings.changes_on(wire) > 2 * to_beat)
}

// Finds the wires that are mostly glitches, and would look like a clock if those were taken for
// edges. One may be a clock that was sampled too slowly, or else interference, so the user has to
// decide.
fn find_hidden_clocks(
  recording: Recording,
  surveys: [Survey],
  wires: [Wire],
  edit findings: Findings,
) -> List<Wire> {
  suspects = wires.filter(wire => surveys[wire].is_mostly_glitches())
  findings.take_looks(recording, suspects.map(wire => at_every_change(wire)))
  suspects.filter(wire => clock.looks_like_clock(findings.of(at_every_change(wire)).survey))
}
