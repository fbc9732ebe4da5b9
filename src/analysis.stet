// Works out whatever the user didn't say about a recording. Each guess has a module of its own, and
// this one puts them in order, and plans the scans that they need.
import ./bus { Bus, bus_for }
import ./choices { Choices }
import ./clock
import ./format
import ./frames { Select }
import ./glitch_limit { glitch_limit_for, rivals_for_clock }
import ./glitches { Glitches }
import ./looks { at_clock, at_each_wire, at_every_change, at_pulses, at_select, for_report }
import ./piece { Wire, wire_count }
import ./recording { Recording }
import ./scan { Findings }
import ./survey { Survey }
import ./track { Look }
import ./words { Edge }

const few_edges = 100

pub data Analysis {
  glitch_limit: Size,
  surveys: List<Survey>,
  glitches: List<Frozen<Glitches>>,  // each wire's, unless it's ignored
  watched: List<Wire>,               // the wires that aren't ignored
  suggested_clock: Wire?,            // the wire that would be the clock if the user had named none
  clock_verdict: clock.Verdict,
  hidden_clocks: List<Wire>,
  select: Select?,
  bus: Bus?,  // none if there's no clock
}

// Each step of an analysis depends on what the one before found in the whole recording. To read
// that only once, this rehearses on a miniature, and takes all the looks that it needed in one
// scan. A wrong guess costs another scan, and never changes an answer.
pub fn of(recording: Recording, choices: Choices) -> Analysis {
  claim never uses files except [files.read]

  // Every change on every wire is counted once.
  claim every contents: List<u8> {
    if succeeds and recording.holds(contents) {
      are_counted(result.surveys, contents, recording.size)
    }
  }

  // A wire that never changes is never suggested, and is the clock only if the user named it.
  claim every contents: List<u8> {
    if succeeds and recording.holds(contents) and result.suggested_clock is some(wire) {
      not format.is_still(contents, wire, 0, recording.size)
    }
  } by {
    // The suggestion goes by the count, which is zero just for a wire that's still.
    if result.suggested_clock is some(wire) { format.none_if_still(contents, wire, recording.size) }
  }

  claim if succeeds {
    result.bus?.clock == (choices.clock else result.suggested_clock)
  }

  claim if succeeds and result.clock_verdict is :suggested(wire) { result.suggested_clock == wire }

  var findings = Findings()
  if recording.miniature() is some(miniature) {
    findings.take_looks(recording, likely_looks(miniature, choices))
  }

  work_out(recording, choices, edit findings)
}

spec fn are_counted(surveys: [Survey], contents: [u8], size: Size) -> Bool {
  surveys.size == wire_count and every wire, survey in surveys {
    survey.changes == format.changes_before(contents, wire, size)
  }
}

fn likely_looks(miniature: Recording, choices: Choices) -> List<Look> {
  var rehearsed = Findings()
  guess = work_out(miniature, choices, edit rehearsed)
  var looks = List.filled_by(wire_count, wire => for_report(choices, wire, guess.glitch_limit))
  if guess.bus is some(bus) {
    looks.push(at_clock(choices, bus.clock, bus.words.framing.edge, guess.glitch_limit))
    if choices.glitch_limit is none { looks.push(at_pulses(bus.clock)) }
    if choices.select is some(select) {
      for edge in Edge.all { looks.push(at_select(select, edge, guess.glitch_limit)) }
    }
  }

  if choices.clock is not none and choices.glitch_limit is none {
    looks.extend(rivals_for_clock(choices, rehearsed).map(wire => at_pulses(wire)))
    looks.extend(looks_with_no_clock_named(miniature, choices, edit rehearsed))
  }

  // The miniature shows little of a quiet wire, and another look at one costs little.
  for wire in guess.watched {
    survey = guess.surveys[wire]
    if survey.edges < few_edges or survey.is_mostly_glitches() { looks.push(at_every_change(wire)) }
  }

  looks
}

fn work_out(recording: Recording, choices: Choices, edit findings: Findings) -> Analysis {
  claim every contents: List<u8> {
    if succeeds
        and recording.holds(contents)
        and (old findings).are_counted(contents, recording.size) {
      are_counted(result.surveys, contents, recording.size)
    }
  }

  claim every contents: List<u8> {
    if succeeds
        and recording.holds(contents)
        and (old findings).are_counted(contents, recording.size)
        and result.suggested_clock is some(wire) {
      format.changes_before(contents, wire, recording.size) > 0
    }
  }

  claim if succeeds {
    result.bus?.clock == (choices.clock else result.suggested_clock)
  }

  claim if succeeds and result.clock_verdict is :suggested(wire) { result.suggested_clock == wire }

  glitch_limit = glitch_limit_for(recording, choices, edit findings)
  looks = List.filled_by(wire_count, wire => for_report(choices, wire, glitch_limit))
  findings.take_looks(recording, looks)
  surveys = looks.map(look => findings.of(look).survey)
  glitches = looks.map(look => findings.of(look).glitches)

  var compared = surveys
  if choices.clock is not none {
    unaided = looks_with_no_clock_named(recording, choices, edit findings)
    findings.take_looks(recording, unaided)
    compared = unaided.map(look => findings.of(look).survey)
  }

  suggested_clock = clock.suggest(compared, choices.clock_candidates())
  clock_verdict = clock.judge(choices.clock, suggested_clock, surveys, compared)

  watched = choices.watched()
  clock_wire = choices.clock else suggested_clock
  bus = clock_wire.map(
    wire => bus_for(recording, choices, surveys, wire, glitch_limit, edit findings)
  )
  hidden_clocks = clock.find_hidden(recording, surveys, choices.bus_wires(), edit findings)
  Analysis {
    glitch_limit,
    surveys,
    glitches,
    watched,
    suggested_clock,
    clock_verdict,
    hidden_clocks,
    select: choices.select,
    bus,
  }
}

// A named clock sets the glitch limit, which could hide a better one. So the wires are compared at
// the limit that there would be without it.
fn looks_with_no_clock_named(
  recording: Recording,
  choices: Choices,
  edit findings: Findings,
) -> List<Look> {
  at_each_wire(glitch_limit_for(recording, Choices { ..choices, clock: none }, edit findings))
}
