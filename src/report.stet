// Puts what was found in a recording into words.
import unicode
import ./analysis { Analysis }
import ./bus { Bus }
import ./clock { Verdict }
import ./faults { Kept }
import ./piece { Wire, Wires, has_wire }
import ./fault_list
import ./output
import ./recording { Recording }
import ./short_pauses
import ./survey { Survey }
import ./word_table

pub fn write(recording: Recording, analysis: Analysis) {
  output.write("{samples(recording.size)}\n")
  if recording.size == 0 { return }
  output.write("\n{wire_summary(recording.sample(0), analysis)}")
  output.write("\n{settings(analysis)}")
  for wire in analysis.hidden_clocks {
    output.write("Wire {wire}'s glitches are steady. If it's the clock, add --glitch 0\n")
  }

  var kept = List<Kept>()
  if analysis.bus is some(bus) {
    output.write("\nWORDS\n")
    kept = word_table.write(recording.size, analysis, bus)
  }

  output.write("\nFAULTS\n")
  fault_list.write(recording, analysis, kept)
}

// Lists the wires that change in a table, and then those that don't.
fn wire_summary(first_sample: Wires, analysis: Analysis) -> Text {
  var rows: List<List<Text>> = [["wire", "changes", "glitches", "cycle", "steady"]]
  var always_low = List<Wire>(), always_high = List<Wire>()
  for wire, survey in analysis.surveys {
    if survey.changes > 0 {
      rows.push(wire_row(wire, survey))
    } else if has_wire(first_sample, wire) {
      always_high.push(wire)
    } else {
      always_low.push(wire)
    }
  }

  var text = ""
  if rows.size > 1 {
    text.add(unicode.format_table(rows, rows[0].map(_ => unicode.Align.right)))
  }

  if not always_low.is_empty() { text.add("Always low: {wire_list(always_low)}\n") }
  if not always_high.is_empty() { text.add("Always high: {wire_list(always_high)}\n") }
  text
}

fn wire_row(wire: Wire, survey: Survey) -> List<Text> {
  cycle = if survey.usual_cycle is some(length) { "{length}" } else { "-" }
  steady = if survey.compared_cycles > 0 {
    "{100 * survey.steady_cycles / survey.compared_cycles}%"
  } else {
    "-"
  }

  ["{wire}", "{survey.changes}", "{survey.glitches}", cycle, steady]
}

fn settings(analysis: Analysis) -> Text {
  var text = "Clock:   {clock_setting(analysis.clock_verdict)}\n"
  if analysis.select is some(select) {
    text.add("Select:  wire {select.wire}, active {select.active}\n")
  }

  if analysis.bus is some(bus) { text.add(bus_settings(bus)) }
  if analysis.glitch_limit == 0 {
    text.add("Glitch:  not looked for\n")
  } else {
    text.add("Glitch:  a pulse of up to {samples(analysis.glitch_limit)}\n")
  }

  text
}

fn clock_setting(verdict: Verdict) -> Text {
  advice = "To read words, name it with --clock"
  match verdict {
    :no_wire => "no wire looks like one. {advice}"
    :no_wire_left => "no wire that's left looks like one. {advice}"
    :suggested(wire) => "wire {wire} (suggested)"
    :named(wire) => "wire {wire}"
    :outdone(wire, likelier) => "wire {wire} (though wire {likelier} looks more like one)"
    :unlike_a_clock(wire) => "wire {wire} (though it doesn't look like one)"
  }
}

fn bus_settings(bus: Bus) -> Text {
  framing = bus.words.framing
  data = if bus.data.is_empty() { "no other wire changes" } else { wire_list(bus.data) }
  first_bit = match bus.order {
    :msb_first => "highest"
    :lsb_first => "lowest"
  }

  other_pauses = if framing.short_pauses.is_empty() {
    ""
  } else {
    ", or than {short_pauses.ratio} times the gap before or after"
  }

  pause = if framing.longest_gap is some(longest_gap) {
    "more than {samples(longest_gap)} between those edges{other_pauses}"
  } else {
    "none within a frame"
  }

  """
    Data:    {data}
    Word:    {framing.word_size.with_noun("bit", "bits")} at {framing.edge} edges, {first_bit} first, shown in hex
    Pause:   {pause}

    """
}

fn samples(count: Int) -> Text { count.with_noun("sample", "samples") }

fn wire_list(wires: [Wire]) -> Text {
  numbers = wires.map(wire => "{wire}").join(", ")
  if wires.size == 1 { "wire {numbers}" } else { "wires {numbers}" }
}
