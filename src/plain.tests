// A plain version of the whole report, to compare the real one with. It goes one sample at a time,
// and shares nothing with the program but the user's choices.
import unicode
import ./choices { Choices }
import ./frames { Select }
import ./piece { Wire }

type Transition { first: Int, last: Int, changes: Int }

type Word {
  edges: List<Int>,
  is_paused: Bool,
  whole_before: Int,
  is_marked: Bool,
  ends_frame: Bool = false,
}

type Frame { first: Int, last: Int, edges: List<Int> = [] }

type Bus {
  clock: Int,
  cycle: Int,
  gap: Int,
  has_short_pause: Bool,
  data: List<Int>,
  rising: Bool,
  words: List<Word>,
  frames: List<Frame> = [],
  outside: Int = 0,
}

type Survey {
  changes: Int,
  glitches: List<Transition>,
  edges: List<Transition>,
  cycles: List<Int>,
  pulses: List<Int>,
}

fn changes_in(levels: [Bool], from: Int, to: Int) -> Int {
  var count = 0
  for at in max(from, 1)..min(to, levels.size) { count += Int(levels[at] != levels[at - 1]) }
  count
}

fn survey(levels: [Bool], limit: Int) -> Survey {
  var transitions = List<Transition>()
  for at in 1..levels.size {
    if levels[at] == levels[at - 1] { continue }
    if edit transitions.last() is some(open) and at - open.last <= limit {
      open.last = at
      open.changes += 1
    } else {
      transitions.push(Transition { first: at, last: at, changes: 1 })
    }
  }

  edges = transitions.filter(it => it.changes % 2 == 1)
  var cycles = List<Int>(), pulses = List<Int>()
  for i in 2..edges.size {
    (rise, fall, next_rise) = (edges[i - 2].last, edges[i - 1].last, edges[i].last)
    if not levels[rise] { continue }
    cycles.push(next_rise - rise)
    pulses.push(min(fall - rise, next_rise - fall))
  }

  glitches = transitions.filter(it => it.changes > 1)
  Survey { changes: transitions.sum(it => it.changes), glitches, edges, cycles, pulses }
}

fn Survey.steady(self) -> Int {
  var count = 0
  for i in 1..@cycles.size {
    count += Int(4 * min(@cycles[i - 1], @cycles[i]) >= 3 * max(@cycles[i - 1], @cycles[i]))
  }

  count
}

fn Survey.is_clock(self) -> Bool { @steady() > 0 and 5 * @steady() >= 2 * (@cycles.size - 1) }

fn Survey.first_edges(self) -> List<Int> { @edges.first_items(1000).map(edge => edge.first) }

fn median(lengths: [Int]) -> Int? { lengths.sorted().get((lengths.size - 1).floor_div(2)) }

fn all_wires() -> List<Int> { List.filled_by(16, wire => wire) }
fn is_named(wires: [Wire], wire: Int) -> Bool { wires.any(it => it == wire) }
fn is_select(choices: Choices, wire: Int) -> Bool { choices.select is some(it) and it.wire == wire }

fn suggested_clock(surveys: [Survey], choices: Choices) -> Int? {
  all_wires()
    .filter(wire => not is_named(choices.ignored + choices.data, wire) and surveys[wire].is_clock())
    .filter(wire => not is_select(choices, wire))
    .max_by(wire => surveys[wire].steady())
}

fn clock_wire(surveys: [Survey], choices: Choices) -> Int? {
  if choices.clock is some(wire) { wire } else { suggested_clock(surveys, choices) }
}

fn glitch_limit(wires: [List<Bool>], choices: Choices) -> Int {
  if choices.glitch_limit is some(limit) { return limit }
  surveys = wires.map(levels => survey(levels, 1))
  clock = clock_wire(surveys, choices) else return 1
  max((median(surveys[clock].pulses) else 0) / 4, 1)
}

fn votes_for_falling(at: Int, clock: [Bool], cycle: Int) -> Bool {
  is_early = changes_in(clock, at + 1, at + 1 + cycle / 6) > 0
    and changes_in(clock, at - cycle / 6, at + 1) == 0
  clock[at] != is_early
}

fn lead_of_falling(voters: [Int], clock: [Bool], cycle: Int) -> Int {
  falling = voters.count(at => votes_for_falling(at, clock, cycle))
  rising = voters.size - falling
  if 5 * max(falling, rising) >= 4 * voters.size { falling - rising } else { 0 }
}

fn is_read_rising(data_edges: [List<Int>], clock: [Bool], cycle: Int) -> Bool {
  voters = data_edges.map(wire => wire.filter(at => changes_in(clock, at, at + 1 + cycle) > 0))
  in_bursts = voters.map(wire => wire.filter(at => changes_in(clock, at + 1 - cycle, at + 1) > 0))
  heard = if in_bursts.all(wire => wire.is_empty()) { voters } else { in_bursts }
  heard.sum(wire => lead_of_falling(wire, clock, cycle)) <= 0
}

fn find_frames(levels: [Bool], found: Survey, select: Select, times: [Int]) -> List<Frame> {
  (turns, clocked) = (Set.of(found.edges.map(edge => edge.last)), Set.of(times))
  var all = List<Frame>(), is_active = levels[0] == (select.active == :high)
  for at in 0..levels.size {
    if turns.has(at) { is_active = not is_active }
    if not is_active { continue }
    if at == 0 or turns.has(at) { all.push(Frame { first: at, last: at }) }
    edit frame = all[all.size - 1]
    frame.last = at
    if clocked.has(at) { frame.edges.push(at) }
  }

  all
}

// Returns a wire that changes just where this one does in a frame.
fn still_outside(frames: [Frame], levels: [Bool]) -> List<Bool> {
  var kept = List<Bool>(), level = false
  for frame in frames {
    kept.grow_to(frame.first, level)
    for at in frame.first..=frame.last {
      if changes_in(levels, at, at + 1) > 0 { level = not level }
      kept.push(level)
    }
  }

  kept
}

fn words_in(frame: Frame, size: Int, choices: Choices) -> List<Word> {
  var burst = List<Int>(), words = List<Word>()
  for index, at in frame.edges {
    burst.push(at)
    next = frame.edges.get(index + 1)
    ends_frame = next is none and frame.last < size - 1
    is_paused = not ends_frame and choices.longest_gap is some(gap) and (next else size) - at > gap
    if next is not none and not is_paused { continue }
    for whole_before, edges in burst.chunks(choices.word_size).list() {
      words.push(Word { edges, is_paused, whole_before, is_marked: false, ends_frame })
    }

    burst.clear()
  }

  has_cut = words.any(it => it.edges.size < choices.word_size and (it.is_paused or it.ends_frame))
  for edit word in words {
    word.is_marked = word.edges.size == choices.word_size and (frame.first == 0 or has_cut)
  }

  words
}

fn find_bus(wires: [List<Bool>], surveys: [Survey], limit: Int, choices: Choices) -> Bus? {
  clock = try clock_wire(surveys, choices)
  levels = wires[clock]
  data = all_wires().filter(wire => {
    if not choices.data.is_empty() { return is_named(choices.data, wire) }
    if is_select(choices, wire) { return false }
    wire != clock and surveys[wire].changes > 0 and not is_named(choices.ignored, wire)
  })

  cycle = median(surveys[clock].cycles) else levels.size
  gap: Int = choices.longest_gap else (cycle + cycle / 2)
  var first_edges = surveys.map(it => it.first_edges()), voting_cycle = cycle
  if choices.select is some(select) {
    frames = find_frames(wires[select.wire], surveys[select.wire], select, [])
    for wire in data + [clock] {
      first_edges[wire] = survey(still_outside(frames, wires[wire]), limit).first_edges()
    }

    ticks = first_edges[clock]
    voting_cycle =
      median(List.filled_by(max(ticks.size - 2, 0), i => ticks[i + 2] - ticks[i])) else cycle
  }

  rising = choices.edge.map(edge => edge == :rising)
    else is_read_rising(data.map(wire => first_edges[wire]), levels, voting_cycle)

  times = surveys[clock].edges.map(edge => edge.last).filter(at => levels[at] == rising)
  if choices.select is some(select) {
    frames = find_frames(wires[select.wire], surveys[select.wire], select, times)
    words = frames.flat_map(frame => words_in(frame, levels.size, choices))
    outside = times.size - frames.sum(frame => frame.edges.size)
    return Bus { clock, cycle, gap, has_short_pause: false, data, rising, words, frames, outside }
  }

  var burst = List<Int>(), words = List<Word>(), has_short_pause = false
  for index, at in times {
    burst.push(at)
    wait = (times.get(index + 1) else levels.size) - at
    beside = [index - 1, index + 1].filter_map(it => (try times.get(it + 1)) - (try times.get(it)))
    is_paused = wait > gap or (choices.longest_gap is none and beside.any(it => wait > 3 * it))
    if is_paused and wait <= gap { has_short_pause = true }
    if not is_paused and index + 1 < times.size { continue }

    follows_incomplete = words.last() is some(word) and word.edges.size < choices.word_size
    is_cut_by_pause = is_paused and burst.size % choices.word_size != 0
    for whole_before, edges in burst.chunks(choices.word_size).list() {
      is_marked = edges.size == choices.word_size and (follows_incomplete or is_cut_by_pause)
      words.push(Word { edges, is_paused, whole_before, is_marked })
    }

    burst.clear()
  }

  Bus { clock, cycle, gap, has_short_pause, data, rising, words }
}

fn samples(count: Int) -> Text { count.with_noun("sample", "samples") }

fn wire_list(wires: [Int]) -> Text {
  "{if wires.size == 1 { "wire" } else { "wires" }} {wires.map(wire => "{wire}").join(", ")}"
}

fn summary(wires: [List<Bool>], surveys: [Survey]) -> Text {
  var rows: List<List<Text>> = [["wire", "changes", "glitches", "cycle", "steady"]], text = ""
  for wire, it in surveys {
    if it.changes == 0 { continue }
    cycle = median(it.cycles).map(length => "{length}") else "-"
    steady = if it.cycles.size > 1 { "{100 * it.steady() / (it.cycles.size - 1)}%" } else { "-" }
    rows.push(["{wire}", "{it.changes}", "{it.glitches.size}", cycle, steady])
  }

  if rows.size > 1 {
    text.add(unicode.format_table(rows, List.filled(5, unicode.Align.right)))
  }

  for level in [false, true] {
    still = all_wires().filter(wire => wires[wire].all(it => it == level))
    if still.is_empty() { continue }
    text.add("Always {if level { "high" } else { "low" }}: {wire_list(still)}\n")
  }

  text
}

fn select_line(choices: Choices) -> Text {
  select = choices.select else return ""
  "Select:  wire {select.wire}, active {if select.active == :high { "high" } else { "low" }}\n"
}

fn clock_remark(clock: Int, wires: [List<Bool>], surveys: [Survey], choices: Choices) -> Text {
  if choices.clock is none { return " (suggested)" }
  unnamed = Choices { ..choices, clock: none }
  limit = glitch_limit(wires, unnamed)
  seen = wires.map(levels => survey(levels, limit))
  if clock_wire(seen, unnamed) is some(wire) {
    if wire == clock { return " (suggested)" }
    if not seen[clock].is_clock() or seen[wire].steady() > seen[clock].steady() {
      return " (though wire {wire} looks more like one)"
    }
  }

  if surveys[clock].is_clock() { "" } else { " (though it doesn't look like one)" }
}

fn settings(bus: Bus, remark: Str, choices: Choices) -> Text {
  edge = if bus.rising { "rising" } else { "falling" }
  first = if choices.order == :msb_first { "highest" } else { "lowest" }
  pause = if choices.select is not none and choices.longest_gap is none {
    "none within a frame"
  } else {
    "more than {samples(bus.gap)} between those edges"
  }

  "Clock:   wire {bus.clock}{remark}\n"
    + select_line(choices)
    + "Data:    {if bus.data.is_empty() { "no other wire changes" } else { wire_list(bus.data) }}\n"
    + "Word:    {choices.word_size.with_noun("bit", "bits")} at {edge} edges, {first} first, "
    + "shown in hex\nPause:   {pause}"
    + if bus.has_short_pause { ", or than 3 times the gap before or after\n" } else { "\n" }
}

fn counted(count: Int, noun: Str) -> Text { count.with_noun(noun).replace(",", "") }

// A row's text is what comes between its sample and any count or mark.
type Row { at: Int, text: Text, can_fold: Bool = false, is_marked: Bool = false }

fn table_lines(rows: [Row], time_width: Int) -> Text {
  var text = ""
  for same in rows.chunks_by(row => (row.text, row.is_marked, row.can_fold)) {
    for group in same.chunks(if same[0].can_fold { same.size } else { 1 }) {
      text.add("{group[0].at}".pad_start(time_width) + group[0].text)
      if group.size > 1 {
        text.add("  ({group.size} times, last at {group[group.size - 1].at})")
      }

      text.add(if group[0].is_marked { "  (may be out of step)\n" } else { "\n" })
    }
  }

  text
}

fn word_table(wires: [List<Bool>], surveys: [Survey], bus: Bus, choices: Choices) -> Text {
  digits = choices.word_size.ceil_div(4)
  (time, column) = (max(6, "{wires[0].size}".size), 2 + max(7, digits))
  headings = bus.data.map(wire => "wire {wire}".pad_start(column)).join("")
  var text = "{"sample".pad_start(time)}{headings}\n"
  if choices.select is none and bus.words.first() is some(word) and word.edges[0] <= bus.gap {
    text.add("(The recording may begin in mid-word, ")
    text.add("so words before the first pause may be out of step.)\n")
  }

  var rows = List<Row>()
  for index, frame in bus.frames {
    title = "frame {index + 1}: {counted(frame.edges.size, "bit")}, to sample {frame.last}"
    rows.push(Row { at: frame.first, text: "  {title}" })
  }

  for Word { edges, is_marked, .. } in bus.words {
    var row = ""
    is_whole = edges.size == choices.word_size
    if not is_whole {
      row.add("  incomplete: {edges.size} of {choices.word_size} bits")
    }

    for wire in bus.data {
      bits = edges.map(at => "{Int(wires[wire][at])}")
      ordered = (if choices.order == :msb_first { bits } else { bits.reversed() }).join("")
      hex = (ordered.parse_digits_u64(2) else panic("it's binary")).hex(digits)
      row.add(if is_whole { hex.pad_start(column) } else { ", {bits.join("")} on wire {wire}" })
    }

    for wire in bus.data + [bus.clock] + all_wires().filter(it => is_select(choices, it)) {
      if surveys[wire].glitches.any(
        it => it.last >= edges[0] and it.first <= edges[edges.size - 1]
      ) {
        row.add("  (glitch on wire {wire})")
      }
    }

    can_fold = choices.folds and is_whole and not row.contains("glitch")
    rows.push(Row { at: edges[0], text: row, can_fold, is_marked })
  }

  text.add(table_lines(rows.sorted_by(row => row.at), time))
  whole = bus.words.count(word => word.edges.size == choices.word_size)
  text.add("{whole} whole, {bus.words.size - whole} incomplete\n")
  if choices.select is none { return text }
  text + "{counted(bus.frames.size, "frame")}, {counted(bus.outside, "bit")} outside\n"
}

// `from..to` is what to point at, and `context` is how much more to show on each side.
type Fault { at: Int, title: Text, from: Int, to: Int, context: Int }

fn glitch_fault(wire: Int, glitch: Transition) -> Fault {
  (at, length) = (glitch.first, glitch.last - glitch.first)
  shape = if glitch.changes == 2 { "a pulse of" } else { "{glitch.changes} changes within" }
  title = "Glitch on wire {wire} at sample {at}: {shape} {samples(length)}"
  Fault { at, title, from: at, to: glitch.last + 1, context: 2 * length }
}

fn frame_fault(frame: Frame) -> Fault {
  like = glitch_fault(0, Transition { first: frame.first, last: frame.last + 1, changes: 2 })
  length = samples(frame.last + 1 - frame.first)
  Fault { ..like, title: "Empty frame at sample {frame.first}: no bits in {length}" }
}

fn word_fault(word: Word, cycle: Int) -> Fault {
  (at, to) = (word.edges[0], word.edges[word.edges.size - 1] + 1)
  var title =
    "Incomplete word at sample {at}: {word.edges.size.with_noun("bit", "bits")}, and then "
  title.add(
    if word.ends_frame {
      "the frame ends"
    } else if word.is_paused {
      "a pause"
    } else {
      "the recording ends"
    }
  )
  if (word.is_paused or word.ends_frame) and word.whole_before > 0 {
    title.add("\n  It follows {word.whole_before.with_noun("whole word", "whole words")}")
    title.add(" in the same burst, which may be out of step.")
  }

  Fault { at, title, from: max(at, to - 8 * cycle), to, context: 2 * cycle }
}

fn picture(wires: [List<Bool>], rows: [(Int, Text)], fault: Fault) -> Text {
  total = wires[0].size
  wanted_start = max(fault.from - fault.context, 0)
  wanted = min(fault.to + fault.context, total) - wanted_start
  step = wanted.ceil_div(64)
  size = min(64 * step, total)
  start = (wanted_start - (size - wanted) / 2).clamp(0, total - size)
  var text = "  samples {start} to {start + size - 1}, {step} to a column\n"
  for (wire, role) in rows {
    text.add("  {role} {wire}".pad_end(12))
    for from in start..start + size by step {
      to = min(from + step, start + size)
      marks = [`_-`, `\/`, `##`][min(changes_in(wires[wire], from, to), 2)]
      text.add(if wires[wire][to - 1] { marks[1..] } else { marks[..1] })
    }

    text.add("\n")
  }

  (first, last) = ((fault.from - start) / step, (fault.to - 1 - start) / step)
  text + " ".repeat(12 + first) + "^".repeat(last - first + 1) + "\n"
}

fn fault_list(wires: [List<Bool>], surveys: [Survey], found: Bus?, choices: Choices) -> Text {
  var faults = List<Fault>(), rows = List<(Int, Text)>()
  if found is some(bus) {
    for word in bus.words {
      if word.edges.size < choices.word_size { faults.push(word_fault(word, bus.cycle)) }
    }

    for frame in bus.frames {
      touches_end = frame.first == 0 or frame.last == wires[0].size - 1
      if frame.edges.is_empty() and not touches_end { faults.push(frame_fault(frame)) }
    }
  }

  for wire in all_wires().filter(wire => not is_named(choices.ignored, wire)) {
    for glitch in surveys[wire].glitches { faults.push(glitch_fault(wire, glitch)) }
    if found?.clock == wire {
      rows.push((wire, "clock"))
    } else if is_select(choices, wire) {
      rows.push((wire, "select"))
    } else if found is some(bus) and bus.data.has(wire) {
      rows.push((wire, "data"))
    } else if surveys[wire].changes > 0 {
      rows.push((wire, "wire"))
    }
  }

  if faults.is_empty() { return "None\n" }
  var text: Text = `In a waveform: _ low, - high, / rises, \ falls, # changes more than once, `
  text.add("^ the fault\n")
  for index, fault in faults.sorted_by(fault => fault.at) {
    text.add("\n{index + 1}. {fault.title}\n{picture(wires, rows, fault)}")
  }

  text
}

pub fn report(bytes: [u8], choices: Choices) -> Text {
  size = bytes.size / 2
  var text = "{samples(size)}\n"
  if size == 0 { return text }

  wires = all_wires().map(wire => {
    List.filled_by(size, at => (bytes[2 * at + wire / 8] >> (wire % 8)) & 1 == 1)
  })

  limit = glitch_limit(wires, choices)
  surveys = wires.map(levels => survey(levels, limit))
  found = find_bus(wires, surveys, limit, choices)
  text.add("\n{summary(wires, surveys)}\n")
  no_wire = if surveys.any(it => it.is_clock()) { "no wire that's left" } else { "no wire" }
  text.add(match found {
    some(bus) => settings(bus, clock_remark(bus.clock, wires, surveys, choices), choices)
    none => "Clock:   {no_wire} looks like one. To read words, name it with --clock\n"
      + select_line(choices)
  })

  text.add(
    if limit == 0 {
      "Glitch:  not looked for\n"
    } else {
      "Glitch:  a pulse of up to {samples(limit)}\n"
    }
  )

  for wire, it in surveys {
    if is_named(choices.ignored, wire) or 2 * it.edges.size >= it.changes { continue }
    if not is_select(choices, wire) and survey(wires[wire], 0).is_clock() {
      text.add("Wire {wire}'s glitches are steady. If it's the clock, add --glitch 0\n")
    }
  }

  if found is some(bus) {
    text.add("\nWORDS\n{word_table(wires, surveys, bus, choices)}")
  }

  text + "\nFAULTS\n" + fault_list(wires, surveys, found, choices)
}
