// These tests compare whole reports with the plain version's, and their words with what was sent.
import random { Rng }
import system { FakeStdout }
import ./analysis
import ./choices { Choices }
import ./frames { Select }
import ./helpers { bytes_of }
import ./plain
import ./recording { PieceSize }
import ./words { WordSize }

with Stdout, Console = FakeStdout.new()

fn expect_plain_report(bytes: [u8], choices: Choices, piece_size: PieceSize) {
  loaded = recording.of(copy bytes, piece_size)
  write(loaded, analysis.of(loaded, choices))
  expect Stdout.out.utf8_lossy().lines() == plain.report(bytes, choices).lines()
}

fn any_piece_size(edit rng: Rng) -> PieceSize { 2 + rng.below([9, 200, 2000][rng.below(3)]) }

fn any_wire(edit rng: Rng) -> Wire { Wire(rng.below(16)) }

// Bursts of a wavering clock on wire 0, with data on a few wires, and then spikes and noise.
fn any_cable(edit rng: Rng, size: Size) -> List<u8> {
  half_cycle = 1 + rng.below([3, 12, 40][rng.below(3)])
  (jitter, longest_burst) = (rng.below(3), [5, 40, 1000][rng.below(3)])
  var data_wires = u16(0), samples = List<u16>()
  for _ in 0..rng.below(5) { data_wires |= u16(1) << any_wire(edit rng) }

  resting = u16(rng.below(1 << 16))
  while samples.size < size {
    samples.grow_by(rng.below(8 * half_cycle), resting)
    for _ in 0..rng.below(longest_burst) {
      levels = resting ^ (u16(rng.below(1 << 16)) & data_wires & ~1)
      samples.grow_by(half_cycle + rng.below(jitter + 1), levels)
      samples.grow_by(half_cycle, levels ^ 1)
    }
  }

  samples.truncate(size)
  for _ in 0..min(rng.below(6), size) {
    wire = if rng.below(2) == 0 { 0 } else { any_wire(edit rng) }
    (start, length, period) = (rng.below(size), [1, 2, 5, 90][rng.below(4)], rng.below(4))
    for at in start..min(start + length, size) {
      is_hit = if period == 0 { rng.below(2) == 0 } else { at % period == 0 }
      if is_hit { samples[at] ^= u16(1) << wire }
    }
  }

  var bytes = List<u8>()
  for sample in samples { bytes.put_le16(sample) }
  bytes
}

// Leaves most choices to the program.
fn any_choices(edit rng: Rng) -> Choices {
  var choices = Choices {}
  if rng.below(4) == 0 { choices.clock = Wire(rng.below(2)) }
  if rng.below(6) == 0 {
    choices.data = [Wire(2 + rng.below(7)), Wire(2 + rng.below(7))]
  }

  if rng.below(6) == 0 { choices.ignored = [Wire(9 + rng.below(7))] }
  if rng.below(4) == 0 {
    choices.edge = if rng.below(2) == 0 { :rising } else { :falling }
  }

  if rng.below(2) == 0 { choices.word_size = 1 + rng.below([9, 64][rng.below(2)]) }
  if rng.below(4) == 0 { choices.order = :lsb_first }
  if rng.below(6) == 0 { choices.longest_gap = rng.below([20, 2000][rng.below(2)]) }
  if rng.below(4) == 0 { choices.glitch_limit = rng.below([2, 9, 200][rng.below(3)]) }
  choices
}

test "a generated cable gets the plain version's report" (seed: u32) {
  var rng = random.new(seed)
  bytes = any_cable(edit rng, rng.below([20, 300, 1200][rng.below(3)]))
  expect_plain_report(bytes, any_choices(edit rng), any_piece_size(edit rng))
}

test "a clock that's late by any part of a cycle gets the plain version's report" (seed: u32) {
  var rng = random.new(seed), bytes = any_cable(edit rng, rng.below([100, 600][rng.below(2)]))
  delay = 1 + rng.below([3, 24][rng.below(2)])
  for at in reverse delay..bytes.size / 2 {
    bytes[2 * at] = (bytes[2 * at] & ~1) | (bytes[2 * (at - delay)] & 1)
  }

  expect_plain_report(bytes, Choices { clock: 0 }, any_piece_size(edit rng))
}

test "any bytes get the plain version's report" (bytes: List<u8>, seed: u32) {
  var rng = random.new(seed)
  expect_plain_report(bytes.first_items(40), any_choices(edit rng), any_piece_size(edit rng))
}

test "a long recording gets the plain version's report, with times of five digits" {
  var rng = random.new(each(1, 2, 3))
  expect_plain_report(any_cable(edit rng, 21_000), Choices { clock: 0 }, 3000)
}

test "more glitches and incomplete words than are kept in lists get the plain version's report" {
  clock = "__--__--________".repeat(80)
  loose = "___-".repeat(320)
  expect_plain_report(bytes_of([clock, loose]), Choices { clock: 0 }, 2000)
}

// Turns a wire over now and then, with no regard for the clock, and makes it the select wire.
fn add_any_select(edit rng: Rng, edit bytes: [u8], edit choices: Choices) {
  var wire = any_wire(edit rng)
  while choices.clock == wire or (choices.data + choices.ignored).has(wire) {
    wire = any_wire(edit rng)
  }

  choices.select = Select { wire, active: if rng.below(2) == 0 { :low } else { :high } }

  usual_length = [6, 40, 400][rng.below(3)]
  var flip = u8(0)
  for at in 0..bytes.size / 2 {
    if rng.below(usual_length) == 0 { flip ^= u8(1) << (wire % 8) }
    bytes[2 * at + wire / 8] ^= flip
  }
}

test "a generated cable with a select wire gets the plain version's report" (seed: u32) {
  var rng = random.new(seed)
  var bytes = any_cable(edit rng, rng.below([20, 300, 1200][rng.below(3)]))
  var choices = any_choices(edit rng)
  if rng.below(3) == 0 { choices.longest_gap = rng.below(30) }
  add_any_select(edit rng, edit bytes, edit choices)
  expect_plain_report(bytes, choices, any_piece_size(edit rng))
}

test "more empty frames and cut words than are kept in lists get the plain version's report" {
  clock = "______________--____".repeat(300)
  select = "---___-----_______--".repeat(300)
  expect_plain_report(bytes_of([clock, select]), Choices { select: Select { wire: 1 } }, 2000)
}

fn clock_line(loaded: Recording, choices: Choices) -> Text {
  clock_setting(analysis.of(loaded, choices).clock_verdict)
}

// This compares runs with one another, and knows no rule for choosing a clock.
test "the Clock line backs only the wire that's chosen without --clock" (seed: u32) {
  var rng = random.new(seed), bytes = any_cable(edit rng, 400)

  // Wire 1 is a clock of another speed, and wire 2 is a copy of wire 0.
  half_cycle = 1 + rng.below(40)
  for at in 0..bytes.size / 2 {
    others = (u8(at / half_cycle % 2) << 1) | ((bytes[2 * at] & 1) << 2)
    bytes[2 * at] = (bytes[2 * at] & ~0b110) | others
  }

  loaded = recording.of(bytes)
  choices = Choices { ..any_choices(edit rng), clock: none, data: [] }
  chosen = analysis.of(loaded, choices).bus?.clock
  for named in 0..3 {
    line = clock_line(loaded, Choices { ..choices, clock: named })
    expect line.contains("(suggested)") == (chosen == named)
    for other in 0..16 {
      is_twin = named == 2 and other == 0
      if line.contains("wire {other} looks more") { expect chosen == other and not is_twin }
    }
  }

  // A wire that's given another role still looks like a clock.
  all_ignored = Choices { ..choices, ignored: List.filled_by(16, wire => Wire(wire)) }
  expect clock_line(loaded, all_ignored).contains("that's left") or chosen is none
}

fn is_time_and_value(line: Str) -> Bool {
  line.words().count() == 2 and line.words().all(cell => cell.parse_digits(16) is not none)
}

// What's expected comes from the sender, and not from the rule for marking a word.
test "a stall puts no word in the table that wasn't sent, unless it's marked" (seed: u32) {
  var rng = random.new(seed), clock = "", data = "", has_stalled = false
  var sent = List<Text>(), far_from_stalls = List<Text>()
  word_size = WordSize(2 + rng.below(3))
  for _ in 0..=rng.below(8) {
    // A message is some whole words, and may stall once.
    bits = word_size * (1 + rng.below([3, 40][rng.below(2)]))
    stall = rng.below(2 * bits)
    var start = 0, value = 0
    for index in 0..bits {
      if index == 0 or index == stall {
        clock.add("____")
        data.add("____")
      }

      if index % word_size == 0 { (start, value) = (clock.size + 1, 0) }
      bit = rng.below(2)
      clock.add("_-")
      data.add(["__", "--"][bit])
      value = 2 * value + bit
      if (index + 1) % word_size != 0 { continue }

      row = "{start}".pad_start(6) + value.hex(1).pad_start(9)
      sent.push(row)
      if stall >= bits and not has_stalled { far_from_stalls.push(row) }
    }

    has_stalled = stall < bits
  }

  loaded = recording.of(bytes_of([clock, data]), any_piece_size(edit rng))
  choices = Choices { clock: 0, data: [1], edge: :rising, longest_gap: 3, glitch_limit: 0 }
  write(loaded, analysis.of(loaded, Choices { ..choices, word_size }))
  report = Stdout.out.utf8_lossy()
  unmarked = report.lines().filter(line => is_time_and_value(line))
  for row in unmarked { expect sent.has(row) }
  for row in far_from_stalls { expect unmarked.has(row) }
}

// What's expected comes from the senders, and not from the rules for frames.
test "a select wire gives the words that were sent, despite stalls and other messages" (seed: u32) {
  var rng = random.new(seed), clock = "", data = "", select = "", sent = List<Text>()
  word_size = WordSize(2 + rng.below(3))
  for _ in 0..=rng.below(8) {
    // A message may be another instrument's, or have lost some bits, and the next is close behind.
    is_ours = rng.below(3) > 0
    lost = if rng.below(3) == 0 { rng.below(word_size) } else { 0 }
    clock.add("_")
    data.add("_")
    select.add("-")
    var start = 0, value = 0
    for index in lost..word_size * (1 + rng.below([3, 40][rng.below(2)])) {
      (bit, wait) = (rng.below(2), if rng.below(10) == 0 { 20 } else { 1 })
      if index % word_size == 0 { (start, value) = (clock.size + wait, 0) }
      clock.add("_".repeat(wait) + "-")
      data.add(["_", "-"][bit].repeat(wait + 1))
      select.add(["-", "_"][Int(is_ours)].repeat(wait + 1))
      value = 2 * value + bit
      if is_ours and lost == 0 and (index + 1) % word_size == 0 {
        sent.push("{start}".pad_start(6) + value.hex(1).pad_start(9))
      }
    }
  }

  loaded = recording.of(bytes_of([clock + "_", data + "_", select + "-"]), any_piece_size(edit rng))
  choices = Choices {
    clock: 0,
    data: [1],
    select: Select { wire: 2 },
    edge: :rising,
    glitch_limit: 0,
  }

  write(loaded, analysis.of(loaded, Choices { ..choices, word_size }))
  report = Stdout.out.utf8_lossy()
  expect report.lines().filter(line => is_time_and_value(line)).map(row => copy row) == sent
}

// Short words often repeat by chance, and the shortest have a page for each batch.
fn any_folded_cable(edit rng: Rng) -> (List<u8>, Choices) {
  var bytes = any_cable(edit rng, rng.below([300, 1200][rng.below(2)]))
  var choices = Choices { ..any_choices(edit rng), folds: true }
  if rng.below(4) > 0 { choices.word_size = 1 + rng.below(3) }
  if rng.below(3) == 0 { add_any_select(edit rng, edit bytes, edit choices) }
  (bytes, choices)
}

test "a generated cable gets the plain version's report with --fold" (seed: u32) {
  var rng = random.new(seed)
  (bytes, choices) = any_folded_cable(edit rng)
  expect_plain_report(bytes, choices, any_piece_size(edit rng))
}

fn whole_words_in(row: Str) -> Int {
  if row.starts_with("(") or row.contains("frame") or row.contains("incomplete") { return 0 }
  (before, some(_)) = row.cut_text(" times") else return 1
  before.cut('(').1?.to_int() else panic("a folded row has a count")
}

// This reads only the report, and knows no rule for folding.
test "folded rows account for just the words in the totals" (seed: u32) {
  var rng = random.new(seed)
  (bytes, choices) = any_folded_cable(edit rng)
  loaded = recording.of(bytes, any_piece_size(edit rng))
  write(loaded, analysis.of(loaded, choices))
  report = Stdout.out.utf8_lossy()
  (_, some(table)) = report.cut_text("\nWORDS\n") else return
  lines = table.lines()
  totals = lines.find_where(line => line.contains(" whole, ")) else panic("a table has totals")
  rows = lines[1..totals]
  incomplete = rows.count(row => row.contains("incomplete"))
  expect lines[totals] == "{rows.sum(row => whole_words_in(row))} whole, {incomplete} incomplete"
}
