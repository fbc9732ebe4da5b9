import random { Rng }
import ./analysis
import ./bus { Bus }
import ./choices { Choices }
import ./frames { Select }
import ./helpers { drawing_of, drawn, recording_of, stream_of, whole_words }

const rests_low = "________---___---___---___---___________"
const rests_high = "--------___---___---___---___-----------"

// The first drawing is the clock's.
fn suggested(drawings: [Str]) -> Edge {
  data_edges = drawings[1..].map(drawing => drawn(drawing).changes().list())
  suggest(recording_of(drawings, each(2, 5, 100)), 0, data_edges, cycle: 6)
}

test "data is read at the edge that it doesn't change after, in each of SPI's four modes" {
  delay = each(0, 1)
  after_first_edges = "_".repeat(8 + delay) + "------______------" + "_".repeat(14 - delay)
  after_second_edges = "_".repeat(5 + delay) + "------______------" + "_".repeat(17 - delay)
  expect suggested([rests_low, after_second_edges]) == :rising
  expect suggested([rests_low, after_first_edges]) == :falling
  expect suggested([rests_high, after_second_edges]) == :falling
  expect suggested([rests_high, after_first_edges]) == :rising
}

test "a select wire has no say, and nor has a wire that doesn't follow the clock" {
  data = "______________--------------------------"
  select = "-----___________________________--------"
  unrelated = "________---______------_______----------"
  expect suggested([rests_low, data, select]) == :falling
  expect suggested([rests_low, data, unrelated]) == :falling
}

test "with nothing to go by, it's the rising edge" { expect suggested([rests_high]) == :rising }

test "data that changes as a narrow clock pulse ends isn't taken to change as it begins" {
  clock = "______________--".repeat(3) + "___"
  data = "_".repeat(each(16, 17)) + "-".repeat(16)
  edges = drawn(data.pad_end(clock.size, '_')).changes().list()
  expect suggest(recording_of([clock]), 0, [edges], cycle: 16) == :rising
}

test "a tie gives the rising edge, within a wire or between two" {
  at_rises = "___________------_______________________"
  at_falls = "______________------____________________"
  at_both = "_____------___--------------------------"
  select = "_____---------------------------________"
  expect suggested([rests_high, at_rises]) == :falling
  expect suggested([rests_high, at_rises, at_falls, select]) == :rising
  expect suggested([rests_high, at_both]) == :rising
  expect suggested([rests_high, at_both, select]) == :rising
}

test "a stray change doesn't outvote a stuck instrument that lets go at each burst's last edge" {
  stuck = "_____------------------------___________"
  stray = "_".repeat(14) + "-".repeat(66)
  expect suggested([rests_high.repeat(2), stuck.repeat(2), stray]) == :falling
}

test "data that's let go just after a burst's last bit is read has no say in that" {
  expect suggested([rests_low, "_________---------------------__________"]) == :falling
}

// The tests from here on know what an instrument sent, and no rule for choosing an edge.

// Each change of its data comes from `earliest` to `latest` samples after it's due.
type Sender { rests_high: Bool, reads_at: Edge, cycle: Size, earliest: Int, latest: Int }

// Its data is up to a sixth of a cycle early, or a quarter late.
fn any_sender(edit rng: Rng) -> Sender {
  cycle = 4 + rng.below([6, 30][rng.below(2)])
  earliest = rng.below(cycle / 6 + cycle / 4 + 1) - cycle / 6
  latest = earliest + rng.below(cycle / 4 - earliest + 1)
  Sender {
    rests_high: rng.below(2) == 0,
    reads_at: Edge.all[rng.below(2)],
    cycle,
    earliest,
    latest,
  }
}

type Cable {
  data_rests_high: Bool,
  clock: List<Bool> = [],
  data: List<Bool> = [],
  words: List<(Size, u64)> = [],  // each one's first edge, and its value
}

fn Cable.stuck_value(self) -> u64 {
  if @data_rests_high { 0 } else { 0xff }
}

fn Cable.send(edit self, sender: Sender, values: [u64], edit rng: Rng) {
  @clock.grow_by(sender.cycle + rng.below(sender.cycle), sender.rests_high)
  var level = @data_rests_high
  for value in values {
    @words.push((@clock.size + sender.cycle / 2, value))
    for bit in reverse 0..8 {
      @hold_data(level, sender, edit rng)
      level = (value >> bit) & 1 == 1
      @clock.grow_by(sender.cycle / 2, sender.reads_at == :falling)
      @clock.grow_by(sender.cycle.ceil_div(2), sender.reads_at == :rising)
    }
  }

  @hold_data(level, sender, edit rng)
  @clock.grow_by(sender.cycle, sender.rests_high)
  @data.grow_to(@clock.size, @data_rests_high)
}

// Keeps the data at a level until about where the clock has got to.
fn Cable.hold_data(edit self, level: Bool, sender: Sender, edit rng: Rng) {
  skew = sender.earliest + rng.below(sender.latest - sender.earliest + 1)
  @data.grow_to(@clock.size + skew, level)
}

fn bus_of(wires: [List<Bool>], choices: Choices, edit rng: Rng) -> Bus {
  drawings = wires.map(levels => drawing_of(levels))
  recorded = recording_of(drawings.map(drawing => drawing[..]), 2 + rng.below(300))
  analysis.of(recorded, choices).bus else panic("the clock is named")
}

fn Cable.words_read(self, edit rng: Rng) -> List<(Size, u64)> {
  whole_words(bus_of([@clock, @data], Choices { clock: 0, data: [1] }, edit rng))
}

test "words are read as they were sent, in any mode, though the data is early or late" (seed: u32) {
  var rng = random.new(seed), cable = Cable { data_rests_high: rng.below(2) == 0 }
  sender = any_sender(edit rng)
  for _ in 0..=rng.below(3) {
    values = List.filled_by(1 + rng.below(2), _ => u64(1 + rng.below(254)))
    cable.send(sender, values, edit rng)
  }

  expect cable.words_read(edit rng) == cable.words
}

test "words are read as sent, though stuck data changes only at a burst's ends" (seed: u32) {
  var rng = random.new(seed), cable = Cable { data_rests_high: rng.below(2) == 0 }
  sender = any_sender(edit rng)
  for _ in 0..=rng.below(3) {
    cable.send(sender, List.filled(1 + rng.below(2), cable.stuck_value()), edit rng)
  }

  expect cable.words_read(edit rng) == cable.words
}

const by_select = Choices { clock: 0, data: [1], select: Select { wire: 2 }, glitch_limit: 1 }

// Two instruments take turns, and ours is the one that's selected.
type SharedCable { cable: Cable, select: List<Bool>, ours: Sender, sent: List<(Size, u64)> }

fn any_shared_cable(edit rng: Rng) -> SharedCable {
  var cable = Cable { data_rests_high: rng.below(2) == 0 }
  var select = List<Bool>(), sent = List<(Size, u64)>()
  ours = any_sender(edit rng)
  other = Sender { ..any_sender(edit rng), rests_high: ours.rests_high }
  is_stuck = rng.below(3) == 0
  for _ in 0..=rng.below(2) {
    cable.send(other, List.filled(1 + rng.below(4), u64(0x55)), edit rng)
    select.grow_to(cable.clock.size, true)
    value = if is_stuck { cable.stuck_value() } else { u64(1 + rng.below(254)) }
    cable.send(ours, [value], edit rng)
    select.grow_to(cable.clock.size, false)
    sent.extend(cable.words.last_items(1))
  }

  SharedCable { cable, select, ours, sent }
}

fn SharedCable.words_read(self, edge: Edge?, edit rng: Rng) -> List<(Size, u64)> {
  whole_words(bus_of([@cable.clock, @cable.data, @select], Choices { ..by_select, edge }, edit rng))
}

// Whether our data lets go up to a cycle before the other's first clock edge, and that's of the
// kind that ours isn't read at. README.md says that the guess can then go wrong.
fn SharedCable.lets_go_too_late(self) -> Bool {
  if @ours.rests_high == (@ours.reads_at == :falling) { return false }
  clock = stream_of(@cable.clock)
  stream_of(@cable.data).changes().any(at => {
    next = clock.changes(from: at).first() else return false
    not @select[at] and @select[next] and next - at <= @ours.cycle
  })
}

test "a frame's words are read as sent, whatever another instrument sends outside" (seed: u32) {
  var rng = random.new(seed)
  both = any_shared_cable(edit rng)
  named: Edge? = if both.lets_go_too_late() { both.ours.reads_at } else { none }
  expect both.words_read(named, edit rng) == both.sent
}

// This is the open question in NOTES.md. A cycle is 29 samples, and the data lets go at sample 363,
// 27 before the other instrument's clock starts.
test "stuck data that lets go just before another instrument starts needs --edge" {
  var rng = random.new(1442576056)
  both = any_shared_cable(edit rng)
  expect both.lets_go_too_late() and both.sent == [(139, 0), (570, 0)]
  expect both.words_read(none, edit rng) == [(125, 0x80), (556, 0x80)]
  expect both.words_read(:falling, edit rng) == both.sent
}

test "with a select wire, no data change outside the frames alters the edge" (seed: u32) {
  var rng = random.new(seed), select = List<Bool>(), is_framed = List<Bool>()
  for turn in rng.below(2)..2 + rng.below(4) {
    // The select wire may have a spike in the middle of each turn, and bounce at its end.
    (is_active, size) = (turn % 2 == 1, 12 + rng.below(30))
    select.grow_by(size, not is_active)
    is_framed.grow_by(size, is_active)
    for back in [2, size / 2] {
      if rng.below(2) == 0 { select[select.size - back] = is_active }
    }
  }

  var quiet: List<Bool> = [false], busy: List<Bool> = [false]
  rarity = 2 + rng.below(6)
  for at in 1..select.size {
    changes = rng.below(if is_framed[at] { 12 } else { rarity }) == 0
    quiet.push(quiet[at - 1] != (changes and is_framed[at]))
    busy.push(busy[at - 1] != changes)
  }

  clock = List.filled_by(select.size, at => at % 6 < 3)
  expect bus_of([clock, busy, select], by_select, edit rng).words.framing.edge
    == bus_of([clock, quiet, select], by_select, edit rng).words.framing.edge
}
