import random { Rng }
import ./analysis { Choices }
import ./helpers { drawing_of, drawn, recording_of, whole_words }

const rests_low = "________---___---___---___---___________"
const rests_high = "--------___---___---___---___-----------"

// The first drawing is the clock's.
fn suggested(drawings: [Str]) -> Edge {
  data_edges = drawings[1..].map(drawing => drawn(drawing).changes().list())
  suggest(recording_of(drawings, each(2, 5, 100)), 0, data_edges, cycle: 6)
}

test "data is read at the edge that it doesn't change after, in each of SPI's four modes" {
  delay = each(0, 1)
  after_first_edges = "_".repeat(8 + delay) + "------______------" + "_".repeat(14 - delay)
  after_second_edges = "_".repeat(5 + delay) + "------______------" + "_".repeat(17 - delay)
  expect suggested([rests_low, after_second_edges]) == :rising
  expect suggested([rests_low, after_first_edges]) == :falling
  expect suggested([rests_high, after_second_edges]) == :falling
  expect suggested([rests_high, after_first_edges]) == :rising
}

test "a select wire has no say, and nor has a wire that doesn't follow the clock" {
  data = "______________--------------------------"
  select = "-----___________________________--------"
  unrelated = "________---______------_______----------"
  expect suggested([rests_low, data, select]) == :falling
  expect suggested([rests_low, data, unrelated]) == :falling
}

test "with nothing to go by, it's the rising edge" { expect suggested([rests_high]) == :rising }

test "a tie gives the rising edge, within a wire or between two" {
  at_rises = "___________------_______________________"
  at_falls = "______________------____________________"
  at_both = "_____------___--------------------------"
  select = "_____---------------------------________"
  expect suggested([rests_high, at_rises]) == :falling
  expect suggested([rests_high, at_rises, at_falls, select]) == :rising
  expect suggested([rests_high, at_both]) == :rising
}

test "a stray change doesn't outvote a stuck instrument that lets go at each burst's last edge" {
  stuck = "_____------------------------___________"
  stray = "_".repeat(14) + "-".repeat(66)
  expect suggested([rests_high.repeat(2), stuck.repeat(2), stray]) == :falling
}

test "data that's let go just after a burst's last bit is read has no say in that" {
  expect suggested([rests_low, "_________---------------------__________"]) == :falling
}

// The tests from here on know what an instrument sent, and no rule for choosing an edge.

// Each change of its data comes from `earliest` to `latest` samples after it's due.
type Sender { rests_high: Bool, reads_at: Edge, cycle: Size, earliest: Int, latest: Int }

// Its data is up to a sixth of a cycle early, or a quarter late.
fn any_sender(edit rng: Rng) -> Sender {
  cycle = 4 + rng.below([6, 30][rng.below(2)])
  earliest = rng.below(cycle / 6 + cycle / 4 + 1) - cycle / 6
  latest = earliest + rng.below(cycle / 4 - earliest + 1)
  Sender {
    rests_high: rng.below(2) == 0,
    reads_at: Edge.all[rng.below(2)],
    cycle,
    earliest,
    latest,
  }
}

type Cable {
  data_rests_high: Bool,
  clock: List<Bool> = [],
  data: List<Bool> = [],
  words: List<(Size, u64)> = [],  // each one's first edge, and its value
}

fn Cable.stuck_value(self) -> u64 {
  if @data_rests_high { 0 } else { 0xff }
}

fn Cable.send(edit self, sender: Sender, values: [u64], edit rng: Rng) {
  @clock.grow_by(sender.cycle + rng.below(sender.cycle), sender.rests_high)
  var level = @data_rests_high
  for value in values {
    @words.push((@clock.size + sender.cycle / 2, value))
    for bit in reverse 0..8 {
      @hold_data(level, sender, edit rng)
      level = (value >> bit) & 1 == 1
      @clock.grow_by(sender.cycle / 2, sender.reads_at == :falling)
      @clock.grow_by(sender.cycle.ceil_div(2), sender.reads_at == :rising)
    }
  }

  @hold_data(level, sender, edit rng)
  @clock.grow_by(sender.cycle, sender.rests_high)
  @data.grow_to(@clock.size, @data_rests_high)
}

// Keeps the data at a level until about where the clock has got to.
fn Cable.hold_data(edit self, level: Bool, sender: Sender, edit rng: Rng) {
  skew = sender.earliest + rng.below(sender.latest - sender.earliest + 1)
  @data.grow_to(@clock.size + skew, level)
}

fn Cable.words_read(self, edit rng: Rng) -> List<(Size, u64)> {
  recorded = recording_of([drawing_of(@clock), drawing_of(@data)], 2 + rng.below(300))
  bus = analysis.of(recorded, Choices { clock: 0, data: [1] }).bus else panic("it has a clock")
  whole_words(bus)
}

test "words are read as they were sent, in any mode, though the data is early or late" (seed: u32) {
  var rng = random.new(seed), cable = Cable { data_rests_high: rng.below(2) == 0 }
  sender = any_sender(edit rng)
  for _ in 0..=rng.below(3) {
    values = List.filled_by(1 + rng.below(2), _ => u64(1 + rng.below(254)))
    cable.send(sender, values, edit rng)
  }

  expect cable.words_read(edit rng) == cable.words
}

test "so are a stuck instrument's, whose data changes only at the ends of a burst" (seed: u32) {
  var rng = random.new(seed), cable = Cable { data_rests_high: rng.below(2) == 0 }
  sender = any_sender(edit rng)
  for _ in 0..=rng.below(3) {
    cable.send(sender, List.filled(1 + rng.below(2), cable.stuck_value()), edit rng)
  }

  expect cable.words_read(edit rng) == cable.words
}
