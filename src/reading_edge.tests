import ./helpers { drawn, recording_of }

const rests_low = "________---___---___---___---___________"
const rests_high = "--------___---___---___---___-----------"

// The first drawing is the clock's.
fn suggested(drawings: [Str]) -> Edge {
  data_edges = drawings[1..].map(drawing => drawn(drawing).changes().list())
  suggest(recording_of(drawings, each(2, 5, 100)), 0, data_edges, cycle: 6)
}

test "data is read at the edge that it doesn't change after, in each of SPI's four modes" {
  delay = each(0, 1)
  after_first_edges = "_".repeat(8 + delay) + "------______------" + "_".repeat(14 - delay)
  after_second_edges = "_".repeat(5 + delay) + "------______------" + "_".repeat(17 - delay)
  expect suggested([rests_low, after_second_edges]) == :rising
  expect suggested([rests_low, after_first_edges]) == :falling
  expect suggested([rests_high, after_second_edges]) == :falling
  expect suggested([rests_high, after_first_edges]) == :rising
}

test "a select wire has no say, and nor has a wire that doesn't follow the clock" {
  data = "______________--------------------------"
  select = "-----___________________________--------"
  unrelated = "________---______------______-----------"
  expect suggested([rests_low, data, select]) == :falling
  expect suggested([rests_low, data, unrelated]) == :falling
}

test "with nothing to go by, it's the rising edge" { expect suggested([rests_high]) == :rising }
