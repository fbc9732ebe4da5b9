// Finds the median of millions of lengths of time, without keeping them all.

const first_long = 4096

// Short lengths are only counted. Long ones are kept, as a recording has room for few of them.
pub type Lengths { short_counts: List<Int>, long: List<Size> = [] }
  where short_counts.size == first_long

pub fn Lengths.new() -> Lengths { Lengths { short_counts: List.filled(first_long, 0) } }

pub inline fn Lengths.add(edit self, length: Size) {
  if length < first_long { @short_counts[length] += 1 } else { @long.push(length) }
}

// Of two middle lengths, this returns the shorter.
pub fn Lengths.median(self) -> Size? {
  total = @short_counts.sum() + @long.size
  if total == 0 { return none }

  var to_skip = (total - 1) / 2
  for length, count in @short_counts {
    if to_skip < count { return length }
    to_skip -= count
  }

  @long.sorted()[to_skip]
}

test "the median is the middle of the sorted lengths" (offsets: List<u8>) {
  all = offsets.map(offset => first_long - 4 + Int(offset % 8))
  var lengths = Lengths()
  for length in all { lengths.add(length) }
  expect lengths.median() == all.sorted().get((all.size - 1).floor_div(2))
}
