// Finds the median of millions of lengths of time, without keeping them all.

const first_long = 4096

// Short lengths are only counted. Long ones are kept, as a recording has room for few of them.
pub type Lengths { short_counts: List<Int> = [], long: List<Size> = [] }

pub fn Lengths.new() -> Lengths { Lengths {} }

pub fn Lengths.add(edit self, length: Size) {
  if length < first_long {
    @short_counts.grow_to(length + 1, 0)
    @short_counts[length] += 1
  } else {
    @long.push(length)
  }
}

pub fn Lengths.add_all(edit self, lengths: [u16]) {
  var rest = lengths
  loop {
    rest = rest[count_while_short(rest, edit @short_counts)..]
    @add(rest.first() else return)
    rest = rest[1..]
  }
}

// Stops at a length that there's no count for, and returns where that is.
fn count_while_short(lengths: [u16], edit counts: [Int]) -> Size {
  for at, length in lengths {
    if length >= counts.size { return at }
    counts[length] += 1
  }

  lengths.size
}

pub fn Lengths.append(edit self, other: Lengths) {
  @short_counts.grow_to(other.short_counts.size, 0)
  for length, count in other.short_counts { @short_counts[length] += count }
  @long.extend(other.long)
}

// Of two middle lengths, this returns the shorter.
pub fn Lengths.median(self) -> Size? {
  total = @short_counts.sum() + @long.size
  if total == 0 { return none }

  var to_skip = (total - 1) / 2
  for length, count in @short_counts {
    if to_skip < count { return length }
    to_skip -= count
  }

  @long.sorted()[to_skip]
}

test "the median is the middle of the sorted lengths" (offsets: List<u8>, cut: u8) {
  all = offsets.map(offset => u16(first_long - 4 + Int(offset % 8)))
  split = Int(cut) % (all.size + 1)
  var lengths = Lengths(), later = Lengths()
  for length in all[..split] { lengths.add(length) }
  later.add_all(all[split..])
  lengths.append(later)
  expect lengths.median() == all.map(it => Size(it)).sorted().get((all.size - 1).floor_div(2))
}
