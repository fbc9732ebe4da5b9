// Finds the median of millions of lengths of time, without keeping them all.
import masks
import cpu/simd512

const first_long = 4096

// Short lengths are only counted. Long ones are kept, as a recording has room for few of them.
pub type Lengths { short_counts: List<Int> = [], long: List<Size> = [] }

pub fn Lengths.new() -> Lengths { Lengths {} }

pub inline fn Lengths.add(edit self, length: Size, times: Size = 1) {
  if length < @short_counts.size { @short_counts[length] += times } else { @add_new(length, times) }
}

fn Lengths.add_new(edit self, length: Size, times: Size) {
  if length < first_long {
    @short_counts.grow_to(length + 1, 0)
    @short_counts[length] = times
  } else {
    @long.grow_by(times, length)
  }
}

// `is_regular` says that most are like their neighbors. It only affects the speed.
pub fn Lengths.add_all(edit self, lengths: [u16], is_regular: Bool) {
  var done = if is_regular { @add_by_value(lengths) } else { 0 }
  while done < lengths.size {
    done += count_fours(lengths[done..], edit @short_counts)
    for length in lengths[done..].first_items(4) { @add(length) }
    done += 4
  }
}

// Adding to one count again and again is slow, so this counts the equal lengths of 64 at once.
// Returns how many it added.
simd fn Lengths.add_by_value(edit self, lengths: [u16]) -> Size {
  simd512.enable()
  for index in 0..lengths.size / 64 {
    row = lengths.chunk(index, 64)
    var uncounted = u64.max_value()
    while uncounted != 0 {
      length = row[masks.first_set_bit(uncounted)]
      same = masks.bitmask_x64(k => row[k] == length)
      @add(length, same.count_ones())
      uncounted &= ~same
    }
  }

  lengths.size.round_down(64)
}

// Counts four lengths at a time, until it meets one that has no count. Returns how many it added.
fn count_fours(lengths: [u16], edit counts: [Int]) -> Size {
  for index in 0..lengths.size / 4 {
    at = 4 * index
    (a, b, c, d) = (lengths[at], lengths[at + 1], lengths[at + 2], lengths[at + 3])
    if a >= counts.size or b >= counts.size or c >= counts.size or d >= counts.size { return at }
    counts[a] += 1
    counts[b] += 1
    counts[c] += 1
    counts[d] += 1
  }

  lengths.size.round_down(4)
}

pub fn Lengths.append(edit self, other: Lengths) {
  @short_counts.grow_to(other.short_counts.size, 0)
  for length, count in other.short_counts { @short_counts[length] += count }
  @long.extend(other.long)
}

// Of two middle lengths, this returns the shorter.
pub fn Lengths.median(self) -> Size? {
  total = @short_counts.sum() + @long.size
  if total == 0 { return none }

  var to_skip = (total - 1) / 2
  for length, count in @short_counts {
    if to_skip < count { return length }
    to_skip -= count
  }

  @long.sorted()[to_skip]
}

test "the median is the middle of the sorted lengths" (
  offsets: List<u8>,
  cut: u8,
  is_regular: Bool,
) {
  all = offsets.map(offset => u16(first_long - 4 + Int(offset % 8))).repeat(1 + cut % 20)
  split = Int(cut) % (all.size + 1)
  var lengths = Lengths(), later = Lengths()
  for length in all[..split] { lengths.add(length) }
  later.add_all(all[split..], is_regular)
  lengths.append(later)
  expect lengths.median() == all.map(it => Size(it)).sorted().get((all.size - 1).floor_div(2))
}
