// Keeps the samples at which a run of a clock's edges came, in little more than a bit for each.
import masks

// A gap that doesn't fit in a byte is in `long_gaps`, and has this in its place.
const long_gap: u8 = 0

// Most gaps between edges are the same as the one before, so only the others are listed.
pub type EdgeTimes {
  pub readonly size: Size,
  pub readonly first: Size,
  pub readonly last: Size,
  longest_gap: Size = 0,
  is_listed: List<u64>,  // a bit for the gap before each edge
  gaps: List<u8> = [],
  long_gaps: List<Size> = [],
}

// The times have to ascend.
pub fn of(times: [Size]) -> EdgeTimes {
  require times.size > 0

  is_listed = mark_new_gaps(times)
  var gaps = List.filled(is_listed.sum(mask => mask.count_ones()), long_gap)
  var long_gaps = List<Size>(), longest_gap: Size = 0, listed: Size = 0
  for block, mask in is_listed {
    var unvisited = mask
    while unvisited != 0 {
      index = 64 * block + masks.first_set_bit(unvisited)
      unvisited = masks.clear_first_set_bit(unvisited)
      gap: Size = times[index] - times[index - 1]
      longest_gap = max(longest_gap, gap)
      if u8.of(gap) is some(short) { gaps[listed] = short } else { long_gaps.push(gap) }
      listed += 1
    }
  }

  (first, last) = (times[0], times[times.size - 1])
  EdgeTimes { size: times.size, first, last, longest_gap, is_listed, gaps, long_gaps }
}

simd fn mark_new_gaps(times: [Size]) -> List<u64> {
  var marks = List.filled(times.size.ceil_div(64), u64(0))
  for block, edit mask in marks {
    start = 64 * block
    if start > 0 and start + 64 <= times.size {
      near = times[start - 2..start + 64]
      mask = masks.bitmask_x64(k => near[k + 2] - near[k + 1] != near[k + 1] - near[k])
      continue
    }

    for index in max(start, 1)..min(start + 64, times.size) {
      is_new = index == 1 or times[index] - times[index - 1] != times[index - 1] - times[index - 2]
      mask |= u64(is_new) << (index - start)
    }
  }

  marks
}

// Writes the first times, as many as there's room for.
pub fn EdgeTimes.unpack(self, edit times: [Size]) {
  require times.size <= @size

  // The first edge has no gap before it, and so takes the 0.
  var gaps: List<Size> = [0], long_ones: Size = 0
  for gap in @gaps.first_items(times.size) {
    gaps.push(if gap == long_gap { @long_gaps[long_ones] } else { gap })
    long_ones += Int(gap == long_gap)
  }

  var at = @first, listed: Size = 0
  for block in 0..times.size.ceil_div(64) {
    var mask = @is_listed[block]
    for edit time in times.chunk_up_to(block, 64) {
      listed += Int(mask & 1)
      mask >>= 1
      at += gaps[listed]
      time = at
    }
  }
}

// Counts the edges after the last gap that's longer than the limit, if there is one.
pub fn EdgeTimes.count_after_pause(self, limit: Size) -> Size? {
  if @longest_gap <= limit { return none }

  var listed = @gaps.size, long_ones = @long_gaps.size, run_end = @size
  for block, mask in reverse @is_listed {
    var unvisited = mask
    while unvisited != 0 {
      listed -= 1
      is_long = @gaps[listed] == long_gap
      long_ones -= Int(is_long)
      gap: Size = if is_long { @long_gaps[long_ones] } else { @gaps[listed] }
      if gap > limit { return @size - run_end + 1 }

      bit = unvisited.bit_width() - 1
      unvisited ^= u64(1) << bit
      run_end = 64 * block + bit
    }
  }

  panic("the longest gap is listed")
}

test "the times come back as they were" (runs: List<(u8, u8)>, wanted: u16, limit: u8) {
  var times: List<Size> = [5]
  for (length, choice) in runs.first_items(12) {
    gap = [1, 2, 3, 255, 256, 1 << 40][choice % 6]
    for _ in 0..length % 80 { times.push(times[times.size - 1] + gap) }
  }

  packed = of(times)
  var unpacked = List<Size>.filled(times.size - Int(wanted) % times.size, 0)
  packed.unpack(edit unpacked)
  expect unpacked == times[..unpacked.size] and packed.last == times.last()

  var after_pause: Size? = none
  for index in 1..times.size {
    if times[index] - times[index - 1] > limit { after_pause = times.size - index }
  }

  expect packed.count_after_pause(limit) == after_pause
}
