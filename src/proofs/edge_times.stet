// Lemmas for packing and unpacking times.
part of edge_times

// A long gap is the next one in the list of long ones.
proof fn next_long(gaps: [Size], limit: Int, index: Size) {
  require index < gaps.size
  claim over(gaps[..index + 1], limit).size
    == over(gaps[..index], limit).size + Int(gaps[index] > limit)
  claim if gaps[index] > limit {
    over(gaps, limit).get(over(gaps[..index], limit).size) == gaps[index]
  }
}

proof fn none_long(gaps: [Size], limit: Int, from: Size, to: Size) {
  require from <= to <= gaps.size, every index in from..to { gaps[index] <= limit }
  claim over(gaps[..to], limit).size == over(gaps[..from], limit).size

  if to > from { none_long(gaps, limit, from, to - 1) }
}

proof fn none_marked(marks: [u64], from: Size, to: Size) {
  require from <= to, every index in from..to { not is_marked(marks, index) }
  claim marked_before(marks, to) == marked_before(marks, from)

  if to > from { none_marked(marks, from, to - 1) }
}

// The last listed gap up to an edge is that edge's step.
proof fn EdgeTimes.step_is_listed(self, index: Size) {
  require index < @size
  claim marked_before(@is_listed, index + 1) <= @listed.size
  claim @steps[index]
    == if index == 0 {
      0
    } else {
      @listed.get(marked_before(@is_listed, index + 1) - 1) else -1
    }

  if index > 0 { @step_is_listed(index - 1) }
}

// A listed gap is the step of each edge up to the next listed one.
proof fn EdgeTimes.run_of_steps(self, from: Size, to: Size) {
  require from < to <= @size, is_marked(@is_listed, from)
  require every index in from + 1..to { not is_marked(@is_listed, index) }
  claim marked_before(@is_listed, to) == marked_before(@is_listed, from) + 1
  claim every index in from..to { @steps[index] == @listed[marked_before(@is_listed, from)] }

  if to > from + 1 { @run_of_steps(from, to - 1) }
}

// A limit on some listed gaps holds for all the steps that they stand for.
proof fn EdgeTimes.steps_within(self, limit: Size, from: Size, to: Size) {
  require from <= to <= @size, from == 0 or is_marked(@is_listed, from)
  require marked_before(@is_listed, to) <= @listed.size
  require every nth in marked_before(@is_listed, from)..marked_before(@is_listed, to) {
    @listed[nth] <= limit
  }

  claim every index in from..to { @steps[index] <= limit }
  claim marked_before(@is_listed, to) >= marked_before(@is_listed, from) + Int(0 < from < to)

  if to > from { @steps_within(limit, from, to - 1) }
}

proof fn counts_marks(marks: [u64], block: Size, end: Size) {
  require block < marks.size, end <= 64
  claim marked_before(marks, 64 * block + end)
    == marked_before(marks, 64 * block) + stream.ones_below(marks[block], end)

  if end > 0 {
    counts_marks(marks, block, end - 1)
    stream.one_more_bit(marks[block], end - 1)
  }
}

// Going back from `end` to a block's first mark passes that block's listed gaps.
proof fn EdgeTimes.block_before(self, block: Size, end: Size) {
  require block < @is_listed.size, @is_listed[block] != 0, min(64 * block + 64, @size) <= end
  require every index in 64 * block + 64..end { not is_marked(@is_listed, index) }

  spec first = 64 * block + masks.first_set_bit(@is_listed[block])
  claim is_marked(@is_listed, first) and 0 < first < end
  claim marked_before(@is_listed, end)
    == marked_before(@is_listed, first) + @is_listed[block].count_ones()

  counts_marks(@is_listed, block, 64)
  none_marked(@is_listed, 64 * block, first)
  none_marked(@is_listed, min(64 * block + 64, end), max(64 * block + 64, end))
}

// How far `find_gap` has got.
spec fn EdgeTimes.has_passed(self, index: Int, listed: Int, long_ones: Int, limit: Int) -> Bool {
  listed == marked_before(@is_listed, index)
    and listed <= @listed.size
    and long_ones == over(@listed[..listed], 0xff).size
    and every nth in 0..listed { @listed[nth] <= limit }
}

spec fn EdgeTimes.are_widened(self, gaps: [Size]) -> Bool {
  0 < gaps.size <= @listed.size + 1
    and gaps[0] == 0
    and every index in 1..gaps.size { gaps[index] == @listed[index - 1] }
}

// How far `unpack` has got. What it adds after the last edge is junk.
spec fn EdgeTimes.has_unpacked(self, times: [Size], before: [Size], at: Int, listed: Int) -> Bool {
  count = times.size - before.size
  count >= 0
    and listed == marked_before(@is_listed, count)
    and (count > @size or at == @all[max(count - 1, 0)])
    and (every index in 0..before.size { times[index] == before[index] })
    and every index in before.size..before.size + min(count, @size) {
      times[index] == @all[index - before.size]
    }
}

proof fn EdgeTimes.repeats_step(self, from: Size, count: Size, gaps: [Size], at: Int) {
  require @are_widened(gaps), marked_before(@is_listed, from) < gaps.size
  require from < @size, at == @all[max(from - 1, 0)], count == 8
  require every index in from..from + 8 { not is_marked(@is_listed, index) }
  claim every k in 0..8 {
    if from + k < @size {
      @all[from + k] == at + (k + 1) * gaps[marked_before(@is_listed, from)]
    }
  }

  prove every index in from..min(from + 8, @size) {
    @steps[index] == gaps[marked_before(@is_listed, from)]
  } by {
    @step_is_listed(index)
  }
}

proof fn byte_of_marks(marks: [u64], index: Size, k: Int) {
  require index / 8 < marks.size, 0 <= k < 8
  claim has_bit((marks[index / 8] >> (index % 8 * 8)) & 0xff, k) == is_marked(marks, 8 * index + k)
}

proof fn highest_bit(mask: u64) {
  require mask != 0
  claim has_bit(mask, mask.bit_width() - 1)
  claim every k in 0..64 {
    if has_bit(mask, k) { k < mask.bit_width() }
  }

  claim every k in 0..64 {
    has_bit(mask ^ (u64(1) << (mask.bit_width() - 1)), k)
      == (has_bit(mask, k) and k < mask.bit_width() - 1)
  }
}
