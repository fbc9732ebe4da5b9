// Keeps the samples at which a run of a clock's edges came, in little more than a bit for each.
part proofs/edge_times

import masks
import cpu/simd512
import ./positions { Positions }
import ./stream

// A gap that's too long for its list is kept in another, and has this in its place.
const long_gap = 0

pub const run_size = 8  // the times that are unpacked at once

// Most gaps between edges are the same as the one before, so only the others are listed.
pub type EdgeTimes {
  pub readonly size: Size,
  pub readonly first: Size,
  pub readonly last: Size,
  pub readonly shortest_gap: Size?,
  longest_gap: Size = 0,
  is_listed: List<u64>,  // a bit for the gap before each edge
  gaps: List<u8> = [],
  long_gaps: List<Size> = [],
  pub readonly all: ProofOnly<List<Size>>,  // the times themselves
  steps: ProofOnly<List<Size>>,
  listed: ProofOnly<List<Size>>,  // the steps that have a bit
}
  claim @all.size == @size > 0 and @first == @all[0] and @last == @all[@size - 1]
  claim are_steps(@steps, @all)
  claim marks_new_steps(@is_listed, @steps)
  claim are_marked_steps(@listed, @is_listed, @steps, @size)
  claim every gap in @listed { 0 < gap <= @longest_gap }
  claim are_stored(@listed, @gaps, @long_gaps)

// Gathers times, which have to ascend.
pub type Packer {
  pub readonly size: Size = 0,
  first: Size = 0,
  last: Size = 0,
  gaps: List<u16> = [],  // the one before each edge, and then spare room
  long_gaps: List<Size> = [],
  pub readonly all: ProofOnly<List<Size>> = proof_only([]),  // the times themselves
  steps: ProofOnly<List<Size>> = proof_only([]),
}
  claim @all.size == @size <= @gaps.size and are_steps(@steps, @all)
  claim if @size > 0 { @first == @all[0] and @last == @all[@size - 1] }
  claim every index, step in @steps {
    @gaps[index] == if step > 0xffff { long_gap } else { step }
  }
  claim @long_gaps == over(@steps, 0xffff)

// A time's step is the gap before it. The first one's is 0.
spec fn are_steps(steps: [Size], times: [Size]) -> Bool {
  steps.size == times.size and (steps.size == 0 or steps[0] == 0) and every index in 1..times.size {
    steps[index] > 0 and steps[index] == times[index] - times[index - 1]
  }
}

spec fn over(gaps: [Size], limit: Int) -> [Size] { gaps.filter(gap => gap > limit) }

spec fn is_marked(marks: [u64], index: Int) -> Bool {
  0 <= index < 64 * marks.size and has_bit(marks[index / 64], index % 64)
}

spec fn marked_before(marks: [u64], end: Int) -> Int {
  claim 0 <= result <= max(end, 0)

  if end <= 0 {
    0
  } else {
    marked_before(marks, end - 1) + Int(is_marked(marks, end - 1))
  }
}

spec fn marks_new_steps(marks: [u64], steps: [Size]) -> Bool {
  steps.size <= 64 * marks.size
    and not is_marked(marks, 0)
    and (every index in steps.size..64 * marks.size { not is_marked(marks, index) })
    and every index in 1..steps.size {
      is_marked(marks, index) or steps[index] == steps[index - 1] <= 0xffff
    }
}

spec fn are_marked_steps(listed: [Size], marks: [u64], steps: [Size], end: Int) -> Bool {
  end <= steps.size and listed.size == marked_before(marks, end) and every index in 0..end {
    if is_marked(marks, index) {
      marked_before(marks, index) < listed.size
        and listed[marked_before(marks, index)] == steps[index]
    }
  }
}

spec fn are_stored(listed: [Size], gaps: [u8], long_gaps: [Size]) -> Bool {
  gaps.size == listed.size and long_gaps == over(listed, 0xff) and every index, gap in listed {
    gaps[index] == if gap > 0xff { long_gap } else { gap }
  }
}

pub fn Packer.new() -> Packer { Packer {} }

pub fn Packer.add(edit self, at: Size) {
  require @size == 0 or at > @last

  claim @all == old @all + [at]

  step: Size = if @size == 0 { 0 } else { at - @last }
  @gaps.grow_to(@size + 1, 0)
  @gaps[@size] = u16.of(step) else long_gap
  if step > 0xffff { @long_gaps.push(step) }
  if @size == 0 { @first = at }
  (@size, @last) = (@size + 1, at)
  (@all, @steps) = (proof_only(@all + [at]), proof_only(@steps + [step]))
}

pub fn Packer.add_all(edit self, offset: Size, edges: Positions) {
  require edges.ascend()

  claim @all.size == (old @all).size + edges.size() and (old @all).is_prefix_of(@all)
  claim every index in 0..edges.size() { @all[(old @size) + index] == offset + edges.at(index) }

  if edges.size() == 0 { return }
  @add(offset + edges.at(0))
  end = @size + edges.size() - 1
  @gaps.grow_to(end, 0)
  edges.measure_gaps(edit @gaps[@size..end])
  last: Size = offset + edges.at(edges.size() - 1)
  spec added = edges.all()[1..].map(at => Size(min(offset + at, last)))
  spec steps = @gaps[@size..end].map(gap => Size(gap))
  prove over(steps, 0xffff) == []
  (@all, @steps) = (proof_only(@all + added), proof_only(@steps + steps))
  (@size, @last) = (end, last)
}

// Returns the times so far, and starts again.
pub fn Packer.pack(edit self) -> EdgeTimes {
  require @size > 0

  claim result.all == old @all and @size == 0

  is_listed = mark_new_gaps(@gaps[..@size])
  prove marks_new_steps(is_listed, @steps)
  var gaps = List<u8>(), long_gaps = List<Size>(), longest_gap: Size = 0, long_ones: Size = 0
  var shortest_gap: Size? = none
  gaps.reserve_exact(is_listed.sum(mask => mask.count_ones()))
  spec var listed = List<Size>()
  spec var done = 0
  for block, mask in is_listed {
    invariant 0 <= done <= 64 * block
      and every index in done..64 * block { not is_marked(is_listed, index) }
    invariant are_marked_steps(listed, is_listed, @steps, done)
      and are_stored(listed, gaps, long_gaps)
    invariant every gap in listed { 0 < gap <= longest_gap }

    var unvisited = mask
    while unvisited != 0 {
      invariant 0 <= done <= 64 * block + 64
        and every index in done..64 * block { not is_marked(is_listed, index) }
      invariant every k in 0..64 {
        has_bit(unvisited, k) == (64 * block + k >= done and has_bit(mask, k))
      }

      invariant are_marked_steps(listed, is_listed, @steps, done)
        and are_stored(listed, gaps, long_gaps)
      invariant long_ones == over(@steps[..done], 0xffff).size

      index = 64 * block + masks.first_set_bit(unvisited)
      unvisited = masks.clear_first_set_bit(unvisited)
      prove is_marked(is_listed, index) and done <= index
      proof none_marked(is_listed, done, index)
      proof none_long(@steps, 0xffff, done, index)
      proof next_long(@steps, 0xffff, index)
      var gap: Size = @gaps[index]
      if gap == long_gap {
        gap = @long_gaps[long_ones]
        long_ones += 1
      }

      shortest_gap = min(shortest_gap else gap, gap)
      longest_gap = max(longest_gap, gap)
      gaps.push(u8.of(gap) else long_gap)
      if gap > 0xff { long_gaps.push(gap) }
      spec listed += [gap]
      spec done += index + 1 - done
    }
  }

  proof none_marked(is_listed, done, @size)
  packed = EdgeTimes {
    size: @size,
    first: @first,
    last: @last,
    shortest_gap,
    longest_gap,
    is_listed,
    gaps,
    long_gaps,
    all: @all,
    steps: @steps,
    listed: proof_only(listed),
  }

  @long_gaps.clear()
  (@size, @all, @steps) = (0, proof_only([]), proof_only([]))
  packed
}

simd fn mark_new_gaps(gaps: [u16]) -> List<u64> {
  claim result.size == gaps.size.ceil_div(64)
  claim every index in 0..64 * result.size {
    is_marked(result, index) == (0 < index < gaps.size and is_new(gaps[index - 1], gaps[index]))
  }

  var marks = List.filled(gaps.size.ceil_div(64), u64(0))
  for block, edit mask in marks { mask = mark_block(gaps, 64 * block) }

  marks
}

inline fn mark_block(gaps: [u16], start: Size) -> u64 {
  claim every k in 0..64 {
    has_bit(result, k)
      == (0 < start + k < gaps.size and is_new(gaps[start + k - 1], gaps[start + k]))
  }

  if start > 0 and start + 64 <= gaps.size {
    near = gaps[start - 1..start + 64]
    return masks.bitmask_x64(k => is_new(near[k], near[k + 1]))
  }

  masks.bitmask_x64(k => 0 < start + k < gaps.size and is_new(gaps[start + k - 1], gaps[start + k]))
}

inline fn is_new(before: u16, gap: u16) -> Bool { (gap != before) | (gap == long_gap) }

// Adds the first `count` times to the list.
pub simd fn EdgeTimes.unpack(self, count: Size, edit times: List<Size>) {
  require count <= @size

  claim times == old times + @all[..count]

  gaps = @widened_gaps(min(count + run_size, @gaps.size))
  simd512.enable()
  start = times.size
  var at = @first, listed: Size = 0
  for index in 0..count.ceil_div(run_size) {
    invariant times.size == start + 8 * index and @has_unpacked(times, old times, at, listed)

    mask = (@is_listed[index / 8] >> (index % 8 * run_size)) & 0xff
    prove every k in 0..8 { has_bit(mask, k) == is_marked(@is_listed, 8 * index + k) } by {
      byte_of_marks(@is_listed, index, k)
    }

    if mask == 0 {
      gap = gaps[listed]
      var run: [Size; run_size] = [0; run_size]
      for k in 0..run_size { run[k] = at + (k + 1) * gap }
      proof @repeats_step(8 * index, 8, gaps, at)
      proof none_marked(@is_listed, 8 * index, 8 * index + 8)
      at += run_size * gap
      times.extend(run)
      continue
    }

    for k in 0..run_size {
      invariant times.size == start + 8 * index + k and @has_unpacked(times, old times, at, listed)

      listed += Int((mask >> k) & 1)
      prove listed == marked_before(@is_listed, 8 * index + k + 1)
      prove if 8 * index + k < @size {
        @steps[8 * index + k] == (gaps.get(listed) else @steps[8 * index + k])
      } by {
        @step_is_listed(8 * index + k)
      }

      at += gaps[listed]
      times.push(at)
    }
  }

  times.truncate(start + count)
}

// Returns the first `count` listed gaps, after a 0 for the first edge, which has no gap before it.
inline fn EdgeTimes.widened_gaps(self, count: Size) -> List<Size> {
  require count <= @gaps.size

  claim @are_widened(result)

  var gaps = List<Size>.filled(1 + count, 0), long_ones: Size = 0
  for index in 0..count {
    invariant long_ones == over(@listed[..index], 0xff).size
    invariant gaps.size == 1 + count
      and gaps[0] == 0
      and every done in 1..index + 1 { gaps[done] == @listed[done - 1] }

    proof next_long(@listed, 0xff, index)
    gap = @gaps[index]
    gaps[index + 1] = if gap == long_gap { @long_gaps[long_ones] } else { gap }
    long_ones += Int(gap == long_gap)
  }

  gaps
}

// Whether no gap among the edges `from..to` is longer than the limit.
pub spec fn EdgeTimes.has_no_gap_over(self, limit: Int, from: Int, to: Int) -> Bool {
  0 <= from
    and to <= @size
    and every index in from + 1..to { @all[index] - @all[index - 1] <= limit }
}

// Finds the first edge that follows a gap longer than the limit.
pub fn EdgeTimes.find_gap(self, limit: Size) -> Size? {
  claim if result is some(index) { 0 < index < @size and @all[index] - @all[index - 1] > limit }
  claim @has_no_gap_over(limit, 0, result else @size)

  var listed: Size = 0, long_ones: Size = 0
  for block, mask in @is_listed {
    invariant @has_passed(64 * block, listed, long_ones, limit)

    if are_64_short(@gaps[listed..].first_items(64), limit) {
      proof counts_marks(@is_listed, block, 64)
      proof none_long(@listed, 0xff, listed, listed + mask.count_ones())
      listed += mask.count_ones()
      continue
    }

    var unvisited = mask
    while unvisited != 0 {
      invariant every k in 0..64 {
        has_bit(unvisited, k) == (k >= masks.first_set_bit(unvisited) and has_bit(mask, k))
      }

      invariant @has_passed(64 * block + masks.first_set_bit(unvisited), listed, long_ones, limit)

      index = 64 * block + masks.first_set_bit(unvisited)
      prove is_marked(@is_listed, index)
      proof next_long(@listed, 0xff, listed)
      proof @steps_within(limit, 0, index)
      is_long = @gaps[listed] == long_gap
      gap: Size = if is_long { @long_gaps[long_ones] } else { @gaps[listed] }
      if gap > limit { return index }

      unvisited = masks.clear_first_set_bit(unvisited)
      listed += 1
      long_ones += Int(is_long)
      proof none_marked(@is_listed, index + 1, 64 * block + masks.first_set_bit(unvisited))
    }
  }

  proof @steps_within(limit, 0, @size)
  none
}

// Finds the last edge before `end` that follows a gap longer than the limit.
pub fn EdgeTimes.find_last_gap(self, limit: Size, end: Size) -> Size? {
  require end <= @size

  claim if result is some(index) { 0 < index < end and @all[index] - @all[index - 1] > limit }
  claim @has_no_gap_over(limit, result else 0, end)

  if @longest_gap <= limit {
    prove every index in 0..@size { @steps[index] <= limit }
    return none
  }

  var listed = @gaps.size, long_ones = @long_gaps.size, run_end = @size
  for block, mask in reverse @is_listed {
    invariant 0 < run_end <= @size
      and every index in 64 * block..run_end { not is_marked(@is_listed, index) }
    invariant listed == marked_before(@is_listed, run_end)
      and 0 <= listed <= @listed.size
      and long_ones == over(@listed[..listed], 0xff).size
    invariant every index in run_end..end { @steps[index] <= limit }

    if mask != 0 and are_64_short(@gaps[..listed].last_items(64), limit) {
      proof @block_before(block, run_end)
      proof none_long(@listed, 0xff, listed - mask.count_ones(), listed)
      proof @steps_within(limit, 64 * block + masks.first_set_bit(mask), run_end)
      listed -= mask.count_ones()
      run_end = 64 * block + masks.first_set_bit(mask)
      continue
    }

    var unvisited = mask
    while unvisited != 0 {
      invariant 0 < run_end <= @size
        and every index in 64 * block + 64..run_end { not is_marked(@is_listed, index) }
      invariant every k in 0..64 {
        has_bit(unvisited, k) == (64 * block + k < run_end and has_bit(mask, k))
      }

      invariant listed == marked_before(@is_listed, run_end)
        and 0 <= listed <= @listed.size
        and long_ones == over(@listed[..listed], 0xff).size

      bit = unvisited.bit_width() - 1
      proof highest_bit(unvisited)
      proof @run_of_steps(64 * block + bit, run_end)
      listed -= 1
      proof next_long(@listed, 0xff, listed)
      is_long = @gaps[listed] == long_gap
      long_ones -= Int(is_long)
      gap: Size = if is_long { @long_gaps[long_ones] } else { @gaps[listed] }
      prove gap == @listed[listed]
      if gap > limit and 64 * block + bit < end { return min(run_end, end) - 1 }

      unvisited ^= u64(1) << bit
      run_end = 64 * block + bit
    }
  }

  none
}

// A clock that wavers has many listed gaps. This lets a search pass over a block's all at once.
inline fn are_64_short(gaps: [u8], limit: Size) -> Bool {
  claim if result {
    gaps.size == 64 and every gap in gaps { gap != long_gap and gap <= limit }
  }

  longest = u8(min(limit, 0xff))
  gaps.size == 64 and masks.bitmask_x64(k => (gaps[k] == long_gap) | (gaps[k] > longest)) == 0
}
