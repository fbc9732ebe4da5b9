// Keeps the samples at which a run of a clock's edges came, in little more than a bit for each.
import masks
import cpu/simd512
import ./positions { Positions }

// A gap that's too long for its list is kept in another, and has this in its place.
const long_gap = 0

pub const run_size = 8  // the times that are unpacked at once

// Most gaps between edges are the same as the one before, so only the others are listed.
pub type EdgeTimes {
  pub readonly size: Size,
  pub readonly first: Size,
  pub readonly last: Size,
  longest_gap: Size = 0,
  is_listed: List<u64>,  // a bit for the gap before each edge
  gaps: List<u8> = [],
  long_gaps: List<Size> = [],
}

// Gathers times, which have to ascend.
pub type Packer {
  pub readonly size: Size = 0,
  first: Size = 0,
  last: Size = 0,
  gaps: List<u16> = [],  // the one before each edge, and then spare room
  long_gaps: List<Size> = [],
}

pub fn Packer.new() -> Packer { Packer {} }

pub fn Packer.add(edit self, at: Size) {
  @gaps.grow_to(@size + 1, 0)
  @gaps[@size] = u16.of(at - @last) else long_gap
  if @size == 0 {
    @first = at
    @gaps[0] = long_gap
  } else if @gaps[@size] == long_gap {
    @long_gaps.push(at - @last)
  }

  @last = at
  @size += 1
}

pub fn Packer.add_all(edit self, offset: Size, edges: Positions) {
  if edges.size() == 0 { return }
  @add(offset + edges.at(0))
  end = @size + edges.size() - 1
  @gaps.grow_to(end, 0)
  edges.measure_gaps(edit @gaps[@size..end])
  (@size, @last) = (end, offset + edges.at(edges.size() - 1))
}

// Returns the times so far, and starts again.
pub fn Packer.pack(edit self) -> EdgeTimes {
  is_listed = mark_new_gaps(@gaps[..@size])
  var gaps = List<u8>.filled(is_listed.sum(mask => mask.count_ones()), long_gap)
  var long_gaps = List<Size>(), longest_gap: Size = 0, listed: Size = 0, long_ones: Size = 0
  for block, mask in is_listed {
    var unvisited = mask
    while unvisited != 0 {
      var gap: Size = @gaps[64 * block + masks.first_set_bit(unvisited)]
      unvisited = masks.clear_first_set_bit(unvisited)
      if gap == long_gap {
        gap = @long_gaps[long_ones]
        long_ones += 1
      }

      longest_gap = max(longest_gap, gap)
      if u8.of(gap) is some(short) { gaps[listed] = short } else { long_gaps.push(gap) }
      listed += 1
    }
  }

  @long_gaps.clear()
  size = replace(edit @size, 0)
  EdgeTimes { size, first: @first, last: @last, longest_gap, is_listed, gaps, long_gaps }
}

simd fn mark_new_gaps(gaps: [u16]) -> List<u64> {
  var marks = List.filled(gaps.size.ceil_div(64), u64(0))
  for block, edit mask in marks {
    start = 64 * block
    if start > 0 and start + 64 <= gaps.size {
      near = gaps[start - 1..start + 64]
      mask = masks.bitmask_x64(k => is_new(near[k], near[k + 1]))
      continue
    }

    for index in max(start, 1)..min(start + 64, gaps.size) {
      mask |= u64(is_new(gaps[index - 1], gaps[index])) << (index - start)
    }
  }

  marks
}

inline fn is_new(before: u16, gap: u16) -> Bool { (gap != before) | (gap == long_gap) }

// Adds the first `count` times to the list.
pub simd fn EdgeTimes.unpack(self, count: Size, edit times: List<Size>) {
  require count <= @size

  // The first edge has no gap before it, and so takes the 0.
  var gaps = List<Size>.filled(1 + min(count + run_size, @gaps.size), 0), long_ones: Size = 0
  for index in 1..gaps.size {
    gap = @gaps[index - 1]
    gaps[index] = if gap == long_gap { @long_gaps[long_ones] } else { gap }
    long_ones += Int(gap == long_gap)
  }

  simd512.enable()
  end = times.size + count
  var at = @first, listed: Size = 0
  for index in 0..count.ceil_div(run_size) {
    mask = (@is_listed[index / 8] >> (index % 8 * run_size)) & 0xff
    if mask == 0 {
      gap = gaps[listed]
      var run: [Size; run_size] = [0; run_size]
      for k in 0..run_size { run[k] = at + (k + 1) * gap }
      at += run_size * gap
      times.extend(run)
      continue
    }

    for k in 0..run_size {
      listed += Int((mask >> k) & 1)
      at += gaps[listed]
      times.push(at)
    }
  }

  times.truncate(end)
}

// Counts the edges after the last gap that's longer than the limit, if there is one.
pub fn EdgeTimes.count_after_pause(self, limit: Size) -> Size? {
  if @longest_gap <= limit { return none }

  var listed = @gaps.size, long_ones = @long_gaps.size, run_end = @size
  for block, mask in reverse @is_listed {
    var unvisited = mask
    while unvisited != 0 {
      listed -= 1
      is_long = @gaps[listed] == long_gap
      long_ones -= Int(is_long)
      gap: Size = if is_long { @long_gaps[long_ones] } else { @gaps[listed] }
      if gap > limit { return @size - run_end + 1 }

      bit = unvisited.bit_width() - 1
      unvisited ^= u64(1) << bit
      run_end = 64 * block + bit
    }
  }

  panic("the longest gap is listed")
}
