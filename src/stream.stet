// One wire's levels over a run of samples.
import masks
import cpu/simd512

pub const block_size = 64

// Sample n is bit n % 64 of block n / 64. Any bits past the last sample mean nothing.
// The blocks come in whole rows of eight, for vector code.
pub data Stream { blocks: List<u64>, size: Size }
  where size <= 64 * blocks.size and blocks.size % 8 == 0

pub inline fn Stream.block_count(self) -> Size { (@size + block_size - 1) / block_size }

pub inline fn Stream.bit(self, at: Size) -> u64 {
  require at < @size

  (@blocks[at / block_size] >> (at % block_size)) & 1
}

pub fn Stream.is_high(self, at: Size) -> Bool { @bit(at) == 1 }

pub spec fn Stream.is_high_at(self, at: Int) -> Bool {
  0 <= at < @size and has_bit(@blocks[at / 64], at % 64)
}

// A change belongs to the first sample that has the new level.
pub spec fn Stream.changes_at(self, at: Int) -> Bool {
  0 < at < @size and @is_high_at(at) != @is_high_at(at - 1)
}

pub spec fn Stream.is_quiet(self, from: Int, to: Int) -> Bool {
  every at in from..to { not @changes_at(at) }
}

// Counts one sample at a time, knowing nothing of masks or carries.
pub spec fn Stream.changes_before(self, end: Int) -> Int {
  if end <= 0 { 0 } else { @changes_before(end - 1) + Int(@changes_at(end - 1)) }
}

pub spec fn Stream.change_count(self) -> Int { @changes_before(@size) }

// Returns a mask of a block's changes. The first is found against the end of the block before.
pub inline fn Stream.changes_in_block(self, index: Size) -> u64 {
  require index < @block_count()

  claim every k in 0..64 { has_bit(result, k) == @changes_at(64 * index + k) }

  block = @blocks[index]
  carry = if index == 0 { block & 1 } else { @blocks[index - 1] >> 63 }
  changes = block ^ ((block <<% 1) | carry)
  samples_left = @size - index * block_size
  if samples_left < block_size { changes & bits_below(samples_left) } else { changes }
}

inline fn bits_below(count: masks.Lane64) -> u64 { (u64(1) << count) - 1 }

// Writes the mask of each block's changes, and returns how many changes there are.
pub simd fn Stream.mark_changes(self, edit marks: [u64]) -> Int {
  require marks.size == @block_count()

  claim result == @change_count()

  simd512.enable()
  if marks.is_empty() { return 0 }

  // Only the first and last blocks are special, so the rest go through a vector loop.
  last = marks.size - 1
  blocks = @blocks[..marks.size]
  marks[0] = @changes_in_block(0)
  proof mask_counts_changes(self, 0, marks[0], 64)
  var count = marks[0].count_ones()
  for index in 1..last {
    invariant count == @changes_before(64 * index)

    changes = blocks[index] ^ ((blocks[index] <<% 1) | (blocks[index - 1] >> 63))
    proof mask_counts_changes(self, index, changes, 64)
    marks[index] = changes
    count += changes.count_ones()
  }

  proof none_after_end(self, 64 * marks.size)
  if last == 0 { return count }
  marks[last] = @changes_in_block(last)
  proof mask_counts_changes(self, last, marks[last], 64)
  count + marks[last].count_ones()
}

// Counts the changes at the samples in from..to.
pub simd fn Stream.count_changes(self, from: Size, to: Size) -> Int {
  require from <= to <= @size

  claim result == @changes_before(to) - @changes_before(from)

  var count = 0
  for index in from / block_size..to / block_size {
    invariant count == @changes_before(64 * index) - @changes_before(64 * (from / 64))

    changes = @changes_in_block(index)
    proof mask_counts_changes(self, index, changes, 64)
    count += changes.count_ones()
  }

  count + @changes_before_in_block(to) - @changes_before_in_block(from)
}

inline fn Stream.changes_before_in_block(self, at: Size) -> Int {
  require at <= @size

  claim result == @changes_before(at) - @changes_before(64 * (at / 64))

  if at % block_size == 0 { return 0 }
  changes = @changes_in_block(at / block_size)
  proof mask_counts_changes(self, at / 64, changes, at % 64)
  (changes & bits_below(at % block_size)).count_ones()
}

pub spec fn ones_below(mask: u64, end: Int) -> Int {
  if 0 <= end < 64 { (mask & ((u64(1) << end) - 1)).count_ones() } else { mask.count_ones() }
}

pub proof fn one_more_bit(mask: u64, k: Int) {
  require 0 <= k < 64
  claim ones_below(mask, k + 1) == ones_below(mask, k) + Int(has_bit(mask, k))
}

proof fn none_after_end(stream: Stream, end: Int) {
  require end >= stream.size
  claim stream.changes_before(end) == stream.change_count()

  if end > stream.size { none_after_end(stream, end - 1) }
}

// The ones at the start of a block's mask are the changes at the start of that block.
proof fn mask_counts_changes(stream: Stream, index: Size, mask: u64, end: Int) {
  require 0 <= end <= 64
  require every k in 0..64 { has_bit(mask, k) == stream.changes_at(64 * index + k) }
  claim ones_below(mask, end)
    == stream.changes_before(64 * index + end) - stream.changes_before(64 * index)

  if end > 0 {
    mask_counts_changes(stream, index, mask, end - 1)
    one_more_bit(mask, end - 1)
  }
}

// Goes through the samples at which a wire changes, in order.
pub type Changes {
  stream: read Stream,
  next_block: Size,
  unvisited: u64,  // the changes that are left in the block before next_block
}

// Whether the change at this sample is still to come.
spec fn Changes.has_left(self, at: Int) -> Bool {
  if at >= 64 * @next_block {
    @stream.changes_at(at)
  } else {
    has_bit(@unvisited, at - 64 * (@next_block - 1))
  }
}

// Whether what's still to come is just the stream's changes from this sample on.
pub spec fn Changes.is_at(self, stream: Stream, from: Int) -> Bool {
  identical(@stream, stream) and every at in -64..max(64 * @next_block, stream.size) {
    @has_left(at) == (at >= from and stream.changes_at(at))
  }
}

pub fn Stream.changes(self, from: Size = 0) -> Changes {
  claim result.is_at(self, from)

  if from >= @size {
    return Changes { stream: self, next_block: @block_count(), unvisited: 0 }
  }

  index = from / block_size
  unvisited = @changes_in_block(index) & ~bits_below(from % block_size)
  Changes { stream: self, next_block: index + 1, unvisited }
}

pub Changes is Iterator {
  inline fn next(edit self) -> Size? {
    claim every from in 0..(old self).stream.size + 1 {
      if (old self).is_at(@stream, from) {
        @stream.is_quiet(from, result else @stream.size)
          and if result is some(at) {
            from <= at and @stream.changes_at(at) and @is_at(@stream, at + 1)
          } else {
            true
          }
      }
    }

    while @unvisited == 0 {
      invariant @next_block >= old @next_block
        and every at in -64..max(64 * @next_block, @stream.size) {
          @has_left(at) == (old self).has_left(at)
        }

      if @next_block >= @stream.block_count() { return none }
      @unvisited = @stream.changes_in_block(@next_block)
      @next_block += 1
    }

    at = (@next_block - 1) * block_size + masks.first_set_bit(@unvisited)
    @unvisited = masks.clear_first_set_bit(@unvisited)
    at
  }
}
