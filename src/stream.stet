// One wire's levels over a whole recording.

pub const block_size = 64

// Sample n is bit n % 64 of block n / 64. Any bits past the last sample mean nothing.
pub data Stream { blocks: List<u64>, size: Size } where blocks.size == (size + 63) / 64

pub fn Stream.is_high(self, at: Size) -> Bool {
  require at < @size

  (@blocks[at / block_size] >> (at % block_size)) & 1 == 1
}
