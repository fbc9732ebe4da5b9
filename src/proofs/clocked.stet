// Lemmas for keeping edges and bits in batches.
part of clocked

proof fn one_more_wire(wires: Wires, wire: Wire) {
  claim wires_below(wires, wire + 1) == wires_below(wires, wire) + Int(has_bit(wires, wire))
}

spec fn has_levels(blocks: [u64], first: Int, samples: [u8], wire: Int, count: Int) -> Bool {
  0 <= first and 64 * first + count <= 64 * blocks.size and every at in 0..count {
    has_bit(blocks[first + at / 64], at % 64) == format.is_high(samples, wire, at)
  }
}

spec fn is_gathered(samples: [u8], source: [u8], edges: Positions, index: Int) -> Bool {
  0 <= index < edges.all().size
    and 2 * index + 1 < samples.size
    and 0 <= edges.all()[index] < source.size / 2
    and samples[2 * index] == source[2 * edges.all()[index]]
    and samples[2 * index + 1] == source[2 * edges.all()[index] + 1]
}

spec fn are_gathered(samples: [u8], source: [u8], edges: Positions, count: Int) -> Bool {
  every index in 0..count { is_gathered(samples, source, edges, index) }
}

pub proof fn split_batches(batches: [Frozen<Batch>], index: Size) {
  require index <= batches.size
  claim edges_of(batches) == edges_of(batches[..index]) + edges_of(batches[index..])
  claim if index < batches.size {
    edges_of(batches[..index + 1]) == edges_of(batches[..index]) + batches[index].times.all
      and edges_of(batches[index..]) == batches[index].times.all + edges_of(batches[index + 1..])
  }
}

spec fn has_batch_at(batches: [Frozen<Batch>], index: Size, wire: Wire) -> Bool {
  start = edges_of(batches[..min(index, batches.size)]).size
  levels = levels_of(batches, wire)
  index < batches.size
    and start + batches[index].times.size <= levels.size
    and every at in start..start + batches[index].times.size {
      levels[at] == batches[index].levels(wire)[at - start]
    }
}

pub proof fn split_levels(batches: [Frozen<Batch>], index: Size, wire: Wire) {
  require index <= batches.size
  claim levels_of(batches, wire)
    == levels_of(batches[..index], wire) + levels_of(batches[index..], wire)
  claim levels_of(batches[..index], wire).size == edges_of(batches[..index]).size

  as_many_levels(batches[..index], wire)
}

proof fn as_many_levels(batches: [Frozen<Batch>], wire: Wire) {
  claim levels_of(batches, wire).size == edges_of(batches).size
}

proof fn finds_batch(batches: [Frozen<Batch>], index: Size, wire: Wire) {
  require index < batches.size
  claim has_batch_at(batches, index, wire)

  split_levels(batches, index, wire)
}

// Whether a row's first `count` bits are right: `shift` of the first row's, and then the blocks'.
spec fn is_spliced(bits: u64, first: u64, blocks: [u64], row: Int, shift: Int, count: Int) -> Bool {
  every k in 0..count {
    has_bit(bits, 63 - k)
      == if k >= shift {
        0 <= row < blocks.size and has_bit(blocks[row], 63 - k + shift)
      } else if row == 0 {
        has_bit(first, 63 - k)
      } else {
        0 < row <= blocks.size and has_bit(blocks[row - 1], shift - 1 - k)
      }
  }
}

proof fn splices(spilled: u64, block: u64, shift: Size) {
  require shift < 64, spilled & (u64.max_value() >> shift) == 0
  claim every k in 0..64 {
    has_bit(spilled | (block >> shift), 63 - k)
      == if k < shift { has_bit(spilled, 63 - k) } else { has_bit(block, 63 - k + shift) }
  }

  claim every k in 0..64 {
    if k < shift {
      has_bit((block <<% 1) <<% (63 - shift), 63 - k) == has_bit(block, shift - 1 - k)
    }
  }

  claim ((block <<% 1) <<% (63 - shift)) & (u64.max_value() >> shift) == 0
}
