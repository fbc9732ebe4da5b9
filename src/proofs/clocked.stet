// Lemmas for keeping edges and bits in batches.
part of clocked

proof fn one_more_wire(wires: Wires, wire: Wire) {
  claim wires_below(wires, wire + 1) == wires_below(wires, wire) + Int(has_bit(wires, wire))
}

spec fn has_levels(blocks: [u64], first: Int, samples: [u8], wire: Int, count: Int) -> Bool {
  0 <= first and 64 * first + count <= 64 * blocks.size and every at in 0..count {
    has_bit(blocks[first + at / 64], at % 64) == format.is_high(samples, wire, at)
  }
}

spec fn is_gathered(samples: [u8], source: [u8], edges: Positions, index: Int) -> Bool {
  0 <= index < edges.all().size
    and 2 * index + 1 < samples.size
    and 0 <= edges.all()[index] < source.size / 2
    and samples[2 * index] == source[2 * edges.all()[index]]
    and samples[2 * index + 1] == source[2 * edges.all()[index] + 1]
}

spec fn are_gathered(samples: [u8], source: [u8], edges: Positions, count: Int) -> Bool {
  every index in 0..count { is_gathered(samples, source, edges, index) }
}

proof fn adds_levels(
  before: [u8],
  after: [u8],
  count: Size,
  source: [u8],
  edges: Positions,
  wire: Wire,
) {
  require 2 * (count + edges.size()) <= before.size == after.size,
    before[..2 * count] == after[..2 * count]
  require are_gathered(after[2 * count..2 * (count + edges.size())], source, edges, edges.size())
  claim levels_in(after, wire, count + edges.size())
    == levels_in(before, wire, count) + levels_at(source, edges, wire)

  prove every at in 0..count {
    format.is_high(after, wire, at) == format.is_high(before, wire, at)
  } by {
    prove before[..2 * count][2 * at + wire / 8] == after[..2 * count][2 * at + wire / 8]
  }

  prove every at in count..count + edges.size() {
    format.is_high(after, wire, at) == format.is_high(source, wire, edges.all()[at - count])
  } by {
    prove edges.all()[at - count] == edges.at(at - count)
    prove is_gathered(after[2 * count..2 * (count + edges.size())], source, edges, at - count)
  }
}

pub proof fn split_batches(batches: [Frozen<Batch>], index: Size) {
  require index <= batches.size
  claim edges_of(batches) == edges_of(batches[..index]) + edges_of(batches[index..])
  claim if index < batches.size {
    edges_of(batches[..index + 1]) == edges_of(batches[..index]) + batches[index].times.all
      and edges_of(batches[index..]) == batches[index].times.all + edges_of(batches[index + 1..])
  }
}
