fn as_bytes(positions: [Size]) -> List<u8> {
  var bytes = List<u8>()
  for at in positions { bytes.put_le16(u16(at)) }
  bytes
}

fn Cycles.add_in_bulk(edit self, edges: [(Size, Bool)]) {
  rises = as_bytes(edges.filter(edge => edge.1).map(edge => edge.0))
  falls = as_bytes(edges.filter(edge => not edge.1).map(edge => edge.0))
  var scratch = List<u16>()
  @add_edges(0, Positions { bytes: rises }, Positions { bytes: falls }, edit scratch)
}

fn Cycles.results(self) -> (Size, Size, Size?, Size?) {
  (@compared, @steady, @lengths?.median(), @pulses?.median())
}

test "edges can be added singly, in bulk or as a later stretch" (
  starts_with_rise: Bool,
  gaps: List<u8>,
  cuts: (u8, u8, u8),
) {
  var edges = List<(Size, Bool)>(), at: Size = 0, singly = Cycles(true, true)
  for index, gap in gaps.first_items(200) {
    at += 1 + gap % 8
    is_rise = starts_with_rise == (index % 2 == 0)
    edges.push((at, is_rise))
    if is_rise { singly.add_rise(at) } else { singly.add_fall(at) }
  }

  ends = [cuts.0, cuts.1, cuts.2].map(cut => Int(cut) % (edges.size + 1)).sorted()
  var joined = Cycles(true, true), later = Cycles(true, true)
  joined.add_in_bulk(edges[..ends[0]])
  later.add_in_bulk(edges[ends[0]..ends[1]])
  later.add_in_bulk(edges[ends[1]..ends[2]])
  joined.append(later)
  joined.add_in_bulk(edges[ends[2]..])
  expect joined.results() == singly.results()
}
