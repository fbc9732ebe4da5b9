// Lemmas for packing and unpacking times.
part of edge_times

// A long gap is the next one in the list of long ones.
proof fn next_long(gaps: [Size], limit: Int, index: Size) {
  require index < gaps.size
  claim over(gaps[..index + 1], limit).size
    == over(gaps[..index], limit).size + Int(gaps[index] > limit)
  claim if gaps[index] > limit {
    over(gaps, limit).get(over(gaps[..index], limit).size) == gaps[index]
  }

  prove gaps[..index + 1] == gaps[..index] + [gaps[index]]
  prove gaps == gaps[..index + 1] + gaps[index + 1..]
  prove over(gaps, limit) == over(gaps[..index + 1], limit) + over(gaps[index + 1..], limit)
}

proof fn none_long(gaps: [Size], limit: Int, from: Size, to: Size) {
  require from <= to <= gaps.size, every index in from..to { gaps[index] <= limit }
  claim over(gaps[..to], limit).size == over(gaps[..from], limit).size

  if to > from {
    none_long(gaps, limit, from, to - 1)
    next_long(gaps, limit, to - 1)
  }
}

proof fn none_marked(marks: [u64], from: Size, to: Size) {
  require from <= to, every index in from..to { not is_marked(marks, index) }
  claim marked_before(marks, to) == marked_before(marks, from)

  if to > from { none_marked(marks, from, to - 1) }
}
