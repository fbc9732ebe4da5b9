fn expect_same_positions(edit lister: Lister, masks: [u64], blocks: [u64], flip: u64) {
  var expected = List<Int>()
  for i, mask in masks {
    if mask == 0 { continue }
    for k in 0..64 {
      if ((mask & (blocks[i] ^ flip)) >> k) & 1 == 1 { expected.push(64 * i + k) }
    }
  }

  padding = List.filled(masks.size.round_up(row_size) - masks.size, u64(0))
  lister.list(masks + padding, blocks + padding, flip)
  found = lister.positions()
  expect List.filled_by(found.size(), i => Int(found.at(i))) == expected
}

test "the set bits are listed in order, whatever was listed before" (
  earlier: List<u64>,
  pairs: List<(u64, u64)>,
  flip: u64,
) {
  var lister = Lister()
  expect_same_positions(edit lister, earlier.first_items(20), earlier.first_items(20), 0)
  few = pairs.first_items(20)
  expect_same_positions(edit lister, few.map(pair => pair.0), few.map(pair => pair.1), flip)
}

test "the last of 1,024 masks can have any number of bits" {
  var masks = List.filled(1024, u64(0)), lister = Lister()
  masks[1023] = u64.max_value() <<% each(0, 1, 55, 56, 59, 60, 61, 63)
  expect_same_positions(edit lister, masks, masks, 0)
}
