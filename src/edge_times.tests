test "the times come back as they were" (runs: List<(u8, u8)>, wanted: u16, limit: u8) {
  var packer = Packer(), times: List<Size> = [5]
  packer.add(1 << 30)
  packer.add(1 << 31)
  _ = packer.pack()

  packer.add(5)
  for (length, choice) in runs.first_items(12) {
    gap = [1, 2, 3, 255, 256, 65_535, 65_536, 1 << 40][choice % 8]
    (start, count) = (times[times.size - 1], Int(length % 80))
    for k in 1..=count { times.push(start + k * gap) }
    if gap <= 256 {
      var bytes = List<u8>()
      for k in 1..=count { bytes.put_le16(u16(k * gap)) }
      packer.add_all(start, Positions { bytes })
    } else {
      for at in times.last_items(count) { packer.add(at) }
    }
  }

  packed = packer.pack()
  count = times.size - Int(wanted) % times.size
  var unpacked = List<Size>()
  packed.unpack(count, edit unpacked)
  expect unpacked == times[..count] and packed.last == times.last()

  var after_gaps = List<Size>()
  for index in 1..times.size {
    if times[index] - times[index - 1] > limit { after_gaps.push(index) }
  }

  expect packed.find_gap(limit) == after_gaps.first()
  expect packed.find_last_gap(limit, times.size) == after_gaps.last()
  expect packed.find_last_gap(limit, count) == after_gaps.filter(index => index < count).last()
}

test "a long gap is found wherever it lies among wavering ones" {
  (place, (gap, limit)) = (each(1..200), each((4, 3), (300, 299)))
  var packer = Packer(), at = 0
  for index in 0..200 {
    at += if index == place { gap } else { 2 + index % 3 % 2 }
    packer.add(at)
  }

  packed = packer.pack()
  expect packed.find_gap(limit) == place and packed.find_last_gap(limit, 200) == place
  expect packed.find_last_gap(limit, place) == none and packed.find_gap(gap) == none
}
