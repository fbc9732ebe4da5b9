test "the times come back as they were" (runs: List<(u8, u8)>, wanted: u16, limit: u8) {
  var packer = Packer(), times: List<Size> = [5]
  packer.add(1 << 30)
  packer.add(1 << 31)
  _ = packer.pack()

  packer.add(5)
  for (length, choice) in runs.first_items(12) {
    gap = [1, 2, 3, 255, 256, 65_535, 65_536, 1 << 40][choice % 8]
    (start, count) = (times[times.size - 1], Int(length % 80))
    for k in 1..=count { times.push(start + k * gap) }
    if gap <= 256 {
      var bytes = List<u8>()
      for k in 1..=count { bytes.put_le16(u16(k * gap)) }
      packer.add_all(start, Positions { bytes })
    } else {
      for at in times.last_items(count) { packer.add(at) }
    }
  }

  packed = packer.pack()
  count = times.size - Int(wanted) % times.size
  var unpacked = List<Size>()
  packed.unpack(count, edit unpacked)
  expect unpacked == times[..count] and packed.last == times.last()

  var after_pause: Size? = none
  for index in 1..times.size {
    if times[index] - times[index - 1] > limit { after_pause = times.size - index }
  }

  expect packed.count_after_gap(limit) == after_pause
}
