import cores
import file_details
import system { FakeDisk }
import ./fingerprints { span_stride }
import ./piece { all_wires }

with Fs, Disk, FileInfo, FileControl = FakeDisk.new()

test "half a sample is left out" {
  size = each(0, 1, 2, 3, 128, 129)
  recording = of(List.filled(size, 0))
  expect recording.size == size / 2 and recording.ends_in_half_sample == (size % 2 == 1)
}

test "each change is in one piece, wherever they're cut" (samples: List<u16>, cuts: (u8, u8, u8)) {
  if samples.is_empty() { return }
  var bytes = List<u8>(), piece = Piece(), pairs = List<(Int, u16, u16)>()
  for sample in samples { bytes.put_le16(sample) }

  from = Int(cuts.0) % samples.size
  to = samples.size - Int(cuts.1) % (samples.size - from)
  recording = of(bytes, 2 + cuts.2 % 9)
  var done: Size = from
  while done < to {
    recording.load_changes(done, to, all_wires, edit piece)
    for at in 1..piece.size {
      pairs.push((piece.start + at, piece.sample(at - 1), piece.sample(at)))
    }

    done = piece.end()
  }

  first = max(from, 1)
  expect pairs
    == List.filled_by(to - first, i => first + i).map(at => { (at, samples[at - 1], samples[at]) })
}

// Two spans and a few samples, or exactly two.
fn any_file_size() -> Size { 2 * span_stride + each(1, 2, 5) }

fn numbered_bytes(size: Size) -> List<u8> {
  List.filled_by(sample_bytes * size, at => u8.wrap(at * at / 5))
}

fn open_on_disk(bytes: [u8]) -> Recording {
  io.save("in", bytes)
  open("in", largest_kept: 0)
}

fn Recording.bytes_in(self, start: Size, end: Size) -> List<u8> {
  var bytes = List.filled(sample_bytes * (end - start), u8(0))
  @read(start, edit bytes)
  bytes
}

fn write_at(at: Size, bytes: [u8]) { io.open_to_write("in").write_at(at, bytes) }

test "any part of a file can be read again, though more has been added" {
  size = any_file_size()
  bytes = numbered_bytes(size)
  recording = open_on_disk(bytes)
  expect recording.bytes_in(0, size) == bytes

  write_at(bytes.size, "more")
  recording.fail_if_rewritten()
  places = [0, 1, span_stride, span_stride + 1, 2 * span_stride, size - 1, size]
  for start in places {
    for end in places.filter(it => it > start) {
      expect recording.bytes_in(start, end) == bytes[sample_bytes * start..sample_bytes * end]
    }
  }
}

test "a sample that has changed since it was read is never given" {
  size = any_file_size()
  at = each(0, 1, span_stride - 1, span_stride, span_stride + 1, size - 2, size - 1)
  bytes = numbered_bytes(size)
  recording = open_on_disk(bytes)
  _ = recording.bytes_in(0, size)

  write_at(bytes.size, "more")
  write_at(sample_bytes * at + 1, [bytes[sample_bytes * at + 1] ^ 0x80])
  expect recording.sample(at) fails Unreadable { error: io.Error { reason: :changed, .. } }
  expect recording.bytes_in(0, size) fails Unreadable { .. }
}

test "a scan that saw parts of two recordings is noticed" {
  recording = open_on_disk(numbered_bytes(3 * span_stride + 1))
  _ = recording.bytes_in(0, span_stride)
  write_at(0, List.filled(sample_bytes * recording.size + each(0, 2), u8(0)))
  _ = recording.bytes_in(span_stride, recording.size)
  expect recording.fail_if_rewritten() fails Unreadable { .. }
}

// As `cp -p` does, if the two recordings have the same time.
fn keeping_time<E>(change: fn() fails E) {
  before = file_details.metadata_of(io.open("in"))
  change()
  file_details.set_times("in", before.modified, before.accessed)
}

test "a rewrite during a scan is noticed even if the file's size and time are as they were" {
  recording = open_on_disk(numbered_bytes(3 * span_stride + 1))
  _ = recording.bytes_in(0, span_stride)
  keeping_time(() => write_at(0, List.filled(sample_bytes * recording.size, u8(0))))
  _ = recording.bytes_in(span_stride, recording.size)
  expect recording.fail_if_rewritten() fails Unreadable { .. }
}

test "a scan passes just if it saw what the file holds now, however that was written" (
  places: (u16, u16),
  flipped: u8,
  grows: Bool,
  is_emptied: Bool,
  keeps_time: Bool,
) {
  size = 2 * span_stride + 5
  var bytes = numbered_bytes(size)
  recording = open_on_disk(bytes)
  scanned = 1 + places.0 % (size - 1)
  var seen = recording.bytes_in(0, scanned)

  bytes[places.1 % bytes.size] ^= flipped
  saved = if grows { concat([bytes, "more"]) } else { bytes }
  if keeps_time {
    keeping_time(() => save_over(saved, is_emptied))
  } else {
    save_over(saved, is_emptied)
  }

  seen.extend(recording.bytes_in(scanned, size) catch _ {
    expect flipped != 0
    return
  })

  if seen == bytes {
    recording.fail_if_rewritten()
  } else {
    expect recording.fail_if_rewritten() fails Unreadable { .. }
  }
}

fn save_over(bytes: [u8], is_emptied: Bool) {
  if is_emptied { io.open_to_write("in").resize(0) }
  write_at(0, bytes)
}

test "a file that's cut short before it's read isn't padded" {
  recording = open_on_disk(numbered_bytes(10))
  io.open_to_write("in").resize(each(0, 19))
  expect recording.bytes_in(0, 10) fails Unreadable { .. }
}

test "cores that read a span while it changes never get different samples" {
  recording = open_on_disk([0, 0, 0, 0])
  simulate(only: [], () => {
    seen = cores.map([0, 1, 2, 3], job => {
      if job == 1 { write_at(0, [1]) }
      { recording.bytes_in(0, 1) } catch _ { List<u8>() }
    })

    given = seen.filter(bytes => not bytes.is_empty())
    expect not given.is_empty() and given.all(bytes => bytes == given[0])
  })
}

test "a small file that's written over as it's read isn't a mix of two recordings" {
  (before, after) = (List.filled(5000, u8(0)), List.filled(5002, u8(1)))
  io.save("in", before)
  simulate(only: [], () => {
    _ = cores.map([0, 1, 2], job => {
      if job == 1 { return write_at(0, after) }
      recording = open("in")
      expect recording.sample(0) == recording.sample(recording.size - 1)
    })
  })
}
