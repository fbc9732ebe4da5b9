// Notices if a part of a file isn't as it was when it was first read.
//
// A file's size and time can't show that: they change when a recorder adds to it, which does no
// harm, and a copy over it may put them back. So this keeps a checksum of each span of samples.
import random
import cpu/simd512
import ./piece { sample_bytes }

// A span, like a piece, ends with the first sample of the next. The pieces of a scan begin 65,535
// samples apart, and this divides that, so each of them is whole spans.
pub const span_stride = 1285
const span_bytes = (span_stride + 1) * sample_bytes

const unread: u64 = 0

const keys = random_keys()

fn random_keys() -> List<u64> {
  var rng = random.new(1)
  List.filled_by(span_bytes / 8 + 1, _ => (u64(rng.below(1 << 32)) << 32) | u64(rng.below(1 << 32)))
}

// Each span's fingerprint. A run reads just one file.
locked port FirstReads = Fingerprints { agree }

default FirstReads = Fingerprints {}

locked type Fingerprints { all: List<u64> = [] }

fn Fingerprints.agree(edit self, first_span: Size, found: [u64]) -> Bool {
  @all.grow_to(first_span + found.size, unread)
  for index, fingerprint in found {
    edit first = @all[first_span + index]
    if first == unread { first = fingerprint }
    if first != fingerprint { return false }
  }

  true
}

// Widens the samples in start..end to whole spans. The recording's last span may be short.
pub fn spans_around(start: Size, end: Size, recording_size: Size) -> (Size, Size) {
  require start < end <= recording_size, recording_size > 1

  claim result.0 <= start and end <= result.1 <= recording_size

  from = min(start, recording_size - 2).round_down(span_stride)
  to = max((end - 1).round_up(span_stride), from + span_stride) + 1
  (from, min(to, recording_size))
}

// `bytes` has whole spans, from the sample `start` on. Those that are new are remembered.
pub fn are_as_first_read(start: Size, bytes: [u8]) -> Bool {
  require start % span_stride == 0

  count = (bytes.size / sample_bytes - 1).ceil_div(span_stride)
  found = List.filled_by(count, index => {
    of_span(bytes[index * span_stride * sample_bytes..].first_items(span_bytes))
  })

  FirstReads.agree(start / span_stride, found)
}

// This is the NH hash, which misses a change about once in 2^32, unless it was made to suit the
// keys.
simd fn of_span(bytes: [u8]) -> u64 {
  require bytes.size <= span_bytes

  simd512.enable()
  var sum: u64 = 0, last = [u8(0); 8]
  whole = bytes.size / 8
  for index in 0..whole { sum = sum +% mix(bytes.load_le64(8 * index), index) }

  last[..bytes.size % 8].copy_from(bytes[8 * whole..])
  max(sum +% mix(last.load_le64(0), whole), unread + 1)
}

inline fn mix(word: u64, index: Size) -> u64 {
  keyed = word +% keys[index]
  (keyed & 0xffff_ffff) * (keyed >> 32)
}
