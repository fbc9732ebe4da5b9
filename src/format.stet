// What a recording's bytes mean, one sample at a time. The claims are stated in these terms, and
// none of the program's code uses them.

// A sample is two bytes, low byte first. Wire 0 is its lowest bit.
pub spec fn is_high(bytes: [u8], wire: Int, at: Int) -> Bool {
  0 <= wire < 16 and 0 <= at < bytes.size / 2 and has_bit(bytes[2 * at + wire / 8], wire % 8)
}

// Whether a wire is at the same level in all the samples in from..to.
pub spec fn is_still(bytes: [u8], wire: Int, from: Int, to: Int) -> Bool {
  every at in from..to { is_high(bytes, wire, at) == is_high(bytes, wire, from) }
}

// Whether `part` has a recording's samples from `start` on.
pub spec fn are_from(part: [u8], bytes: [u8], start: Size) -> Bool {
  2 * start + part.size <= bytes.size
    and every at in 0..part.size { part[at] == bytes[2 * start + at] }
}

// A change belongs to the first sample that has the new level.
pub spec fn changes_at(bytes: [u8], wire: Int, at: Int) -> Bool {
  at > 0 and is_high(bytes, wire, at) != is_high(bytes, wire, at - 1)
}

// Counts one sample at a time, knowing nothing of blocks, pieces or sections.
pub spec fn changes_before(bytes: [u8], wire: Int, end: Int) -> Int {
  if end <= 0 {
    0
  } else {
    changes_before(bytes, wire, end - 1) + Int(changes_at(bytes, wire, end - 1))
  }
}

// Counts the changes at the samples in from..to.
pub spec fn changes_in(bytes: [u8], wire: Int, from: Int, to: Int) -> Int {
  changes_before(bytes, wire, to) - changes_before(bytes, wire, from)
}

pub proof fn still_has_no_changes(bytes: [u8], wire: Int, from: Int, to: Int) {
  require 0 <= from < to, is_still(bytes, wire, from, to)
  claim changes_in(bytes, wire, from + 1, to) == 0

  if to > from + 1 { still_has_no_changes(bytes, wire, from, to - 1) }
}

pub proof fn none_if_still(bytes: [u8], wire: Int, size: Size) {
  claim changes_before(bytes, wire, size) >= 0
  claim (changes_before(bytes, wire, size) == 0) == is_still(bytes, wire, 0, size)

  if size > 0 { none_if_still(bytes, wire, size - 1) }
}

pub proof fn count_grows(bytes: [u8], wire: Int, from: Int, to: Int) {
  require from <= to
  claim changes_in(bytes, wire, from, to) >= 0
  decreases to - from

  if to > from { count_grows(bytes, wire, from, to - 1) }
}

pub proof fn changes_turn_level(bytes: [u8], wire: Int, from: Int, to: Int) {
  require from <= to
  claim changes_in(bytes, wire, from, to) >= 0
  claim is_high(bytes, wire, max(to - 1, 0))
    == (is_high(bytes, wire, max(from - 1, 0)) != (changes_in(bytes, wire, from, to) % 2 == 1))
  decreases to - from

  if to > from { changes_turn_level(bytes, wire, from, to - 1) }
}
