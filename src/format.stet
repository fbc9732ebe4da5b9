// What a recording's bytes mean, one sample at a time. The claims are stated in these terms, and
// none of the program's code uses them.

// A sample is two bytes, low byte first. Wire 0 is its lowest bit.
pub spec fn is_high(bytes: [u8], wire: Int, at: Int) -> Bool {
  0 <= wire < 16 and 0 <= at < bytes.size / 2 and has_bit(bytes[2 * at + wire / 8], wire % 8)
}

// Whether a wire is at the same level in all the samples in from..to.
pub spec fn is_still(bytes: [u8], wire: Int, from: Int, to: Int) -> Bool {
  every at in from..to { is_high(bytes, wire, at) == is_high(bytes, wire, from) }
}

// Whether `part` has a recording's samples from `start` on.
pub spec fn are_from(part: [u8], bytes: [u8], start: Size) -> Bool {
  2 * start + part.size <= bytes.size
    and every at in 0..part.size { part[at] == bytes[2 * start + at] }
}
