// Puts what was found in a recording into words.
import ./capture { Capture }

pub fn write<E>(capture: Capture, add: fn([u8]) fails E) {
  add("{capture.size.with_noun("sample", "samples")}\n")
}
