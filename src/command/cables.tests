// Builds the recordings for tests of the command. Each is made of drawings that are joined with
// `+`, and `sent` and `quiet` draw the usual ones. A wire that isn't drawn is low.
import /src/helpers { bytes_of }
import /src/piece { Wire }

pub const clock_wire: Wire = 0
pub const data_wire: Wire = 1
pub const select_wire: Wire = 2

// Each bit lasts a cycle, in which the clock is low and then high.
pub fn sent(bits: Str, half_cycle: Size = 2) -> List<u8> {
  cycle = "_".repeat(half_cycle) + "-".repeat(half_cycle)
  data = bits.replace("0", "_".repeat(cycle.size)).replace("1", "-".repeat(cycle.size))
  bytes_of([cycle.repeat(bits.size), data])
}

pub fn quiet(samples: Size = 12) -> List<u8> { bytes_of(["_".repeat(samples)]) }

// Each burst comes after a pause.
pub fn bursts(all: [Str]) -> List<u8> { all.flat_map(bits => quiet() + sent(bits)) }

// Two nibbles, b and 2, and between them one that stops after two bits.
pub fn three_nibbles() -> List<u8> {
  quiet(6) + sent("1011") + quiet(6) + sent("10") + quiet(6) + sent("0010") + quiet(8)
}

// This is the time between frames.
pub fn idle(samples: Size = 12) -> List<u8> { with_select_high(quiet(samples)) }

pub fn with_select_high(cable: [u8]) -> List<u8> { inverted(cable, select_wire) }

pub fn inverted(cable: [u8], wire: Wire) -> List<u8> { flipped_where(cable, wire, _ => true) }

// Turns a wire over at these samples, which makes a spike, or moves a change by a sample.
pub fn flipped(cable: [u8], wire: Wire, samples: [Size]) -> List<u8> {
  flipped_where(cable, wire, at => samples.has(at))
}

pub fn with_clock_copied(cable: [u8], to: Wire) -> List<u8> {
  flipped_where(cable, to, at => (cable.load_le16(2 * at) >> clock_wire) & 1 == 1)
}

// Sets wires 4, 5 and 13 high, which makes the bytes printable, as they are in the owner's cases.
pub fn as_text(cable: [u8]) -> List<u8> { inverted(inverted(inverted(cable, 4), 5), 13) }

fn flipped_where(cable: [u8], wire: Wire, is_flipped: fn(Size) -> Bool) -> List<u8> {
  var bytes = List<u8>()
  for at in 0..cable.size / 2 {
    bytes.put_le16(cable.load_le16(2 * at) ^ (u16(is_flipped(at)) << wire))
  }

  bytes
}
