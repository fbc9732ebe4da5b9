// Builds the recordings for tests of the command, from parts that are joined with `+`. Wire 0 is
// the clock, wire 1 the data and wire 2 the select wire, and each is low unless a part says
// otherwise.
import ./helpers { bytes_of }

// Each bit lasts a cycle, in which the clock is low and then high.
pub fn sent(bits: Str, half_cycle: Size = 2) -> List<u8> {
  cycle = "_".repeat(half_cycle) + "-".repeat(half_cycle)
  data = bits.replace("0", "_".repeat(cycle.size)).replace("1", "-".repeat(cycle.size))
  bytes_of([cycle.repeat(bits.size), data])
}

pub fn quiet(samples: Size = 12) -> List<u8> { bytes_of(["_".repeat(samples)]) }

// Each burst comes after a pause.
pub fn bursts(all: [Str]) -> List<u8> { all.flat_map(bits => quiet() + sent(bits)) }

// This is the time between frames.
pub fn idle(samples: Size = 12) -> List<u8> { with_select_high(quiet(samples)) }

pub fn with_select_high(samples: [u8]) -> List<u8> {
  List.filled_by(samples.size, at => if at % 2 == 0 { samples[at] | 0b100 } else { samples[at] })
}
