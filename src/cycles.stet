// Measures a wire's cycles. A cycle runs from one rising edge to the next, whatever glitches come
// between them.
import cpu/simd512
import ./lengths { Lengths }
import ./positions { Positions, distance }

// The cycles in a stretch of a recording, and what it takes to join it to the stretches beside it.
pub type Cycles {
  pub readonly compared: Size = 0,  // all but the first
  pub readonly steady: Size = 0,    // those about as long as the one before
  pub readonly lengths: Lengths?,
  pub readonly pulses: Lengths?,  // the shorter part of each cycle, high or low
  leading_fall: Size? = none,     // one that comes before the first rise
  first_rise: Size? = none,
  first_cycle: Size? = none,
  last_rise: Size? = none,
  last_fall: Size = 0,  // only right if there are pulses to time
  last_cycle: Size? = none,
}

pub fn Cycles.new(times_cycles: Bool, times_pulses: Bool) -> Cycles {
  Cycles {
    lengths: if times_cycles { Lengths() } else { none },
    pulses: if times_pulses { Lengths() } else { none },
  }
}

pub fn Cycles.add_fall(edit self, at: Size) {
  if @first_rise is none { @leading_fall = at }
  @last_fall = at
}

pub fn Cycles.add_rise(edit self, at: Size) {
  if @first_rise is none { @first_rise = at }
  start = replace(edit @last_rise, at) else return
  if edit @lengths is some(lengths) { lengths.add(at - start) }
  if edit @pulses is some(pulses) { pulses.add(min(@last_fall - start, at - @last_fall)) }
  @compare(at - start)
}

fn Cycles.compare(edit self, cycle: Size) {
  if replace(edit @last_cycle, cycle) is some(before) {
    @compared += 1
    @steady += Int(are_alike(before, cycle))
  } else {
    @first_cycle = cycle
  }
}

// Sampling alone makes a clock's cycles differ by a sample, and a clock made in software wanders.
inline fn are_alike(a: Size, b: Size) -> Bool { 4 * min(a, b) >= 3 * max(a, b) }

// The same rule, with no product that would need wider lanes.
inline fn are_short_ones_alike(a: u16, b: u16) -> Bool {
  claim result == are_alike(a, b)

  distance(a, b) <= max(a, b) / 4
}

// Adds edges at positions from `offset`. The falls can be left out if there are no pulses to time.
pub fn Cycles.add_edges(
  edit self,
  offset: Size,
  rises: Positions,
  falls: Positions,
  edit scratch: List<u16>,
) {
  has_leading_fall = falls.size() > 0 and (rises.size() == 0 or falls.at(0) < rises.at(0))
  if has_leading_fall { @add_fall(offset + falls.at(0)) }
  if rises.size() == 0 { return }

  @add_rise(offset + rises.at(0))
  count = rises.size() - 1
  @last_rise = offset + rises.at(count)
  if falls.size() > 0 { @last_fall = offset + falls.at(falls.size() - 1) }
  if count == 0 { return }

  scratch.grow_to(count, 0)
  edit measured = scratch[..count]
  rises.measure_gaps(edit measured)
  steady = count_steady(measured)
  is_regular = 2 * Int(steady) > count
  if edit @lengths is some(lengths) { lengths.add_all(measured, is_regular) }
  @compare(measured[0])
  @compared += count - 1
  @steady += steady
  @last_cycle = measured[count - 1]

  if edit @pulses is some(pulses) {
    skipped = Int(has_leading_fall)
    measure_pulses(rises, falls.slice(skipped, skipped + count), edit measured)
    pulses.add_all(measured, is_regular)
  }
}

simd fn measure_pulses(rises: Positions, falls: Positions, edit pulses: [u16]) {
  require rises.size() == pulses.size + 1, falls.size() == pulses.size

  simd512.enable()
  for i in 0..pulses.size {
    pulses[i] = min(distance(rises.at(i), falls.at(i)), distance(falls.at(i), rises.at(i + 1)))
  }
}

simd fn count_steady(cycles: [u16]) -> u16 {
  require cycles.size <= 1 << 15

  simd512.enable()
  var count: u16 = 0
  for i in 1..cycles.size { count += u16(are_short_ones_alike(cycles[i - 1], cycles[i])) }
  count
}

// Adds the stretch that comes next.
pub fn Cycles.append(edit self, later: Cycles) {
  if later.leading_fall is some(at) { @add_fall(at) }
  @add_rise(later.first_rise else return)
  (@last_rise, @last_fall) = (later.last_rise, later.last_fall)

  @compare(later.first_cycle else return)
  @last_cycle = later.last_cycle
  @compared += later.compared
  @steady += later.steady
  if edit @lengths is some(lengths) and later.lengths is some(more) { lengths.append(more) }
  if edit @pulses is some(pulses) and later.pulses is some(more) { pulses.append(more) }
}
