// Counts what the table of words lists, and keeps the faults among it for their own list.
import ./faults { Fault, Kept }
import ./messages { Entry }
import ./words { Words }

// A batch with more faults is read again for their list, to save memory.
const most_faults_kept = 64

pub type Tally {
  pub readonly whole: Int = 0,
  pub readonly incomplete: Int = 0,
  pub readonly bits_outside: Int = 0,
  kept: List<Kept> = [],  // for each batch that has ended
  met: List<Fault> = [],  // in the batch that hasn't
}

pub fn Tally.new() -> Tally { Tally {} }

pub inline fn Tally.add(edit self, entry: Entry, all: Words) {
  if @met.size <= most_faults_kept and Fault.of(entry, all) is some(fault) { @met.push(fault) }

  :run(run, _, _) = entry else return
  @whole += run.whole.size / all.framing.word_size
  if not run.leftover.is_empty() { @incomplete += 1 }
}

pub fn Tally.end_batch(edit self, bits_outside: Size) {
  @bits_outside += bits_outside
  met = replace(edit @met, [])
  @kept.push(if met.size <= most_faults_kept { met } else { none })
}

// Adds the tally of the batches that come next.
pub fn Tally.append(edit self, take later: Tally) {
  @whole += later.whole
  @incomplete += later.incomplete
  @bits_outside += later.bits_outside
  @kept.append(take later.kept)
}

pub fn Tally.into_faults(take self) -> List<Kept> { take @kept }
