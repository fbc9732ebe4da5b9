// Finds the pauses of a clock that's running faster than it usually does.
//
// Instruments that share a clock needn't share a speed, so one's pause can be no longer than
// another's cycle. It then stands out only from the gaps beside it.
import ./clocked { Batch }
import ./jobs

// A gap is a pause if it's more than this many times as long as one beside it. That lets a clock of
// one speed wander by half a cycle either way.
pub const ratio = 3

// Returns the sample that ends each pause of up to `longest_gap`. That's the next edge's, or the
// recording's size.
pub fn find(batches: [Frozen<Batch>], longest_gap: Size, recording_size: Size) -> Set<Size> {
  // A clock of one speed has no gap that's short enough, so its times needn't be unpacked.
  shortest = shortest_gap(batches) else return Set()
  if ratio * shortest >= longest_gap { return Set() }

  jobs.fold(
    batches.size,
    Set<Size>(),
    batch => {
      // A batch has each two gaps in a row that begin at one of its edges.
      wanted = batches[batch].times.size + 2
      excerpt = clocked.excerpt(batches[batch..], wanted, [])
      end: Size? = if excerpt.edges.size < wanted { recording_size } else { none }
      among(excerpt.edges, end, longest_gap)
    },
    (edit all, take found) => all.extend(found),
  )
}

fn shortest_gap(batches: [Frozen<Batch>]) -> Size? {
  var gaps = batches.filter_map(batch => batch.times.shortest_gap)
  for i in 1..batches.size {
    gaps.push(batches[i].times.first - batches[i - 1].times.last)
  }

  gaps.min()
}

// `end` is the recording's size, if these are its last edges.
fn among(edges: [Size], end: Size?, longest_gap: Size) -> List<Size> {
  var found = List<Size>()
  for i in 2..edges.size {
    (earlier, later) = (edges[i - 1] - edges[i - 2], edges[i] - edges[i - 1])
    if ratio * later < earlier <= longest_gap { found.push(edges[i - 1]) }
    if ratio * earlier < later <= longest_gap { found.push(edges[i]) }
  }

  // The last gap may have gone on, so it can be a pause, but can't make one of the gap before.
  if end is some(size) and edges.last_items(2) is [before, last] {
    if ratio * (last - before) < size - last <= longest_gap { found.push(size) }
  }

  found
}
