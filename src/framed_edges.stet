// Finds a wire's first edges within the frames, as if it never changed outside them.
//
// The frames aren't known until the scan is over, and any number of edges can come before the
// first. So the scan notes where each wire changes while the select wire is active, and only those
// parts are read again.
import ./first_edges { FirstEdges }
import ./frames { Frames }
import ./glitches { Glitches }
import ./jobs
import ./piece { Piece, wire_count }
import ./reading_edge { edges_to_look_at }
import ./recording { Recording }
import ./scan { Findings }
import ./stream { Stream }
import ./track { Finding, Look }
import ./transitions { Joiner, Transition }

// Returns the samples at which they begin, by wire. The list is empty for a wire with no look.
pub fn of(
  recording: Recording,
  findings: Findings,
  looks: [Look],
  all: Frames,
  select_glitches: Glitches,
) -> List<List<Size>> {
  jobs.fold(
    looks.size,
    List.filled(wire_count, List<Size>()),
    job => (looks[job].wire, on_wire(recording, findings.of(looks[job]), all, select_glitches)),
    (edit by_wire, take found) => {
      (wire, edges) = found
      by_wire[wire] = edges
    },
  )
}

fn on_wire(
  recording: Recording,
  finding: Finding,
  all: Frames,
  select_glitches: Glitches,
) -> List<Size> {
  // During a glitch, the select wire can be inactive within a frame.
  spans = (finding.selected_spans + select_glitches.spans()).sorted_by(span => span.start)

  wire = finding.look.wire
  var joiner = Joiner(finding.look.glitch_limit), found = FirstEdges(edges_to_look_at)
  var cursor = all.cursor(), loaded = Piece()
  for span in spans {
    while loaded.end() < span.end and not found.is_full() {
      from = max(span.start, loaded.end())
      recording.load_changes(from, span.end, piece.set_of([wire]), edit loaded)
      if loaded.stream(wire) is some(stream) {
        add_framed(stream, loaded.start, edit cursor, edit joiner, edit found)
      }
    }
  }

  if joiner.close() is some(last) { found.add(last) }
  found.samples
}

// Adds those of a stream's changes that are in a frame. It begins at the sample `offset`.
fn add_framed(
  stream: Stream,
  offset: Size,
  edit cursor: frames.Cursor,
  edit joiner: Joiner,
  edit found: FirstEdges,
) {
  var changes = stream.changes()
  while not found.is_full() and changes.next() is some(position) {
    at = offset + position
    if not cursor.is_in_frame(at) {
      changes = stream.changes(from: cursor.span_at(at).end - offset)
    } else if joiner.add(Transition { first: at, last: at, changes: 1 }) is some(ended) {
      found.add(ended)
    }
  }
}
