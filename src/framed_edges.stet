// Finds a wire's first edges within the frames, as if it never changed outside them.
//
// The frames aren't known until the scan is over, and any number of edges can come before the
// first. So the scan notes where each wire changes while the select wire is active, and only those
// parts are read again.
import ./frames { Frames }
import ./glitches { Glitches }
import ./jobs
import ./piece { Piece }
import ./reading_edge { edges_to_look_at }
import ./recording { Recording }
import ./scan { Findings }
import ./stream { Stream }
import ./track { Finding, Look }
import ./transitions { Transition }

// Returns the samples at which they begin, for each look's wire.
pub fn of(
  recording: Recording,
  findings: Findings,
  looks: [Look],
  all: Frames,
  select_glitches: Glitches,
) -> List<List<Size>> {
  jobs.fold(
    looks.size,
    List<List<Size>>(),
    job => on_wire(recording, findings.of(looks[job]), all, select_glitches),
    (edit lists, take edges) => lists.push(edges),
  )
}

fn on_wire(
  recording: Recording,
  finding: Finding,
  all: Frames,
  select_glitches: Glitches,
) -> List<Size> {
  // During a glitch, the select wire can be inactive within a frame.
  spans = (finding.selected_spans + select_glitches.spans()).sorted_by(span => span.start)

  look = finding.look
  var found = Gatherer { glitch_limit: look.glitch_limit }
  var cursor = all.cursor(), loaded = Piece()
  for span in spans {
    while loaded.end() < span.end and not found.is_full() {
      from = max(span.start, loaded.end())
      recording.load_changes(from, span.end, piece.set_of([look.wire]), edit loaded)
      if loaded.stream(look.wire) is some(stream) {
        found.add_framed(stream, loaded.start, edit cursor)
      }
    }
  }

  found.close()
  take found.edges
}

// Groups changes into transitions, and keeps the first of those that are edges.
type Gatherer { glitch_limit: Size, edges: List<Size> = [], open: Transition? = none }

fn Gatherer.is_full(self) -> Bool { @edges.size == edges_to_look_at }

// Adds those of a stream's changes that are in a frame. It begins at the sample `offset`.
fn Gatherer.add_framed(edit self, stream: Stream, offset: Size, edit cursor: frames.Cursor) {
  var changes = stream.changes()
  while not @is_full() and changes.next() is some(at) {
    if cursor.is_in_frame(offset + at) {
      @add(offset + at)
    } else {
      changes = stream.changes(from: cursor.span_at(offset + at).end - offset)
    }
  }
}

fn Gatherer.add(edit self, at: Size) {
  change = Transition { first: at, last: at, changes: 1 }
  if @open is some(open) and at - open.last <= @glitch_limit {
    @open = open.followed_by(change)
  } else {
    @close()
    @open = change
  }
}

fn Gatherer.close(edit self) {
  closed = @open.take() else return
  if closed.is_edge() and not @is_full() { @edges.push(closed.first) }
}
