import ./analysis
import ./choices { Choices }
import ./helpers { recording_of }

// Returns each frame's first sample and its last.
fn frames_in(drawing: Str, active: Level = :low) -> List<(Int, Int)> {
  choices = Choices { clock: 1, select: Select { wire: 0, active } }
  analyzed = analysis.of(recording_of([drawing], each(2, 3, 1000)), choices)
  all = analyzed.bus?.words.framing.frames else panic("there's a clock and a select wire")
  var cursor = all.cursor(), found = List<(Int, Int)>()
  for index in 0..all.count() {
    frame = cursor.frame(index)
    expect cursor.count_begun(frame.start) == index + 1
    found.push((frame.start, frame.end - 1))
  }

  found
}

test "a frame lasts while the wire is active, and can touch either end of the recording" {
  expect frames_in("--___---__--") == [(2, 4), (8, 9)]
  expect frames_in("--___---__--", :high) == [(0, 1), (5, 7), (10, 11)]
  expect frames_in("_---_") == [(0, 0), (4, 4)]
}

test "a wire that never changes makes one frame or none" {
  expect frames_in("____") == [(0, 3)]
  expect frames_in("____", :high) == []
}

test "a glitch makes no edge, and an edge that bounces counts where it settles" {
  expect frames_in("--_--___-___--") == [(5, 11)]
  expect frames_in("--_-____-_---") == [(4, 9)]
}

test "frames are kept across batches" {
  expect frames_in("--___".repeat(600))
    == List.filled_by(600, index => (5 * index + 2, 5 * index + 4))
}
