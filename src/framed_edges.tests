import ./analysis
import ./choices { Choices }
import ./frames { Select }
import ./helpers { recording_of }

// Wire 1 is the select wire.
fn first_edges(data: Str, select: Str, active: frames.Level) -> List<Size> {
  recorded = recording_of([data, select], each(2, 7, 100, 10_000))
  chosen = Select { wire: 1, active }
  choices = Choices { clock: 2, select: chosen, edge: :rising, glitch_limit: 1 }
  all = analysis.of(recorded, choices).bus?.words.framing.frames else panic("there's a select wire")

  look = Look { wire: 0, glitch_limit: 1, locates: true, select: chosen }
  at_select = Look { wire: 1, glitch_limit: 1, locates: true }
  var findings = Findings()
  findings.take_looks(recorded, [look])
  findings.take_looks(recorded, [at_select])
  on_wire(recorded, findings.of(look), all, findings.of(at_select).glitches.value)
}

test "a change where a frame starts is in it, and one where it ends isn't" {
  expect first_edges("___----___", "---____---", :low) == [3]
  expect first_edges("___----___", "---____---", :high) == [7]
}

test "a change outside a frame doesn't make a glitch of one inside" {
  expect first_edges("__-___-___", "---____---", :low) == [3, 6]
}

test "a spike on the select wire neither starts a frame nor ends one" {
  expect first_edges("__-------____", "--_---___-___", :low) == [9]
}

test "the first edges in the frames are kept by where they begin, however many came before" {
  select = "-".repeat(12 * 600) + "_".repeat(12 * 600)
  expected = List.filled_by(1000, index => Size((600 + index / 2) * 12 + [2, 10][index % 2]))
  expect first_edges("__-_---_--__".repeat(1200), select, :low) == expected
}
