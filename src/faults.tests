import ./analysis
import ./choices { Choices }
import ./frames { Select }
import ./helpers { recording_of }

fn faults_in(drawings: [Str], choices: Choices) -> List<Text> {
  analyzed = analysis.of(recording_of(drawings, each(3, 100)), choices)
  none_kept = List<Kept>.filled(analyzed.bus?.words.batch_count() else 0, none)
  var found = List<Text>()
  each_fault(analyzed, none_kept, fault => {
    found.push(match fault {
      :glitch(wire, glitch) => "glitch on {wire} at {glitch.first}"
      :incomplete(word) => "{word.cut_by} at {word.first} after {word.whole_before}"
      :empty_frame(frame) => "empty from {frame.start} to {frame.end}"
    })
  })

  found
}

test "glitches and incomplete words come in order, from every wire that isn't ignored" {
  drawings: List<Str> = [
    "__--__--______--__--__--__--__--______--__",
    "____-_____________________________-_______",
    "--_-_---------------------------------_---",
  ]

  expect faults_in(drawings, Choices { word_size: 2 }) == [
    "glitch on 2 at 2",
    "glitch on 1 at 4",
    "pause at 30 after 2",
    "glitch on 1 at 34",
    "end_of_recording at 38 after 0",
    "glitch on 2 at 38",
  ]

  expect faults_in(drawings, Choices { word_size: 1, ignored: [1] })
    == ["glitch on 2 at 2", "glitch on 2 at 38"]
}

test "glitches are found without a clock" {
  expect faults_in(["__-__", "--_--"], Choices {}) == ["glitch on 0 at 2", "glitch on 1 at 2"]
}

test "an empty frame is a fault unless it touches an end, and comes before a glitch at its start" {
  drawings: List<Str> = [
    "_____________--_____________",
    "__---___---_____---___---___",
    "_____-______________-_______",
  ]

  expect faults_in(drawings, Choices { clock: 0, select: Select { wire: 1 }, edge: :rising }) == [
    "empty from 5 to 8",
    "glitch on 2 at 5",
    "end_of_frame at 13 after 0",
    "empty from 19 to 22",
    "glitch on 2 at 20",
  ]

  // This clock has no edges at all.
  expect faults_in(drawings, Choices { clock: 3, select: Select { wire: 1 }, ignored: [2] })
    == ["empty from 5 to 8", "empty from 11 to 16", "empty from 19 to 22"]
}
