// Puts what was found in a recording into words.
import unicode
import ./capture { Capture }
import ./survey { Survey }

pub fn write<E>(capture: Capture, surveys: [Survey], add: fn([u8]) fails E) {
  add("{capture.size.with_noun("sample", "samples")}\n")
  if capture.size == 0 { return }
  add(wire_summary(capture, surveys))
}

// Lists the wires that change in a table, and then those that don't.
fn wire_summary(capture: Capture, surveys: [Survey]) -> Text {
  var rows: List<List<Text>> = [["wire", "changes", "glitches"]]
  var always_low = List<Int>(), always_high = List<Int>()
  for wire, survey in surveys {
    if survey.changes > 0 {
      rows.push(["{wire}", "{survey.changes}", "{survey.glitches}"])
    } else if capture.streams[wire].is_high(0) {
      always_high.push(wire)
    } else {
      always_low.push(wire)
    }
  }

  var text = "\n"
  if rows.size > 1 {
    text.add(unicode.format_table(rows, rows[0].map(_ => unicode.Align.right)))
  }

  if not always_low.is_empty() { text.add("Always low: {wire_list(always_low)}\n") }
  if not always_high.is_empty() { text.add("Always high: {wire_list(always_high)}\n") }
  text
}

fn wire_list(wires: [Int]) -> Text {
  numbers = wires.map(wire => "{wire}").join(", ")
  if wires.size == 1 { "wire {numbers}" } else { "wires {numbers}" }
}
