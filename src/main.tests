// These tests run the real main on a simulated machine.
import server/scenarios { CommandResult, run_command, start_command, write_file }
import ./command/cables {
  as_text, bursts, clock_wire, data_wire, flipped, idle, inverted, quiet, select_wire, sent,
  three_nibbles, with_clock_copied, with_select_high,
}
import ./helpers { bytes_of }

// Runs a test's commands on a machine where the file "in" holds the recording.
pub fn with_recording(recording: [u8], scene: fn()) {
  scenarios.run(main, autostart: false, () => {
    write_file("in", recording)
    scene()
  })
}

pub fn report_on(recording: [u8], options: Str) -> Text {
  var report = ""
  with_recording(recording, () => { report = run_command("in {options}").stdout })
  report
}

// Returns the lines below the headings of the table of words.
pub fn word_rows(recording: [u8], options: Str = "") -> List<Text> {
  report = report_on(recording, options)
  (_, some(rest)) = report.cut_text("WORDS\n") else panic("there's no clock")
  rest.cut_text("\n\n").0.lines()[1..].map(row => copy row)
}

// Returns the lines below the legend in the list of faults.
pub fn fault_lines(recording: [u8], options: Str) -> List<Text> {
  report = report_on(recording, options)
  (_, some(rest)) = report.cut_text("^ the fault\n\n") else panic("there are no faults")
  rest.lines().map(line => copy line)
}

test "a recording comes from a file or from standard input" with scenarios {
  with_recording("abcdef", () => {
    from_file = run_command("in")
    expect from_file.exit_code == 0 and from_file.stdout.starts_with("3 samples\n")
    expect run_command("", input: "abcdef") == from_file
    expect run_command("-", input: "abcdef") == from_file
  })
}

test "half a sample is reported, and the rest is still read" with scenarios {
  with_recording("abcde", () => {
    expect run_command("in") == CommandResult {
      exit_code: 1,
      stdout: run_command("", input: "abcd").stdout,
      stderr: "wires: the recording ends in half a sample, which was left out\n",
    }
  })
}

test "a missing file is refused" with scenarios {
  with_recording("", () => {
    expect run_command("x")
      == CommandResult { exit_code: 2, stderr: "wires: \"x\": no such file or folder\n" }
  })
}

test "a reader that goes away ends the tool with 141" with scenarios {
  with_recording("ab", () => {
    process = start_command("in")
    process.close_output()
    expect process.wait_for_exit(1m) == 141
  })
}

test "an empty recording has nothing to report" with scenarios {
  with_recording("", () => {
    expect run_command("in") == CommandResult { stdout: "0 samples\n" }
  })
}

test "the summary counts each wire's changes, and names the wires that have none" with scenarios {
  with_recording(bytes_of(["__--__", "------", "---___"]), () => {
    expect run_command("in").stdout.starts_with("""
      6 samples

      wire  changes  glitches  cycle  steady
         0        2         0      -       -
         2        1         0      -       -
      Always low: wires 3, 4, 5, 6, 7, 8, 9, 10, 11, 12, 13, 14, 15
      Always high: wire 1
      """)
  })
}

test "options that make no sense are refused" with scenarios {
  arguments = each(
    "--clock 16",
    "--ignore=-1",
    "--glitch=-1",
    "--bits 0",
    "--bits 65",
    "--edge up",
    "-c 1 -i 1",
    "-c 1 -d 1",
    "-d 1 -i 1",
  )
  with_recording("ab", () => {
    outcome = run_command("in {arguments}")
    expect outcome.exit_code == 2 and outcome.stdout == ""
  })
}

test "the select wire has no other role, and --select-high needs one" with scenarios {
  arguments = each("--select 2 --data 2", "-s 2 -c 2", "-s 2 -i 2", "--select-high", "--select 16")
  with_recording("", () => {
    outcome = run_command("in {arguments}")
    expect outcome.exit_code == 2 and outcome.stdout == "" and outcome.stderr.contains("--select")
  })
}

test "with a select wire, there are pauses only if --pause is given" with scenarios {
  with_recording(idle() + sent("0101") + quiet() + sent("0000") + idle(), () => {
    expect run_command("in --select 2").stdout.contains("""
      Clock:   wire 0 (suggested)
      Select:  wire 2, active low
      Data:    wire 1
      Word:    8 bits at rising edges, highest first, shown in hex
      Pause:   none within a frame
      Glitch:  a pulse of up to 1 sample
      """)
    expect run_command("in -s 2").stdout.contains("\n1 whole, 0 incomplete\n")

    paused = run_command("in -s 2 --pause 6").stdout
    expect paused.contains("\nPause:   more than 6 samples between those edges\n")
    expect paused.contains("\n0 whole, 2 incomplete\n")
  })
}

test "a frame's end cuts a word however long the wait, unless it's the recording's" with scenarios {
  (rest, ending) = each(
    (idle(1), "the frame ends"),
    (quiet() + idle(), "the frame ends"),
    (quiet() + idle() + sent("1"), "the frame ends"),
    (quiet(4), "the recording ends"),
    (quiet(5), "a pause"),
  )
  report = report_on(idle() + sent("010") + rest, "-c 0 -s 2 --pause 6")
  expect report.contains("1. Incomplete word at sample 14: 3 bits, and then {ending}\n")
}

test "a frame reads through a stall, and another instrument's bits make no words" with scenarios {
  frame = sent("01010000110") + quiet() + sent("1011000010001") + quiet(2)
  cable = idle() + frame + idle() + with_select_high(sent("11111111")) + idle()
  expect word_rows(cable, "--select 2") == [
    "    12  frame 1: 24 bits, to sample 121",
    "    14       50",
    "    46       d6",
    "    90       11",
    "3 whole, 0 incomplete",
    "1 frame, 8 bits outside",
  ]
}

test "a short message marks its own words, and doesn't spoil one close behind it" with scenarios {
  cable = idle() + sent("0101000011000") + idle(2) + sent("0101000011000111") + idle()
  expect word_rows(cable, "-s 2") == [
    "    12  frame 1: 13 bits, to sample 63",
    "    14       50  (may be out of step)",
    "    46  incomplete: 5 of 8 bits, 11000 on wire 1",
    "    66  frame 2: 16 bits, to sample 129",
    "    68       50",
    "   100       c7",
    "3 whole, 1 incomplete",
    "2 frames, 0 bits outside",
  ]

  expect fault_lines(cable, "-s 2") == [
    `1. Incomplete word at sample 46: 5 bits, and then the frame ends`,
    `  It follows 1 whole word in the same burst, which may be out of step.`,
    `  samples 23 to 86, 1 to a column`,
    `  clock 0   -\_/-\_/-\_/-\_/-\_/-\_/-\_/-\_/-\_/-\_/-\___/-\_/-\_/-\_/-\_/-\`,
    `  data 1    _/---\_______________/-------\_________________/---\___/---\____`,
    `  select 2  _________________________________________/-\____________________`,
    `                                   ^^^^^^^^^^^^^^^^^`,
  ]
}

test "a frame at sample 0 is marked, one at the end isn't, and an empty one is drawn"
    with scenarios {
  cable = with_select_high(sent("1010"))
    + quiet()
    + idle(6)
    + quiet()
    + with_select_high(sent("01011"))
    + idle(20)
  expect word_rows(cable, "--select 2 --select-high --bits 4") == [
    "     0  frame 1: 4 bits, to sample 15",
    "     2        a  (may be out of step)",
    "    28  frame 2: 0 bits, to sample 33",
    "    46  frame 3: 5 bits, to sample 85",
    "    48        5",
    "    64  incomplete: 1 of 4 bits, 1 on wire 1",
    "2 whole, 1 incomplete",
    "3 frames, 0 bits outside",
  ]

  expect fault_lines(cable, "--select 2 --select-high --bits 4") == [
    `1. Empty frame at sample 28: no bits in 6 samples`,
    `  samples 0 to 63, 1 to a column`,
    `  clock 0   __/-\_/-\_/-\_/-\_______________________________/-\_/-\_/-\_/-\_`,
    `  data 1    ----\___/---\_____________________________________/---\___/-----`,
    `  select 2  ----------------\___________/-----\___________/-----------------`,
    `                                        ^^^^^^^`,
    "",
    `2. Incomplete word at sample 64: 1 bit, and then the recording ends`,
    `  samples 22 to 85, 1 to a column`,
    `  clock 0   __________________________/-\_/-\_/-\_/-\_/-\___________________`,
    `  data 1    ____________________________/---\___/-------\___________________`,
    `  select 2  ______/-----\___________/---------------------------------------`,
    `                                                      ^`,
  ]
}

test "--pause cuts a word within a frame, and marks that frame alone" with scenarios {
  frame = sent("01010000110") + quiet() + sent("1011000010001") + quiet(2)
  cable = idle() + frame + idle() + sent("11000101") + idle()
  expect word_rows(cable, "--select 2 --pause 6") == [
    "    12  frame 1: 24 bits, to sample 121",
    "    14       50  (may be out of step)",
    "    46  incomplete: 3 of 8 bits, 110 on wire 1",
    "    70       b0  (may be out of step)",
    "   102  incomplete: 5 of 8 bits, 10001 on wire 1",
    "   134  frame 2: 8 bits, to sample 165",
    "   136       c5",
    "3 whole, 2 incomplete",
    "2 frames, 0 bits outside",
  ]

  expect fault_lines(cable, "--select 2 --pause 6") == [
    `1. Incomplete word at sample 46: 3 bits, and then a pause`,
    `  It follows 1 whole word in the same burst, which may be out of step.`,
    `  samples 19 to 82, 1 to a column`,
    `  clock 0   -\_/-\_/-\_/-\_/-\_/-\_/-\_/-\_/-\_/-\_____________/-\_/-\_/-\_/`,
    `  data 1    -\___/---\_______________/-------\_______________/---\___/------`,
    `  select 2  ________________________________________________________________`,
    `                                       ^^^^^^^^^`,
    "",
    `2. Incomplete word at sample 102: 5 bits, and then the frame ends`,
    `  It follows 1 whole word in the same burst, which may be out of step.`,
    `  samples 79 to 142, 1 to a column`,
    `  clock 0   -\_/-\_/-\_/-\_/-\_/-\_/-\_/-\_/-\_/-\_/-\_______________/-\_/-\`,
    `  data 1    -----\_______________/---\___________/---\_____________/-------\`,
    `  select 2  ___________________________________________/-----------\________`,
    `                                   ^^^^^^^^^^^^^^^^^`,
  ]
}

test "a glitch on the select wire marks a word, and doesn't end its frame" with scenarios {
  cable = flipped(idle() + sent("11000010", 4) + idle(), select_wire, [54])
  expect word_rows(cable, "--select 2 --bits 4 --lsb-first") == [
    "    12  frame 1: 8 bits, to sample 75",
    "    16        3",
    "    48        4  (glitch on wire 2)",
    "2 whole, 0 incomplete",
    "1 frame, 0 bits outside",
  ]

  expect fault_lines(cable, "--select 2 --bits 4 --lsb-first") == [
    `1. Glitch on wire 2 at sample 54: a pulse of 1 sample`,
    `  samples 23 to 86, 1 to a column`,
    `  clock 0   _/---\___/---\___/---\___/---\___/---\___/---\___/---\__________`,
    `  data 1    -----\_______________________________/-------\__________________`,
    `  select 2  _______________________________/\____________________/----------`,
    `                                           ^^`,
  ]
}

test "an edge at the sample where a frame starts is in it, and one where it ends isn't"
    with scenarios {
  running = sent("11110010110111")
  cable = with_select_high(running[..2 * 14])
    + running[2 * 14..2 * 46]
    + with_select_high(running[2 * 46..])
  expect word_rows(cable, "--select 2 --bits 4") == [
    "    14  frame 1: 8 bits, to sample 45",
    "    14        9",
    "    30        6",
    "2 whole, 0 incomplete",
    "1 frame, 6 bits outside",
  ]
}

test "if the select wire is never active, every bit is outside" with scenarios {
  cable = quiet() + sent("01010000") + quiet()
  expect word_rows(cable, "--select 3 --select-high")
    == ["0 whole, 0 incomplete", "0 frames, 8 bits outside"]
}

test "a frame's numbers have no commas, and one bit is singular" with scenarios {
  cable = with_select_high(sent("1")) + sent("1") + idle() + sent("1".repeat(1000))
  rows = word_rows(cable, "-s 2 -b 1")
  expect rows[0] == "     4  frame 1: 1 bit, to sample 7"
  expect rows[2] == "    20  frame 2: 1000 bits, to sample 4019"
  expect rows.last() == "2 frames, 1 bit outside"
}

test "--fold shows a word that repeats in one row" with scenarios {
  cable = bursts(["1".repeat(32) + "01010000" + "1".repeat(16)]) + quiet()
  expect word_rows(cable, "--fold") == [
    "    14       ff  (4 times, last at 110)",
    "   142       50",
    "   174       ff  (2 times, last at 206)",
    "7 whole, 0 incomplete",
  ]
}

test "without --fold, each repeat has its row" with scenarios {
  expect word_rows(bursts(["11000111".repeat(3)]) + quiet())
    == ["    14       c7", "    46       c7", "    78       c7", "3 whole, 0 incomplete"]
}

test "words fold across any wait, but longer patterns don't" with scenarios {
  cable = bursts(["11000111", "11000111"]) + quiet(60) + sent("1100011101010000".repeat(2))
  expect word_rows(cable + quiet(), "--fold") == [
    "    14       c7  (3 times, last at 150)",
    "   182       50",
    "   214       c7",
    "   246       50",
    "6 whole, 0 incomplete",
  ]
}

test "words fold only if they're the same on every data wire" with scenarios {
  // With no --select, wire 2 is data.
  cable = quiet() + sent("1100".repeat(2)) + with_select_high(sent("1100".repeat(3))) + quiet()
  expect word_rows(cable, "--fold --bits 4 --lsb-first") == [
    "    14        3        0  (2 times, last at 30)",
    "    46        3        f  (3 times, last at 78)",
    "5 whole, 0 incomplete",
  ]
}

test "with no data wire, all words are the same" with scenarios {
  expect word_rows(bursts(["0".repeat(24)]) + quiet(), "--fold")
    == ["    14  (3 times, last at 78)", "3 whole, 0 incomplete"]
}

test "a frame's row keeps words from folding" with scenarios {
  c7 = sent("11000111")
  cable = idle() + sent("01010000") + c7 + c7 + c7 + idle() + c7 + c7 + idle() + c7 + idle()
  expect word_rows(cable, "--fold --select 2") == [
    "    12  frame 1: 32 bits, to sample 139",
    "    14       50",
    "    46       c7  (3 times, last at 110)",
    "   152  frame 2: 16 bits, to sample 215",
    "   154       c7  (2 times, last at 186)",
    "   228  frame 3: 8 bits, to sample 259",
    "   230       c7",
    "7 whole, 0 incomplete",
    "3 frames, 0 bits outside",
  ]
}

test "a word with a glitch isn't folded, and its fault is as before" with scenarios {
  cable = flipped(quiet(16) + sent("1100".repeat(5), 4) + quiet(16), data_wire, [90])
  expect word_rows(cable, "--fold --bits 4") == [
    "    20        c  (2 times, last at 52)",
    "    84        c  (glitch on wire 1)",
    "   116        c  (2 times, last at 148)",
    "5 whole, 0 incomplete",
  ]

  expect fault_lines(cable, "--fold --bits 4") == fault_lines(cable, "--bits 4")
}

test "a glitch between two words doesn't keep them apart" with scenarios {
  cable = flipped(quiet(16) + sent("0000".repeat(3), 4) + quiet(16), data_wire, [49])
  expect word_rows(cable, "--fold --bits 4")
    == ["    20        0  (3 times, last at 84)", "3 whole, 0 incomplete"]
}

test "marked words fold only with each other, and incomplete ones never do" with scenarios {
  cable = bursts(["1111", "11111", "1", "1111", "1111"])
  expect word_rows(cable, "--fold --clock 0 --bits 2") == [
    "    14        3  (2 times, last at 22)",
    "    42        3  (2 times, last at 50)  (may be out of step)",
    "    58  incomplete: 1 of 2 bits, 1 on wire 1",
    "    74  incomplete: 1 of 2 bits, 1 on wire 1",
    "    90        3  (2 times, last at 98)  (may be out of step)",
    "   118        3  (2 times, last at 126)",
    "8 whole, 2 incomplete",
  ]
}

test "a folded row's numbers have no commas" with scenarios {
  expect word_rows(bursts(["1".repeat(1000)]), "--fold --bits 1")
    == ["    14        1  (1000 times, last at 4010)", "1000 whole, 0 incomplete"]
}

test "any recording gets a report, whatever the options" (
  bytes: List<u8>,
  stretch: u8,
  bits: WordSize,
  limits: (Size?, Size?),
  has_select: Bool,
  folds: Bool,
) with scenarios {
  var input = List<u8>(), arguments = "in --clock 0 --bits {bits}"
  for byte in bytes.first_items(40) {
    for _ in 0..=stretch % 9 { input.put_le16(byte % 8) }
  }

  if has_select { arguments.add(" --select 2") }
  if folds { arguments.add(" --fold") }
  if limits.0 is some(pause) { arguments.add(" --pause {pause}") }
  if limits.1 is some(glitch) { arguments.add(" --glitch {glitch}") }
  with_recording(input, () => {
    outcome = run_command(arguments)
    expect outcome.exit_code == 0 and outcome.stderr == ""
    expect input.is_empty() or outcome.stdout.contains("\nFAULTS\n")
  })
}
