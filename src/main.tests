// These tests run the real main on a simulated machine.
import server/scenarios { CommandResult, run_command, start_command, write_file }
import ./command/cables {
  as_text, bursts, clock_wire, data_wire, flipped, idle, inverted, quiet, select_wire, sent,
  three_nibbles, with_clock_copied, with_select_high,
}
import ./helpers { bytes_of }

// Runs a test's commands on a machine where the file "in" holds the recording.
pub fn with_recording(recording: [u8], scene: fn()) {
  scenarios.run(main, autostart: false, () => {
    write_file("in", recording)
    scene()
  })
}

pub fn report_on(recording: [u8], options: Str) -> Text {
  var report = ""
  with_recording(recording, () => { report = run_command("in {options}").stdout })
  report
}

// Returns the lines below the headings of the table of words.
pub fn word_rows(recording: [u8], options: Str = "") -> List<Text> {
  report = report_on(recording, options)
  (_, some(rest)) = report.cut_text("WORDS\n") else panic("there's no clock")
  rest.cut_text("\n\n").0.lines()[1..].map(row => copy row)
}

// Returns the lines below the legend in the list of faults.
pub fn fault_lines(recording: [u8], options: Str) -> List<Text> {
  report = report_on(recording, options)
  (_, some(rest)) = report.cut_text("^ the fault\n\n") else panic("there are no faults")
  rest.lines().map(line => copy line)
}

test "a recording comes from a file or from standard input" with scenarios {
  with_recording("abcdef", () => {
    from_file = run_command("in")
    expect from_file.exit_code == 0 and from_file.stdout.starts_with("3 samples\n")
    expect run_command("", input: "abcdef") == from_file
    expect run_command("-", input: "abcdef") == from_file
  })
}

test "half a sample is reported, and the rest is still read" with scenarios {
  with_recording("abcde", () => {
    expect run_command("in") == CommandResult {
      exit_code: 1,
      stdout: run_command("", input: "abcd").stdout,
      stderr: "wires: the recording ends in half a sample, which was left out\n",
    }
  })
}

test "a missing file is refused" with scenarios {
  with_recording("", () => {
    expect run_command("x")
      == CommandResult { exit_code: 2, stderr: "wires: \"x\": no such file or folder\n" }
  })
}

test "a reader that goes away ends the tool with 141" with scenarios {
  with_recording("ab", () => {
    process = start_command("in")
    process.close_output()
    expect process.wait_for_exit(1m) == 141
  })
}

test "an empty recording has nothing to report" with scenarios {
  with_recording("", () => {
    expect run_command("in") == CommandResult { stdout: "0 samples\n" }
  })
}

test "the summary counts each wire's changes, and names the wires that have none" with scenarios {
  with_recording(bytes_of(["__--__", "------", "---___"]), () => {
    expect run_command("in").stdout.starts_with("""
      6 samples

      wire  changes  glitches  cycle  steady
         0        2         0      -       -
         2        1         0      -       -
      Always low: wires 3, 4, 5, 6, 7, 8, 9, 10, 11, 12, 13, 14, 15
      Always high: wire 1
      """)
  })
}

test "--glitch sets how long a glitch can be" with scenarios {
  with_recording(bytes_of(["____-____--____"]), () => {
    expect run_command("in --glitch 0").stdout.contains("   0        4         0")
    expect run_command("in --glitch 1").stdout.contains("   0        4         1")
    expect run_command("in --glitch 2").stdout.contains("   0        4         2")
  })
}

test "options that make no sense are refused" with scenarios {
  arguments = each(
    "--clock 16",
    "--ignore=-1",
    "--glitch=-1",
    "--bits 0",
    "--bits 65",
    "--edge up",
    "-c 1 -i 1",
    "-c 1 -d 1",
    "-d 1 -i 1",
  )
  with_recording("ab", () => {
    outcome = run_command("in {arguments}")
    expect outcome.exit_code == 2 and outcome.stdout == ""
  })
}

test "the select wire has no other role, and --select-high needs one" with scenarios {
  arguments = each("--select 2 --data 2", "-s 2 -c 2", "-s 2 -i 2", "--select-high", "--select 16")
  with_recording("", () => {
    outcome = run_command("in {arguments}")
    expect outcome.exit_code == 2 and outcome.stdout == "" and outcome.stderr.contains("--select")
  })
}

test "a waveform shows the select wire, even if it never changes" with scenarios {
  with_recording(bytes_of(["__-__"]), () => {
    expect run_command("in -s 15").stdout.contains("\n  select 15 _____\n")
  })
}

test "the words are listed, and an incomplete one has no value" with scenarios {
  with_recording(three_nibbles(), () => {
    expect run_command("in --bits 4").stdout.contains("""
      Clock:   wire 0 (suggested)
      Data:    wire 1
      Word:    4 bits at rising edges, highest first, shown in hex
      Pause:   more than 6 samples between those edges
      Glitch:  a pulse of up to 1 sample

      WORDS
      sample   wire 1
           8        b
          30  incomplete: 2 of 4 bits, 10 on wire 1
          44        2  (may be out of step)
      2 whole, 1 incomplete
      """)
  })
}

test "a pause cuts a word short, though a slower instrument uses the clock more" with scenarios {
  (slow, fast) = (sent("00000000", 7), sent("00") + quiet(16) + sent("00"))
  cable = inverted(quiet(30) + slow + quiet(30) + fast + quiet(30), data_wire)
  with_recording(cable, () => {
    expect run_command("in --bits 4 --data 1").stdout.contains("""
      sample   wire 1
          37        f
          93        f
         174  incomplete: 2 of 4 bits, 11 on wire 1
         198  incomplete: 2 of 4 bits, 11 on wire 1
      2 whole, 2 incomplete
      """)
    expect run_command("in").stdout.contains("edges, or than 3 times the gap before or after\n")

    // A gap that the user allows is never a pause.
    expect run_command("in --bits 4 --pause 21").stdout.contains("\n3 whole, 0 incomplete\n")
  })
}

test "the options change how words are read" with scenarios {
  with_recording(three_nibbles(), () => {
    expect run_command("in -b 4 --lsb-first").stdout.contains("\n     8        d\n")
    expect run_command("in -b 4 --edge falling").stdout.contains("\n    10        6\n")
    expect run_command("in -b 10 --pause 10").stdout.contains("\n     8      2e2\n")
    expect run_command("in -b 4 -d 1 -d 15").stdout.contains("\n     8        b        0\n")
  })
}

test "each fault has a waveform" with scenarios {
  cable = flipped(with_select_high(three_nibbles()), select_wire, [60])
  with_recording(cable, () => {
    (_, faults) = run_command("in --bits 4 --data 1").stdout.cut_text("FAULTS\n")
    expect (try faults).lines() == [
      `In a waveform: _ low, - high, / rises, \ falls, # changes more than once, ^ the fault`,
      "",
      `1. Incomplete word at sample 30: 2 bits, and then a pause`,
      `  samples 1 to 64, 1 to a column`,
      `  clock 0   _______/-\_/-\_/-\_/-\_______/-\_/-\_______/-\_/-\_/-\_/-\______`,
      `  data 1    _____/---\___/-------\_____/---\_________________/---\__________`,
      `  wire 2    -----------------------------------------------------------\/---`,
      `                                         ^^^^^`,
      "",
      `2. Glitch on wire 2 at sample 60: a pulse of 1 sample`,
      `  samples 2 to 65, 1 to a column`,
      `  clock 0   ______/-\_/-\_/-\_/-\_______/-\_/-\_______/-\_/-\_/-\_/-\_______`,
      `  data 1    ____/---\___/-------\_____/---\_________________/---\___________`,
      `  wire 2    ----------------------------------------------------------\/----`,
      `                                                                      ^^`,
    ]
  })
}

test "bits left over at a pause cast doubt on the words before them" with scenarios {
  with_recording(three_nibbles(), () => {
    expect run_command("in --bits 3").stdout.contains("""
      1. Incomplete word at sample 20: 1 bit, and then a pause
        It follows 1 whole word in the same burst, which may be out of step.
      """)
    expect run_command("in --bits 2").stdout.ends_with("FAULTS\nNone\n")
  })
}

test "the words on both sides of a stall are marked" with scenarios {
  // The instrument sent 50, d6 and 11, and stalled after three bits of d6.
  expect word_rows(bursts(["01010000110", "1011000010001001"])) == [
    "    14       50  (may be out of step)",
    "    46  incomplete: 3 of 8 bits, 110 on wire 1",
    "    70       b0  (may be out of step)",
    "   102       89  (may be out of step)",
    "3 whole, 1 incomplete",
  ]
}

test "the marks reach one burst past an incomplete word, and none before its own" with scenarios {
  cable =
    bursts(["0101000011000111", "01010000110", "101100001000100100010", "11000101", "11000100"])
  expect word_rows(cable + quiet()) == [
    "    14       50",
    "    46       c7",
    "    90       50  (may be out of step)",
    "   122  incomplete: 3 of 8 bits, 110 on wire 1",
    "   146       b0  (may be out of step)",
    "   178       89  (may be out of step)",
    "   210  incomplete: 5 of 8 bits, 00010 on wire 1",
    "   242       c5  (may be out of step)",
    "   286       c4",
    "7 whole, 2 incomplete",
  ]
}

test "a burst with no whole word still marks the next" with scenarios {
  expect word_rows(bursts(["10", "10010111", "00"]) + quiet(), "--bits 4") == [
    "    14  incomplete: 2 of 4 bits, 10 on wire 1",
    "    34        9  (may be out of step)",
    "    50        7  (may be out of step)",
    "    78  incomplete: 2 of 4 bits, 00 on wire 1",
    "2 whole, 2 incomplete",
  ]
}

test "the recording's beginning or ending in mid-burst marks nothing" with scenarios {
  expect word_rows(sent("1010010111"), "--bits 4") == [
    "(The recording may begin in mid-word, so words before the first pause may be out of step.)",
    "     2        a",
    "    18        5",
    "    34  incomplete: 2 of 4 bits, 11 on wire 1",
    "2 whole, 1 incomplete",
  ]
}

test "the mark comes after a glitch's" with scenarios {
  cable = flipped(quiet(20) + sent("110000101", 4) + quiet(20) + sent("100001", 4), data_wire, [62])
  expect word_rows(cable, "--bits 4 --lsb-first") == [
    "    24        3  (may be out of step)",
    "    56        4  (glitch on wire 1)  (may be out of step)",
    "    88  incomplete: 1 of 4 bits, 1 on wire 1",
    "   116        1  (may be out of step)",
    "   148  incomplete: 2 of 4 bits, 01 on wire 1",
    "3 whole, 2 incomplete",
  ]
}

test "a fast instrument's short pauses begin and end the marks too" with scenarios {
  fast = [sent("100111"), sent("0110"), sent("0111")].join(quiet(10))
  cable = quiet(30) + sent("1010010111000011", 8) + quiet(30) + fast + quiet(30)
  expect word_rows(cable, "--bits 4 --glitch 1") == [
    "    38        a",
    "   102        5",
    "   166        c",
    "   230        3",
    "   318        9  (may be out of step)",
    "   334  incomplete: 2 of 4 bits, 11 on wire 1",
    "   352        6  (may be out of step)",
    "   378        7",
    "7 whole, 1 incomplete",
  ]
}

test "a longer --pause reads through a stall" with scenarios {
  cable = quiet() + bursts(["01010000110", "101100001000100100010"]) + quiet(24)
  expect word_rows(cable, "--pause 20") == [
    "    26       50",
    "    58       d6",
    "   102       11",
    "   134       22",
    "4 whole, 0 incomplete",
  ]
}

test "a word is marked if its clock or its data had a glitch" with scenarios {
  clock = "__________---___---________---___-_---_______---___---________---___---___"
  data = "---------------------------------------------_----------_-----------------"
  other = "________________________________________________________________-_________"
  with_recording(bytes_of([clock, data, other]), () => {
    expect run_command("in -c 0 -d 1 -b 2 -e rising --pause 9").stdout.contains("""
      sample   wire 1
          10        3
          27        3  (glitch on wire 0)
          45        1  (glitch on wire 1)
          62        3
      """)
  })
}

test "the select wire isn't data, and its glitch's mark comes after the clock's" with scenarios {
  select = "--________-_________"
  clock = "______---_---___---_"
  data = "____________-_______"
  with_recording(bytes_of([select, clock, data]), () => {
    expect run_command("in -s 0 -c 1 -b 2 -e rising").stdout
      .contains("\n     6        0  (glitch on wire 2)  (glitch on wire 1)  (glitch on wire 0)\n")
  })
}

test "a glitch at the very edge that ends a burst marks its word" with scenarios {
  with_recording(bytes_of(["________--__--__", "____________-___"]), () => {
    expect run_command("in -c 0 -b 2 -e rising").stdout.contains("1  (glitch on wire 1)\n")
  })
}

test "there's a warning if the recording may have begun in mid-word" with scenarios {
  // A pause is more than 6 samples, and the first edge is at sample 6 or 7.
  cut = each(1, 2)
  with_recording(three_nibbles()[2 * cut..], () => {
    expect run_command("in").stdout.contains("may begin in mid-word") == (cut == 2)
  })
}

test "with a select wire, there are pauses only if --pause is given" with scenarios {
  with_recording(idle() + sent("0101") + quiet() + sent("0000") + idle(), () => {
    expect run_command("in --select 2").stdout.contains("""
      Clock:   wire 0 (suggested)
      Select:  wire 2, active low
      Data:    wire 1
      Word:    8 bits at rising edges, highest first, shown in hex
      Pause:   none within a frame
      Glitch:  a pulse of up to 1 sample
      """)
    expect run_command("in -s 2").stdout.contains("\n1 whole, 0 incomplete\n")

    paused = run_command("in -s 2 --pause 6").stdout
    expect paused.contains("\nPause:   more than 6 samples between those edges\n")
    expect paused.contains("\n0 whole, 2 incomplete\n")
  })
}

test "a frame's end cuts a word however long the wait, unless it's the recording's" with scenarios {
  (rest, ending) = each(
    (idle(1), "the frame ends"),
    (quiet() + idle(), "the frame ends"),
    (quiet() + idle() + sent("1"), "the frame ends"),
    (quiet(4), "the recording ends"),
    (quiet(5), "a pause"),
  )
  report = report_on(idle() + sent("010") + rest, "-c 0 -s 2 --pause 6")
  expect report.contains("1. Incomplete word at sample 14: 3 bits, and then {ending}\n")
}

test "a frame reads through a stall, and another instrument's bits make no words" with scenarios {
  frame = sent("01010000110") + quiet() + sent("1011000010001") + quiet(2)
  cable = idle() + frame + idle() + with_select_high(sent("11111111")) + idle()
  expect word_rows(cable, "--select 2") == [
    "    12  frame 1: 24 bits, to sample 121",
    "    14       50",
    "    46       d6",
    "    90       11",
    "3 whole, 0 incomplete",
    "1 frame, 8 bits outside",
  ]
}

test "a short message marks its own words, and doesn't spoil one close behind it" with scenarios {
  cable = idle() + sent("0101000011000") + idle(2) + sent("0101000011000111") + idle()
  expect word_rows(cable, "-s 2") == [
    "    12  frame 1: 13 bits, to sample 63",
    "    14       50  (may be out of step)",
    "    46  incomplete: 5 of 8 bits, 11000 on wire 1",
    "    66  frame 2: 16 bits, to sample 129",
    "    68       50",
    "   100       c7",
    "3 whole, 1 incomplete",
    "2 frames, 0 bits outside",
  ]

  expect fault_lines(cable, "-s 2") == [
    `1. Incomplete word at sample 46: 5 bits, and then the frame ends`,
    `  It follows 1 whole word in the same burst, which may be out of step.`,
    `  samples 23 to 86, 1 to a column`,
    `  clock 0   -\_/-\_/-\_/-\_/-\_/-\_/-\_/-\_/-\_/-\_/-\___/-\_/-\_/-\_/-\_/-\`,
    `  data 1    _/---\_______________/-------\_________________/---\___/---\____`,
    `  select 2  _________________________________________/-\____________________`,
    `                                   ^^^^^^^^^^^^^^^^^`,
  ]
}

test "a frame at sample 0 is marked, one at the end isn't, and an empty one is drawn"
    with scenarios {
  cable = with_select_high(sent("1010"))
    + quiet()
    + idle(6)
    + quiet()
    + with_select_high(sent("01011"))
    + idle(20)
  expect word_rows(cable, "--select 2 --select-high --bits 4") == [
    "     0  frame 1: 4 bits, to sample 15",
    "     2        a  (may be out of step)",
    "    28  frame 2: 0 bits, to sample 33",
    "    46  frame 3: 5 bits, to sample 85",
    "    48        5",
    "    64  incomplete: 1 of 4 bits, 1 on wire 1",
    "2 whole, 1 incomplete",
    "3 frames, 0 bits outside",
  ]

  expect fault_lines(cable, "--select 2 --select-high --bits 4") == [
    `1. Empty frame at sample 28: no bits in 6 samples`,
    `  samples 0 to 63, 1 to a column`,
    `  clock 0   __/-\_/-\_/-\_/-\_______________________________/-\_/-\_/-\_/-\_`,
    `  data 1    ----\___/---\_____________________________________/---\___/-----`,
    `  select 2  ----------------\___________/-----\___________/-----------------`,
    `                                        ^^^^^^^`,
    "",
    `2. Incomplete word at sample 64: 1 bit, and then the recording ends`,
    `  samples 22 to 85, 1 to a column`,
    `  clock 0   __________________________/-\_/-\_/-\_/-\_/-\___________________`,
    `  data 1    ____________________________/---\___/-------\___________________`,
    `  select 2  ______/-----\___________/---------------------------------------`,
    `                                                      ^`,
  ]
}

test "--pause cuts a word within a frame, and marks that frame alone" with scenarios {
  frame = sent("01010000110") + quiet() + sent("1011000010001") + quiet(2)
  cable = idle() + frame + idle() + sent("11000101") + idle()
  expect word_rows(cable, "--select 2 --pause 6") == [
    "    12  frame 1: 24 bits, to sample 121",
    "    14       50  (may be out of step)",
    "    46  incomplete: 3 of 8 bits, 110 on wire 1",
    "    70       b0  (may be out of step)",
    "   102  incomplete: 5 of 8 bits, 10001 on wire 1",
    "   134  frame 2: 8 bits, to sample 165",
    "   136       c5",
    "3 whole, 2 incomplete",
    "2 frames, 0 bits outside",
  ]

  expect fault_lines(cable, "--select 2 --pause 6") == [
    `1. Incomplete word at sample 46: 3 bits, and then a pause`,
    `  It follows 1 whole word in the same burst, which may be out of step.`,
    `  samples 19 to 82, 1 to a column`,
    `  clock 0   -\_/-\_/-\_/-\_/-\_/-\_/-\_/-\_/-\_/-\_____________/-\_/-\_/-\_/`,
    `  data 1    -\___/---\_______________/-------\_______________/---\___/------`,
    `  select 2  ________________________________________________________________`,
    `                                       ^^^^^^^^^`,
    "",
    `2. Incomplete word at sample 102: 5 bits, and then the frame ends`,
    `  It follows 1 whole word in the same burst, which may be out of step.`,
    `  samples 79 to 142, 1 to a column`,
    `  clock 0   -\_/-\_/-\_/-\_/-\_/-\_/-\_/-\_/-\_/-\_/-\_______________/-\_/-\`,
    `  data 1    -----\_______________/---\___________/---\_____________/-------\`,
    `  select 2  ___________________________________________/-----------\________`,
    `                                   ^^^^^^^^^^^^^^^^^`,
  ]
}

test "a glitch on the select wire marks a word, and doesn't end its frame" with scenarios {
  cable = flipped(idle() + sent("11000010", 4) + idle(), select_wire, [54])
  expect word_rows(cable, "--select 2 --bits 4 --lsb-first") == [
    "    12  frame 1: 8 bits, to sample 75",
    "    16        3",
    "    48        4  (glitch on wire 2)",
    "2 whole, 0 incomplete",
    "1 frame, 0 bits outside",
  ]

  expect fault_lines(cable, "--select 2 --bits 4 --lsb-first") == [
    `1. Glitch on wire 2 at sample 54: a pulse of 1 sample`,
    `  samples 23 to 86, 1 to a column`,
    `  clock 0   _/---\___/---\___/---\___/---\___/---\___/---\___/---\__________`,
    `  data 1    -----\_______________________________/-------\__________________`,
    `  select 2  _______________________________/\____________________/----------`,
    `                                           ^^`,
  ]
}

test "an edge at the sample where a frame starts is in it, and one where it ends isn't"
    with scenarios {
  running = sent("11110010110111")
  cable = with_select_high(running[..2 * 14])
    + running[2 * 14..2 * 46]
    + with_select_high(running[2 * 46..])
  expect word_rows(cable, "--select 2 --bits 4") == [
    "    14  frame 1: 8 bits, to sample 45",
    "    14        9",
    "    30        6",
    "2 whole, 0 incomplete",
    "1 frame, 6 bits outside",
  ]
}

test "if the select wire is never active, every bit is outside" with scenarios {
  cable = quiet() + sent("01010000") + quiet()
  expect word_rows(cable, "--select 3 --select-high")
    == ["0 whole, 0 incomplete", "0 frames, 8 bits outside"]
}

test "a frame's numbers have no commas, and one bit is singular" with scenarios {
  cable = with_select_high(sent("1")) + sent("1") + idle() + sent("1".repeat(1000))
  rows = word_rows(cable, "-s 2 -b 1")
  expect rows[0] == "     4  frame 1: 1 bit, to sample 7"
  expect rows[2] == "    20  frame 2: 1000 bits, to sample 4019"
  expect rows.last() == "2 frames, 1 bit outside"
}

test "--fold shows a word that repeats in one row" with scenarios {
  cable = bursts(["1".repeat(32) + "01010000" + "1".repeat(16)]) + quiet()
  expect word_rows(cable, "--fold") == [
    "    14       ff  (4 times, last at 110)",
    "   142       50",
    "   174       ff  (2 times, last at 206)",
    "7 whole, 0 incomplete",
  ]
}

test "without --fold, each repeat has its row" with scenarios {
  expect word_rows(bursts(["11000111".repeat(3)]) + quiet())
    == ["    14       c7", "    46       c7", "    78       c7", "3 whole, 0 incomplete"]
}

test "words fold across any wait, but longer patterns don't" with scenarios {
  cable = bursts(["11000111", "11000111"]) + quiet(60) + sent("1100011101010000".repeat(2))
  expect word_rows(cable + quiet(), "--fold") == [
    "    14       c7  (3 times, last at 150)",
    "   182       50",
    "   214       c7",
    "   246       50",
    "6 whole, 0 incomplete",
  ]
}

test "words fold only if they're the same on every data wire" with scenarios {
  // With no --select, wire 2 is data.
  cable = quiet() + sent("1100".repeat(2)) + with_select_high(sent("1100".repeat(3))) + quiet()
  expect word_rows(cable, "--fold --bits 4 --lsb-first") == [
    "    14        3        0  (2 times, last at 30)",
    "    46        3        f  (3 times, last at 78)",
    "5 whole, 0 incomplete",
  ]
}

test "with no data wire, all words are the same" with scenarios {
  expect word_rows(bursts(["0".repeat(24)]) + quiet(), "--fold")
    == ["    14  (3 times, last at 78)", "3 whole, 0 incomplete"]
}

test "a frame's row keeps words from folding" with scenarios {
  c7 = sent("11000111")
  cable = idle() + sent("01010000") + c7 + c7 + c7 + idle() + c7 + c7 + idle() + c7 + idle()
  expect word_rows(cable, "--fold --select 2") == [
    "    12  frame 1: 32 bits, to sample 139",
    "    14       50",
    "    46       c7  (3 times, last at 110)",
    "   152  frame 2: 16 bits, to sample 215",
    "   154       c7  (2 times, last at 186)",
    "   228  frame 3: 8 bits, to sample 259",
    "   230       c7",
    "7 whole, 0 incomplete",
    "3 frames, 0 bits outside",
  ]
}

test "a word with a glitch isn't folded, and its fault is as before" with scenarios {
  cable = flipped(quiet(16) + sent("1100".repeat(5), 4) + quiet(16), data_wire, [90])
  expect word_rows(cable, "--fold --bits 4") == [
    "    20        c  (2 times, last at 52)",
    "    84        c  (glitch on wire 1)",
    "   116        c  (2 times, last at 148)",
    "5 whole, 0 incomplete",
  ]

  expect fault_lines(cable, "--fold --bits 4") == fault_lines(cable, "--bits 4")
}

test "a glitch between two words doesn't keep them apart" with scenarios {
  cable = flipped(quiet(16) + sent("0000".repeat(3), 4) + quiet(16), data_wire, [49])
  expect word_rows(cable, "--fold --bits 4")
    == ["    20        0  (3 times, last at 84)", "3 whole, 0 incomplete"]
}

test "marked words fold only with each other, and incomplete ones never do" with scenarios {
  cable = bursts(["1111", "11111", "1", "1111", "1111"])
  expect word_rows(cable, "--fold --clock 0 --bits 2") == [
    "    14        3  (2 times, last at 22)",
    "    42        3  (2 times, last at 50)  (may be out of step)",
    "    58  incomplete: 1 of 2 bits, 1 on wire 1",
    "    74  incomplete: 1 of 2 bits, 1 on wire 1",
    "    90        3  (2 times, last at 98)  (may be out of step)",
    "   118        3  (2 times, last at 126)",
    "8 whole, 2 incomplete",
  ]
}

test "a folded row's numbers have no commas" with scenarios {
  expect word_rows(bursts(["1".repeat(1000)]), "--fold --bits 1")
    == ["    14        1  (1000 times, last at 4010)", "1000 whole, 0 incomplete"]
}

test "any recording gets a report, whatever the options" (
  bytes: List<u8>,
  stretch: u8,
  bits: WordSize,
  limits: (Size?, Size?),
  has_select: Bool,
  folds: Bool,
) with scenarios {
  var input = List<u8>(), arguments = "in --clock 0 --bits {bits}"
  for byte in bytes.first_items(40) {
    for _ in 0..=stretch % 9 { input.put_le16(byte % 8) }
  }

  if has_select { arguments.add(" --select 2") }
  if folds { arguments.add(" --fold") }
  if limits.0 is some(pause) { arguments.add(" --pause {pause}") }
  if limits.1 is some(glitch) { arguments.add(" --glitch {glitch}") }
  with_recording(input, () => {
    outcome = run_command(arguments)
    expect outcome.exit_code == 0 and outcome.stderr == ""
    expect input.is_empty() or outcome.stdout.contains("\nFAULTS\n")
  })
}
