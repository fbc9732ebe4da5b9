// Tests reading words by a select wire.
import server/scenarios { run_command }
import /src/main { fault_lines, report_on, with_recording, word_rows }
import ./cables { as_text, flipped, idle, quiet, select_wire, sent, with_select_high }

test "with a select wire, there are pauses only if --pause is given" with scenarios {
  with_recording(idle() + sent("0101") + quiet() + sent("0000") + idle(), () => {
    expect run_command("in --select 2").stdout.contains("""
      Clock:   wire 0 (suggested)
      Select:  wire 2, active low
      Data:    wire 1
      Word:    8 bits at rising edges, highest first, shown in hex
      Pause:   none within a frame
      Glitch:  a pulse of up to 1 sample
      """)
    expect run_command("in -s 2").stdout.contains("\n1 whole, 0 incomplete\n")

    paused = run_command("in -s 2 --pause 6").stdout
    expect paused.contains("\nPause:   more than 6 samples between those edges\n")
    expect paused.contains("\n0 whole, 2 incomplete\n")
  })
}

test "a frame's end cuts a word however long the wait, unless it's the recording's" with scenarios {
  (rest, ending) = each(
    (idle(1), "the frame ends"),
    (quiet() + idle(), "the frame ends"),
    (quiet() + idle() + sent("1"), "the frame ends"),
    (quiet(4), "the recording ends"),
    (quiet(5), "a pause"),
  )
  report = report_on(idle() + sent("010") + rest, "-c 0 -s 2 --pause 6")
  expect report.contains("1. Incomplete word at sample 14: 3 bits, and then {ending}\n")
}

test "a frame reads through a stall, and another instrument's bits make no words" with scenarios {
  frame = sent("01010000110") + quiet() + sent("1011000010001") + quiet(2)
  cable = idle() + frame + idle() + with_select_high(sent("11111111")) + idle()
  expect word_rows(cable, "--select 2") == [
    "    12  frame 1: 24 bits, to sample 121",
    "    14       50",
    "    46       d6",
    "    90       11",
    "3 whole, 0 incomplete",
    "1 frame, 8 bits outside",
  ]
}

test "a short message marks its own words, and doesn't spoil one close behind it" with scenarios {
  cable = idle() + sent("0101000011000") + idle(2) + sent("0101000011000111") + idle()
  expect word_rows(cable, "-s 2") == [
    "    12  frame 1: 13 bits, to sample 63",
    "    14       50  (may be out of step)",
    "    46  incomplete: 5 of 8 bits, 11000 on wire 1",
    "    66  frame 2: 16 bits, to sample 129",
    "    68       50",
    "   100       c7",
    "3 whole, 1 incomplete",
    "2 frames, 0 bits outside",
  ]

  expect fault_lines(cable, "-s 2") == [
    `1. Incomplete word at sample 46: 5 bits, and then the frame ends`,
    `  It follows 1 whole word in the same burst, which may be out of step.`,
    `  samples 23 to 86, 1 to a column`,
    `  clock 0   -\_/-\_/-\_/-\_/-\_/-\_/-\_/-\_/-\_/-\_/-\___/-\_/-\_/-\_/-\_/-\`,
    `  data 1    _/---\_______________/-------\_________________/---\___/---\____`,
    `  select 2  _________________________________________/-\____________________`,
    `                                   ^^^^^^^^^^^^^^^^^`,
  ]
}

test "a frame at sample 0 is marked, one at the end isn't, and an empty one is drawn"
    with scenarios {
  cable = with_select_high(sent("1010"))
    + quiet()
    + idle(6)
    + quiet()
    + with_select_high(sent("01011"))
    + idle(20)
  expect word_rows(cable, "--select 2 --select-high --bits 4") == [
    "     0  frame 1: 4 bits, to sample 15",
    "     2        a  (may be out of step)",
    "    28  frame 2: 0 bits, to sample 33",
    "    46  frame 3: 5 bits, to sample 85",
    "    48        5",
    "    64  incomplete: 1 of 4 bits, 1 on wire 1",
    "2 whole, 1 incomplete",
    "3 frames, 0 bits outside",
  ]

  expect fault_lines(cable, "--select 2 --select-high --bits 4") == [
    `1. Empty frame at sample 28: no bits in 6 samples`,
    `  samples 0 to 63, 1 to a column`,
    `  clock 0   __/-\_/-\_/-\_/-\_______________________________/-\_/-\_/-\_/-\_`,
    `  data 1    ----\___/---\_____________________________________/---\___/-----`,
    `  select 2  ----------------\___________/-----\___________/-----------------`,
    `                                        ^^^^^^^`,
    "",
    `2. Incomplete word at sample 64: 1 bit, and then the recording ends`,
    `  samples 22 to 85, 1 to a column`,
    `  clock 0   __________________________/-\_/-\_/-\_/-\_/-\___________________`,
    `  data 1    ____________________________/---\___/-------\___________________`,
    `  select 2  ______/-----\___________/---------------------------------------`,
    `                                                      ^`,
  ]
}

test "--pause cuts a word within a frame, and marks that frame alone" with scenarios {
  frame = sent("01010000110") + quiet() + sent("1011000010001") + quiet(2)
  cable = idle() + frame + idle() + sent("11000101") + idle()
  expect word_rows(cable, "--select 2 --pause 6") == [
    "    12  frame 1: 24 bits, to sample 121",
    "    14       50  (may be out of step)",
    "    46  incomplete: 3 of 8 bits, 110 on wire 1",
    "    70       b0  (may be out of step)",
    "   102  incomplete: 5 of 8 bits, 10001 on wire 1",
    "   134  frame 2: 8 bits, to sample 165",
    "   136       c5",
    "3 whole, 2 incomplete",
    "2 frames, 0 bits outside",
  ]

  expect fault_lines(cable, "--select 2 --pause 6") == [
    `1. Incomplete word at sample 46: 3 bits, and then a pause`,
    `  It follows 1 whole word in the same burst, which may be out of step.`,
    `  samples 19 to 82, 1 to a column`,
    `  clock 0   -\_/-\_/-\_/-\_/-\_/-\_/-\_/-\_/-\_/-\_____________/-\_/-\_/-\_/`,
    `  data 1    -\___/---\_______________/-------\_______________/---\___/------`,
    `  select 2  ________________________________________________________________`,
    `                                       ^^^^^^^^^`,
    "",
    `2. Incomplete word at sample 102: 5 bits, and then the frame ends`,
    `  It follows 1 whole word in the same burst, which may be out of step.`,
    `  samples 79 to 142, 1 to a column`,
    `  clock 0   -\_/-\_/-\_/-\_/-\_/-\_/-\_/-\_/-\_/-\_/-\_______________/-\_/-\`,
    `  data 1    -----\_______________/---\___________/---\_____________/-------\`,
    `  select 2  ___________________________________________/-----------\________`,
    `                                   ^^^^^^^^^^^^^^^^^`,
  ]
}

test "a glitch on the select wire marks a word, and doesn't end its frame" with scenarios {
  cable = flipped(idle() + sent("11000010", 4) + idle(), select_wire, [54])
  expect word_rows(cable, "--select 2 --bits 4 --lsb-first") == [
    "    12  frame 1: 8 bits, to sample 75",
    "    16        3",
    "    48        4  (glitch on wire 2)",
    "2 whole, 0 incomplete",
    "1 frame, 0 bits outside",
  ]

  expect fault_lines(cable, "--select 2 --bits 4 --lsb-first") == [
    `1. Glitch on wire 2 at sample 54: a pulse of 1 sample`,
    `  samples 23 to 86, 1 to a column`,
    `  clock 0   _/---\___/---\___/---\___/---\___/---\___/---\___/---\__________`,
    `  data 1    -----\_______________________________/-------\__________________`,
    `  select 2  _______________________________/\____________________/----------`,
    `                                           ^^`,
  ]
}

test "an edge at the sample where a frame starts is in it, and one where it ends isn't"
    with scenarios {
  running = sent("11110010110111")
  cable = with_select_high(running[..2 * 14])
    + running[2 * 14..2 * 46]
    + with_select_high(running[2 * 46..])
  expect word_rows(cable, "--select 2 --bits 4") == [
    "    14  frame 1: 8 bits, to sample 45",
    "    14        9",
    "    30        6",
    "2 whole, 0 incomplete",
    "1 frame, 6 bits outside",
  ]
}

test "if the select wire is never active, every bit is outside" with scenarios {
  cable = quiet() + sent("01010000") + quiet()
  expect word_rows(cable, "--select 3 --select-high")
    == ["0 whole, 0 incomplete", "0 frames, 8 bits outside"]
}

test "a frame's numbers have no commas, and one bit is singular" with scenarios {
  cable = with_select_high(sent("1")) + sent("1") + idle() + sent("1".repeat(1000))
  rows = word_rows(cable, "-s 2 -b 1")
  expect rows[0] == "     4  frame 1: 1 bit, to sample 7"
  expect rows[2] == "    20  frame 2: 1000 bits, to sample 4019"
  expect rows.last() == "2 frames, 1 bit outside"
}

test "an empty frame's length has commas, and one at the end is no fault" with scenarios {
  cable = as_text(idle() + sent("01010000") + idle() + quiet(1200) + idle() + quiet())
  expect report_on(cable, "--select 2").lines() == [
    `1,280 samples`,
    "",
    `wire  changes  glitches  cycle  steady`,
    `   0       16         0      4    100%`,
    `   1        4         0      8       -`,
    `   2        5         0   1212       -`,
    `Always low: wires 3, 6, 7, 8, 9, 10, 11, 12, 14, 15`,
    `Always high: wires 4, 5, 13`,
    "",
    `Clock:   wire 0 (suggested)`,
    `Select:  wire 2, active low`,
    `Data:    wire 1`,
    `Word:    8 bits at rising edges, highest first, shown in hex`,
    `Pause:   none within a frame`,
    `Glitch:  a pulse of up to 1 sample`,
    "",
    `WORDS`,
    `sample   wire 1`,
    `    12  frame 1: 8 bits, to sample 43`,
    `    14       50`,
    `    56  frame 2: 0 bits, to sample 1255`,
    `  1268  frame 3: 0 bits, to sample 1279`,
    `1 whole, 0 incomplete`,
    `3 frames, 0 bits outside`,
    "",
    `FAULTS`,
    `In a waveform: _ low, - high, / rises, \ falls, # changes more than once, ^ the fault`,
    "",
    `1. Empty frame at sample 56: no bits in 1,200 samples`,
    `  samples 0 to 1279, 20 to a column`,
    `  clock 0   ###_____________________________________________________________`,
    `  data 1    /#______________________________________________________________`,
    `  select 2  \_#___________________________________________________________/\`,
    `              ^^^^^^^^^^^^^^^^^^^^^^^^^^^^^^^^^^^^^^^^^^^^^^^^^^^^^^^^^^^^^`,
  ]
}
