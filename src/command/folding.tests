// Tests --fold.
import server/scenarios
import /src/main { fault_lines, report_on, word_rows }
import ./cables { as_text, bursts, data_wire, flipped, idle, quiet, sent, with_select_high }

test "--fold shows a word that repeats in one row" with scenarios {
  cable = bursts(["1".repeat(32) + "01010000" + "1".repeat(16)]) + quiet()
  expect word_rows(cable, "--fold") == [
    "    14       ff  (4 times, last at 110)",
    "   142       50",
    "   174       ff  (2 times, last at 206)",
    "7 whole, 0 incomplete",
  ]
}

test "without --fold, each repeat has its row" with scenarios {
  expect word_rows(bursts(["11000111".repeat(3)]) + quiet())
    == ["    14       c7", "    46       c7", "    78       c7", "3 whole, 0 incomplete"]
}

test "words fold across any wait, but longer patterns don't" with scenarios {
  cable = bursts(["11000111", "11000111"]) + quiet(60) + sent("1100011101010000".repeat(2))
  expect word_rows(cable + quiet(), "--fold") == [
    "    14       c7  (3 times, last at 150)",
    "   182       50",
    "   214       c7",
    "   246       50",
    "6 whole, 0 incomplete",
  ]
}

test "words fold only if they're the same on every data wire" with scenarios {
  // With no --select, wire 2 is data.
  cable = quiet() + sent("1100".repeat(2)) + with_select_high(sent("1100".repeat(3))) + quiet()
  expect word_rows(cable, "--fold --bits 4 --lsb-first") == [
    "    14        3        0  (2 times, last at 30)",
    "    46        3        f  (3 times, last at 78)",
    "5 whole, 0 incomplete",
  ]
}

test "with no data wire, all words are the same" with scenarios {
  expect word_rows(bursts(["0".repeat(24)]) + quiet(), "--fold")
    == ["    14  (3 times, last at 78)", "3 whole, 0 incomplete"]
}

test "a frame's row keeps words from folding" with scenarios {
  c7 = sent("11000111")
  cable = idle() + sent("01010000") + c7 + c7 + c7 + idle() + c7 + c7 + idle() + c7 + idle()
  expect word_rows(cable, "--fold --select 2") == [
    "    12  frame 1: 32 bits, to sample 139",
    "    14       50",
    "    46       c7  (3 times, last at 110)",
    "   152  frame 2: 16 bits, to sample 215",
    "   154       c7  (2 times, last at 186)",
    "   228  frame 3: 8 bits, to sample 259",
    "   230       c7",
    "7 whole, 0 incomplete",
    "3 frames, 0 bits outside",
  ]
}

test "a word with a glitch isn't folded, and --fold doesn't change its fault" with scenarios {
  cable = flipped(quiet(16) + sent("1100".repeat(5), 4) + quiet(16), data_wire, [90])
  expect word_rows(cable, "--fold --bits 4") == [
    "    20        c  (2 times, last at 52)",
    "    84        c  (glitch on wire 1)",
    "   116        c  (2 times, last at 148)",
    "5 whole, 0 incomplete",
  ]

  expect fault_lines(cable, "--fold --bits 4") == fault_lines(cable, "--bits 4")
}

test "a glitch between two words doesn't keep them apart" with scenarios {
  cable = flipped(quiet(16) + sent("0000".repeat(3), 4) + quiet(16), data_wire, [49])
  expect word_rows(cable, "--fold --bits 4")
    == ["    20        0  (3 times, last at 84)", "3 whole, 0 incomplete"]
}

test "marked words fold only with each other, and incomplete ones never do" with scenarios {
  cable = bursts(["1111", "11111", "1", "1111", "1111"])
  expect word_rows(cable, "--fold --clock 0 --bits 2") == [
    "    14        3  (2 times, last at 22)",
    "    42        3  (2 times, last at 50)  (may be out of step)",
    "    58  incomplete: 1 of 2 bits, 1 on wire 1",
    "    74  incomplete: 1 of 2 bits, 1 on wire 1",
    "    90        3  (2 times, last at 98)  (may be out of step)",
    "   118        3  (2 times, last at 126)",
    "8 whole, 2 incomplete",
  ]
}

test "a folded row's numbers have no commas" with scenarios {
  expect word_rows(bursts(["1".repeat(1000)]), "--fold --bits 1")
    == ["    14        1  (1000 times, last at 4010)", "1000 whole, 0 incomplete"]
}

test "words of three digits fold, with the mark after their count" with scenarios {
  twice = "101010111100".repeat(2)
  cable = as_text(bursts([twice, twice + "1"]) + quiet())
  expect report_on(cable, "--fold --bits 12").lines() == [
    `232 samples`,
    "",
    `wire  changes  glitches  cycle  steady`,
    `   0       98         0      4     95%`,
    `   1       34         0      8     53%`,
    `Always low: wires 2, 3, 6, 7, 8, 9, 10, 11, 12, 14, 15`,
    `Always high: wires 4, 5, 13`,
    "",
    `Clock:   wire 0 (suggested)`,
    `Data:    wire 1`,
    `Word:    12 bits at rising edges, highest first, shown in hex`,
    `Pause:   more than 6 samples between those edges`,
    `Glitch:  a pulse of up to 1 sample`,
    "",
    `WORDS`,
    `sample   wire 1`,
    `    14      abc  (2 times, last at 62)`,
    `   122      abc  (2 times, last at 170)  (may be out of step)`,
    `   218  incomplete: 1 of 12 bits, 1 on wire 1`,
    `4 whole, 1 incomplete`,
    "",
    `FAULTS`,
    `In a waveform: _ low, - high, / rises, \ falls, # changes more than once, ^ the fault`,
    "",
    `1. Incomplete word at sample 218: 1 bit, and then a pause`,
    `  It follows 2 whole words in the same burst, which may be out of step.`,
    `  samples 168 to 231, 1 to a column`,
    `  clock 0   \_/-\_/-\_/-\_/-\_/-\_/-\_/-\_/-\_/-\_/-\_/-\_/-\_/-\___________`,
    `  data 1    /---\___/---\___/---\___/---------------\_______/---\___________`,
    `                                                              ^`,
  ]
}
