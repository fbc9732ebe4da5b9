// Tests the words that the command shows, and where pauses cut them.
import server/scenarios { run_command }
import /src/main { with_recording, word_rows }
import ./cables { bursts, data_wire, inverted, quiet, sent, three_nibbles }

test "the words are listed, and an incomplete one has no value" with scenarios {
  with_recording(three_nibbles(), () => {
    expect run_command("in --bits 4").stdout.contains("""
      Clock:   wire 0 (suggested)
      Data:    wire 1
      Word:    4 bits at rising edges, highest first, shown in hex
      Pause:   more than 6 samples between those edges
      Glitch:  a pulse of up to 1 sample

      WORDS
      sample   wire 1
           8        b
          30  incomplete: 2 of 4 bits, 10 on wire 1
          44        2  (may be out of step)
      2 whole, 1 incomplete
      """)
  })
}

test "the options change how words are read" with scenarios {
  with_recording(three_nibbles(), () => {
    expect run_command("in -b 4 --lsb-first").stdout.contains("\n     8        d\n")
    expect run_command("in -b 4 --edge falling").stdout.contains("\n    10        6\n")
    expect run_command("in -b 10 --pause 10").stdout.contains("\n     8      2e2\n")
    expect run_command("in -b 4 -d 1 -d 15").stdout.contains("\n     8        b        0\n")
  })
}

test "a pause cuts a word short, though a slower instrument uses the clock more" with scenarios {
  (slow, fast) = (sent("00000000", 7), sent("00") + quiet(16) + sent("00"))
  cable = inverted(quiet(30) + slow + quiet(30) + fast + quiet(30), data_wire)
  with_recording(cable, () => {
    expect run_command("in --bits 4 --data 1").stdout.contains("""
      sample   wire 1
          37        f
          93        f
         174  incomplete: 2 of 4 bits, 11 on wire 1
         198  incomplete: 2 of 4 bits, 11 on wire 1
      2 whole, 2 incomplete
      """)
    expect run_command("in").stdout.contains("edges, or than 3 times the gap before or after\n")

    // A gap that the user allows is never a pause.
    expect run_command("in --bits 4 --pause 21").stdout.contains("\n3 whole, 0 incomplete\n")
  })
}

test "a longer --pause reads through a stall" with scenarios {
  cable = quiet() + bursts(["01010000110", "101100001000100100010"]) + quiet(24)
  expect word_rows(cable, "--pause 20") == [
    "    26       50",
    "    58       d6",
    "   102       11",
    "   134       22",
    "4 whole, 0 incomplete",
  ]
}

test "there's a warning if the recording may have begun in mid-word" with scenarios {
  // A pause is more than 6 samples, and the first edge is at sample 6 or 7.
  cut = each(1, 2)
  with_recording(three_nibbles()[2 * cut..], () => {
    expect run_command("in").stdout.contains("may begin in mid-word") == (cut == 2)
  })
}
