// Tests the words that the command shows, and where pauses cut them.
import server/scenarios { run_command }
import /src/main { report_on, with_recording, word_rows }
import ./cables { as_text, bursts, data_wire, flipped, inverted, quiet, sent, three_nibbles }

test "the words are listed, and an incomplete one has no value" with scenarios {
  with_recording(three_nibbles(), () => {
    expect run_command("in --bits 4").stdout.contains("""
      Clock:   wire 0 (suggested)
      Data:    wire 1
      Word:    4 bits at rising edges, highest first, shown in hex
      Pause:   more than 6 samples between those edges
      Glitch:  a pulse of up to 1 sample

      WORDS
      sample   wire 1
           8        b
          30  incomplete: 2 of 4 bits, 10 on wire 1
          44        2  (may be out of step)
      2 whole, 1 incomplete
      """)
  })
}

test "the options change how words are read" with scenarios {
  with_recording(three_nibbles(), () => {
    expect run_command("in -b 4 --lsb-first").stdout.contains("\n     8        d\n")
    expect run_command("in -b 4 --edge falling").stdout.contains("\n    10        6\n")
    expect run_command("in -b 10 --pause 10").stdout.contains("\n     8      2e2\n")
    expect run_command("in -b 4 -d 1 -d 15").stdout.contains("\n     8        b        0\n")
  })
}

test "a pause cuts a word short, though a slower instrument uses the clock more" with scenarios {
  (slow, fast) = (sent("00000000", 7), sent("00") + quiet(16) + sent("00"))
  cable = inverted(quiet(30) + slow + quiet(30) + fast + quiet(30), data_wire)
  with_recording(cable, () => {
    expect run_command("in --bits 4 --data 1").stdout.contains("""
      sample   wire 1
          37        f
          93        f
         174  incomplete: 2 of 4 bits, 11 on wire 1
         198  incomplete: 2 of 4 bits, 11 on wire 1
      2 whole, 2 incomplete
      """)
    expect run_command("in").stdout.contains("edges, or than 3 times the gap before or after\n")

    // A gap that the user allows is never a pause.
    expect run_command("in --bits 4 --pause 21").stdout.contains("\n3 whole, 0 incomplete\n")
  })
}

test "a longer --pause reads through a stall" with scenarios {
  cable = quiet() + bursts(["01010000110", "101100001000100100010"]) + quiet(24)
  expect word_rows(cable, "--pause 20") == [
    "    26       50",
    "    58       d6",
    "   102       11",
    "   134       22",
    "4 whole, 0 incomplete",
  ]
}

test "there's a warning if the recording may have begun in mid-word" with scenarios {
  // A pause is more than 6 samples, and the first edge is at sample 6 or 7.
  cut = each(1, 2)
  with_recording(three_nibbles()[2 * cut..], () => {
    expect run_command("in").stdout.contains("may begin in mid-word") == (cut == 2)
  })
}

test "a recording that ends in half a sample still has its words" with scenarios {
  cable = as_text(quiet() + sent("0101000011000111") + quiet()) + ['0']
  expect report_on(cable, "") == """
    88 samples

    wire  changes  glitches  cycle  steady
       0       32         0      4    100%
       1        8         0     20     50%
    Always low: wires 2, 3, 6, 7, 8, 9, 10, 11, 12, 14, 15
    Always high: wires 4, 5, 13

    Clock:   wire 0 (suggested)
    Data:    wire 1
    Word:    8 bits at rising edges, highest first, shown in hex
    Pause:   more than 6 samples between those edges
    Glitch:  a pulse of up to 1 sample

    WORDS
    sample   wire 1
        14       50
        46       c7
    2 whole, 0 incomplete

    FAULTS
    None

    """
}

test "words of 64 bits get wider columns" with scenarios {
  message = sent(u64(0x0123_4567_89ab_cdef).to_radix(2, 64))
  first_and_last_bits: List<Size> = [0, 1, 2, 3, 252, 253, 254, 255]
  cable = as_text(quiet() + flipped(message, 3, first_and_last_bits) + quiet())
  expect report_on(cable, "--bits 64") == """
    280 samples

    wire  changes  glitches  cycle  steady
       0      128         0      4    100%
       1       32         0     12     42%
       3        4         0    252       -
    Always low: wires 2, 6, 7, 8, 9, 10, 11, 12, 14, 15
    Always high: wires 4, 5, 13

    Clock:   wire 0 (suggested)
    Data:    wires 1, 3
    Word:    64 bits at rising edges, highest first, shown in hex
    Pause:   more than 6 samples between those edges
    Glitch:  a pulse of up to 1 sample

    WORDS
    sample            wire 1            wire 3
        14  0123456789abcdef  8000000000000001
    1 whole, 0 incomplete

    FAULTS
    None

    """
}
