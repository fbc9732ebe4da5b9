// Tests which edge the command reads the data at.
import server/scenarios
import /src/main { report_on, word_rows }
import ./cables {
  as_text, clock_wire, data_wire, flipped, idle, inverted, quiet, sent, with_select_high,
}

test "data that sometimes changes a sample before the rising edge is read at the falling one"
    with scenarios {
  // The data falls a sample early after bits 2 and 10.
  message = flipped(sent("0101000011000111", 8), data_wire, [2, 10].map(bit => Size(16 * bit - 1)))
  cable = as_text(inverted((quiet(40) + message).repeat(2) + quiet(40), clock_wire))
  expect report_on(cable, "").contains("8 bits at falling edges")
  expect word_rows(cable) == [
    "    48       50",
    "   176       c7",
    "   344       50",
    "   472       c7",
    "4 whole, 0 incomplete",
  ]
}

test "data that mostly changes a sample before the falling edge is read at the rising one"
    with scenarios {
  // Only the change after bit 3 is on time.
  early = [1, 2, 4, 8, 10, 13, 16].map(bit => Size(16 * bit - 1))
  message = flipped(sent("0101000011000111", 8), data_wire, early)
  cable = as_text((quiet(40) + message).repeat(2) + quiet(40))
  expect report_on(cable, "").contains("8 bits at rising edges")
  expect word_rows(cable) == [
    "    48       50",
    "   176       c7",
    "   344       50",
    "   472       c7",
    "4 whole, 0 incomplete",
  ]
}

test "a stuck instrument is read where its data is still, and not where it lets go" with scenarios {
  ones = as_text(inverted((quiet(40) + sent("11111111", 8)).repeat(4) + quiet(40), clock_wire))
  (cable, value) = each((ones, "ff"), (inverted(ones, data_wire), "00"))
  expect report_on(cable, "--fold").contains("8 bits at falling edges")
  expect word_rows(cable, "--fold")
    == ["    48       {value}  (4 times, last at 552)", "4 whole, 0 incomplete"]
}

test "another instrument's data doesn't choose the selected one's edge" with scenarios {
  other_words = each(4, 5)
  other = with_select_high(inverted(sent("01010101".repeat(other_words)), clock_wire))
  cable = as_text(idle() + sent("0101000011000111") + quiet(2) + idle() + other + idle())
  expect word_rows(cable, "--select 2") == [
    "    12  frame 1: 16 bits, to sample 77",
    "    14       50",
    "    46       c7",
    "2 whole, 0 incomplete",
    "1 frame, {8 * other_words} bits outside",
  ]
}

test "a single data change before a burst chooses the edge" with scenarios {
  stays_high = sent("11111111", 8) + inverted(quiet(40), data_wire)
  cable = as_text(inverted(quiet(40) + stays_high, clock_wire))
  expect report_on(cable, "") == """
    208 samples

    wire  changes  glitches  cycle  steady
       0       16         0     16    100%
       1        1         0      -       -
    Always low: wires 2, 3, 6, 7, 8, 9, 10, 11, 12, 14, 15
    Always high: wires 4, 5, 13

    Clock:   wire 0 (suggested)
    Data:    wire 1
    Word:    8 bits at falling edges, highest first, shown in hex
    Pause:   more than 24 samples between those edges
    Glitch:  a pulse of up to 2 samples

    WORDS
    sample   wire 1
        48       ff
    1 whole, 0 incomplete

    FAULTS
    None

    """
}
