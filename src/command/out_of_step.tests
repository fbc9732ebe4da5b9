// Tests which words are marked as maybe out of step, without a select wire.
import server/scenarios
import /src/main { word_rows }
import ./cables { bursts, data_wire, flipped, quiet, sent }

test "the words on both sides of a stall are marked" with scenarios {
  // The instrument sent 50, d6 and 11, and stalled after three bits of d6.
  expect word_rows(bursts(["01010000110", "1011000010001001"])) == [
    "    14       50  (may be out of step)",
    "    46  incomplete: 3 of 8 bits, 110 on wire 1",
    "    70       b0  (may be out of step)",
    "   102       89  (may be out of step)",
    "3 whole, 1 incomplete",
  ]
}

test "the marks reach one burst past an incomplete word, and none before its own" with scenarios {
  cable =
    bursts(["0101000011000111", "01010000110", "101100001000100100010", "11000101", "11000100"])
  expect word_rows(cable + quiet()) == [
    "    14       50",
    "    46       c7",
    "    90       50  (may be out of step)",
    "   122  incomplete: 3 of 8 bits, 110 on wire 1",
    "   146       b0  (may be out of step)",
    "   178       89  (may be out of step)",
    "   210  incomplete: 5 of 8 bits, 00010 on wire 1",
    "   242       c5  (may be out of step)",
    "   286       c4",
    "7 whole, 2 incomplete",
  ]
}

test "a burst with no whole word still marks the next" with scenarios {
  expect word_rows(bursts(["10", "10010111", "00"]) + quiet(), "--bits 4") == [
    "    14  incomplete: 2 of 4 bits, 10 on wire 1",
    "    34        9  (may be out of step)",
    "    50        7  (may be out of step)",
    "    78  incomplete: 2 of 4 bits, 00 on wire 1",
    "2 whole, 2 incomplete",
  ]
}

test "the recording's beginning or ending in mid-burst marks nothing" with scenarios {
  expect word_rows(sent("1010010111"), "--bits 4") == [
    "(The recording may begin in mid-word, so words before the first pause may be out of step.)",
    "     2        a",
    "    18        5",
    "    34  incomplete: 2 of 4 bits, 11 on wire 1",
    "2 whole, 1 incomplete",
  ]
}

test "the out-of-step mark comes after a glitch's" with scenarios {
  cable = flipped(quiet(20) + sent("110000101", 4) + quiet(20) + sent("100001", 4), data_wire, [62])
  expect word_rows(cable, "--bits 4 --lsb-first") == [
    "    24        3  (may be out of step)",
    "    56        4  (glitch on wire 1)  (may be out of step)",
    "    88  incomplete: 1 of 4 bits, 1 on wire 1",
    "   116        1  (may be out of step)",
    "   148  incomplete: 2 of 4 bits, 01 on wire 1",
    "3 whole, 2 incomplete",
  ]
}

test "a fast instrument's short pauses begin and end the out-of-step marks" with scenarios {
  fast = [sent("100111"), sent("0110"), sent("0111")].join(quiet(10))
  cable = quiet(30) + sent("1010010111000011", 8) + quiet(30) + fast + quiet(30)
  expect word_rows(cable, "--bits 4 --glitch 1") == [
    "    38        a",
    "   102        5",
    "   166        c",
    "   230        3",
    "   318        9  (may be out of step)",
    "   334  incomplete: 2 of 4 bits, 11 on wire 1",
    "   352        6  (may be out of step)",
    "   378        7",
    "7 whole, 1 incomplete",
  ]
}
