// Tests what the command says about the clock.
import server/scenarios { run_command }
import /src/helpers { bytes_of }
import /src/main { report_on, with_recording }
import ./cables { as_text, idle, quiet, sent, with_clock_copied }

test "the report says how the clock was chosen" with scenarios {
  with_recording(bytes_of(["________________", "__--__--__--__--"]), () => {
    expect run_command("in").stdout.contains("   1        7         0      4    100%\n")
    expect run_command("in").stdout.contains("wire 1 (suggested)")
    expect run_command("in --clock 0").stdout.contains("wire 0 (though wire 1 looks more like one)")
    expect run_command("in --ignore 1").stdout.contains("no wire that's left looks like one")
    expect run_command("in --ignore 1 --clock 0").stdout.contains("it doesn't look like one")
  })
}

// Each is a frame with 50 c7.
fn four_messages() -> List<u8> {
  as_text((idle(40) + sent("0101000011000111")).repeat(4) + idle(40))
}

test "a select wire that's named as the clock isn't called suggested" with scenarios {
  report = report_on(four_messages(), "--clock 2 --ignore 1 --edge rising --bits 4 --data 3")
  expect report.contains("""
    Clock:   wire 2 (though wire 0 looks more like one)
    Data:    wire 3
    Word:    4 bits at rising edges, highest first, shown in hex
    Pause:   more than 156 samples between those edges
    Glitch:  a pulse of up to 10 samples
    Wire 0's glitches are steady. If it's the clock, add --glitch 0
    """)
}

test "the report says if the only wires like a clock have other roles" with scenarios {
  expect report_on(four_messages(), each("--select 2 --data 0", "-i 0 -i 2")).contains(
    "\nClock:   no wire that's left looks like one. To read words, name it with --clock\n"
  )
}

test "the select wire is never the clock, and is named even if there's none" with scenarios {
  (cycle, no_wire) = each(("__--", "no wire that's left"), ("_-", "no wire"))
  with_recording(bytes_of([cycle.repeat(17)]), () => {
    expect run_command("in -s 0 --select-high").stdout.contains("""
      Clock:   {no_wire} looks like one. To read words, name it with --clock
      Select:  wire 0, active high
      Glitch:  a pulse of up to 1 sample

      FAULTS
      """)
  })
}

test "the second of two identical clocks gets no remark" with scenarios {
  cable = as_text(with_clock_copied(quiet() + sent("0101000011000111") + quiet(), to: 3))
  expect report_on(cable, "--clock 3 --data 1").contains("\nClock:   wire 3\n")
}

test "a named clock that's steady only at its own glitch limit gets no remark" with scenarios {
  clean = "_".repeat(24) + "-".repeat(24)
  spiked = "_".repeat(8) + "--" + clean[10..]
  cable = bytes_of([(clean + clean + spiked).repeat(6) + clean + clean])
  expect report_on(cable, "").contains("\nClock:   no wire looks like one.")
  expect report_on(cable, "--clock 0").contains("\nClock:   wire 0\n")
}

test "a clock whose pulses pass for glitches is pointed out" with scenarios {
  with_recording(bytes_of([each("_-", "__-", "_______-").repeat(17)]), () => {
    hint = "Wire 0's glitches are steady. If it's the clock, add --glitch 0\n"
    expect run_command("in").stdout.contains(hint)

    retried = run_command("in --glitch 0").stdout
    expect retried.contains("wire 0 (suggested)") and not retried.contains(hint)
  })
}

test "a clock with pulses of one sample is missed, but gets a hint" with scenarios {
  cable = as_text(quiet() + sent("0101000011000111", 1) + quiet())
  expect report_on(cable, "").lines() == [
    `56 samples`,
    "",
    `wire  changes  glitches  cycle  steady`,
    `   0       32         1      -       -`,
    `   1        8         0     10     50%`,
    `Always low: wires 2, 3, 6, 7, 8, 9, 10, 11, 12, 14, 15`,
    `Always high: wires 4, 5, 13`,
    "",
    `Clock:   wire 1 (suggested)`,
    `Data:    wire 0`,
    `Word:    8 bits at rising edges, highest first, shown in hex`,
    `Pause:   more than 15 samples between those edges`,
    `Glitch:  a pulse of up to 1 sample`,
    `Wire 0's glitches are steady. If it's the clock, add --glitch 0`,
    "",
    `WORDS`,
    `sample   wire 0`,
    `(The recording may begin in mid-word, so words before the first pause may be out of step.)`,
    `    14  incomplete: 4 of 8 bits, 0000 on wire 0  (glitch on wire 0)`,
    `0 whole, 1 incomplete`,
    "",
    `FAULTS`,
    `In a waveform: _ low, - high, / rises, \ falls, # changes more than once, ^ the fault`,
    "",
    `1. Glitch on wire 0 at sample 13: 32 changes within 31 samples`,
    `  samples 0 to 55, 1 to a column`,
    `  data 0    _____________/\/\/\/\/\/\/\/\/\/\/\/\/\/\/\/\___________`,
    `  clock 1   ______________/-\_/-\_______/---\_____/-----\___________`,
    `                         ^^^^^^^^^^^^^^^^^^^^^^^^^^^^^^^^`,
    "",
    `2. Incomplete word at sample 14: 4 bits, and then a pause`,
    `  samples 0 to 55, 1 to a column`,
    `  data 0    _____________/\/\/\/\/\/\/\/\/\/\/\/\/\/\/\/\___________`,
    `  clock 1   ______________/-\_/-\_______/---\_____/-----\___________`,
    `                          ^^^^^^^^^^^^^^^^^^^^^^^^^`,
  ]
}

test "a clock with pulses of one sample is read with --glitch 0" with scenarios {
  cable = as_text(quiet() + sent("0101000011000111", 1) + quiet())
  expect report_on(cable, "--glitch 0") == """
    56 samples

    wire  changes  glitches  cycle  steady
       0       32         0      2    100%
       1        8         0     10     50%
    Always low: wires 2, 3, 6, 7, 8, 9, 10, 11, 12, 14, 15
    Always high: wires 4, 5, 13

    Clock:   wire 0 (suggested)
    Data:    wire 1
    Word:    8 bits at rising edges, highest first, shown in hex
    Pause:   more than 3 samples between those edges
    Glitch:  not looked for

    WORDS
    sample   wire 1
        13       50
        29       c7
    2 whole, 0 incomplete

    FAULTS
    None

    """
}
