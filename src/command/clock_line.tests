// Tests what the command says about the clock.
import server/scenarios { run_command }
import /src/helpers { bytes_of }
import /src/main { report_on, with_recording }
import ./cables { as_text, idle, quiet, sent, with_clock_copied }

test "the report says how the clock was chosen" with scenarios {
  with_recording(bytes_of(["________________", "__--__--__--__--"]), () => {
    expect run_command("in").stdout.contains("   1        7         0      4    100%\n")
    expect run_command("in").stdout.contains("wire 1 (suggested)")
    expect run_command("in --clock 0").stdout.contains("wire 0 (though wire 1 looks more like one)")
    expect run_command("in --ignore 1").stdout.contains("no wire that's left looks like one")
    expect run_command("in --ignore 1 --clock 0").stdout.contains("it doesn't look like one")
  })
}

// Each is a frame with 50 c7.
fn four_messages() -> List<u8> {
  as_text((idle(40) + sent("0101000011000111")).repeat(4) + idle(40))
}

test "a select wire that's named as the clock isn't called suggested" with scenarios {
  report = report_on(four_messages(), "--clock 2 --ignore 1 --edge rising --bits 4 --data 3")
  expect report.contains("""
    Clock:   wire 2 (though wire 0 looks more like one)
    Data:    wire 3
    Word:    4 bits at rising edges, highest first, shown in hex
    Pause:   more than 156 samples between those edges
    Glitch:  a pulse of up to 10 samples
    Wire 0's glitches are steady. If it's the clock, add --glitch 0
    """)
}

test "the report says if the only wires like a clock have other roles" with scenarios {
  expect report_on(four_messages(), each("--select 2 --data 0", "-i 0 -i 2")).contains(
    "\nClock:   no wire that's left looks like one. To read words, name it with --clock\n"
  )
}

test "the select wire is never the clock, and is named even if there's none" with scenarios {
  (cycle, no_wire) = each(("__--", "no wire that's left"), ("_-", "no wire"))
  with_recording(bytes_of([cycle.repeat(17)]), () => {
    expect run_command("in -s 0 --select-high").stdout.contains("""
      Clock:   {no_wire} looks like one. To read words, name it with --clock
      Select:  wire 0, active high
      Glitch:  a pulse of up to 1 sample

      FAULTS
      """)
  })
}

test "the second of two identical clocks gets no remark" with scenarios {
  cable = as_text(with_clock_copied(quiet() + sent("0101000011000111") + quiet(), to: 3))
  expect report_on(cable, "--clock 3 --data 1").contains("\nClock:   wire 3\n")
}

test "a named clock that's steady only at its own glitch limit gets no remark" with scenarios {
  clean = "_".repeat(24) + "-".repeat(24)
  spiked = "_".repeat(8) + "--" + clean[10..]
  cable = bytes_of([(clean + clean + spiked).repeat(6) + clean + clean])
  expect report_on(cable, "").contains("\nClock:   no wire looks like one.")
  expect report_on(cable, "--clock 0").contains("\nClock:   wire 0\n")
}

test "a clock whose pulses pass for glitches is pointed out" with scenarios {
  with_recording(bytes_of([each("_-", "__-", "_______-").repeat(17)]), () => {
    hint = "Wire 0's glitches are steady. If it's the clock, add --glitch 0\n"
    expect run_command("in").stdout.contains(hint)

    retried = run_command("in --glitch 0").stdout
    expect retried.contains("wire 0 (suggested)") and not retried.contains(hint)
  })
}
