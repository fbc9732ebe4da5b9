// Tests the list of faults, and the marks that glitches put on words.
import server/scenarios { run_command }
import /src/helpers { bytes_of }
import /src/main { report_on, with_recording }
import ./cables {
  as_text, clock_wire, data_wire, flipped, idle, quiet, select_wire, sent, three_nibbles,
  with_select_high,
}

test "each fault has a waveform" with scenarios {
  cable = flipped(with_select_high(three_nibbles()), select_wire, [60])
  with_recording(cable, () => {
    (_, faults) = run_command("in --bits 4 --data 1").stdout.cut_text("FAULTS\n")
    expect (try faults).lines() == [
      `In a waveform: _ low, - high, / rises, \ falls, # changes more than once, ^ the fault`,
      "",
      `1. Incomplete word at sample 30: 2 bits, and then a pause`,
      `  samples 1 to 64, 1 to a column`,
      `  clock 0   _______/-\_/-\_/-\_/-\_______/-\_/-\_______/-\_/-\_/-\_/-\______`,
      `  data 1    _____/---\___/-------\_____/---\_________________/---\__________`,
      `  wire 2    -----------------------------------------------------------\/---`,
      `                                         ^^^^^`,
      "",
      `2. Glitch on wire 2 at sample 60: a pulse of 1 sample`,
      `  samples 2 to 65, 1 to a column`,
      `  clock 0   ______/-\_/-\_/-\_/-\_______/-\_/-\_______/-\_/-\_/-\_/-\_______`,
      `  data 1    ____/---\___/-------\_____/---\_________________/---\___________`,
      `  wire 2    ----------------------------------------------------------\/----`,
      `                                                                      ^^`,
    ]
  })
}

test "a waveform shows the select wire, even if it never changes" with scenarios {
  with_recording(bytes_of(["__-__"]), () => {
    expect run_command("in -s 15").stdout.contains("\n  select 15 _____\n")
  })
}

test "bits left over at a pause cast doubt on the words before them" with scenarios {
  with_recording(three_nibbles(), () => {
    expect run_command("in --bits 3").stdout.contains("""
      1. Incomplete word at sample 20: 1 bit, and then a pause
        It follows 1 whole word in the same burst, which may be out of step.
      """)
    expect run_command("in --bits 2").stdout.ends_with("FAULTS\nNone\n")
  })
}

test "--glitch sets how long a glitch can be" with scenarios {
  with_recording(bytes_of(["____-____--____"]), () => {
    expect run_command("in --glitch 0").stdout.contains("   0        4         0")
    expect run_command("in --glitch 1").stdout.contains("   0        4         1")
    expect run_command("in --glitch 2").stdout.contains("   0        4         2")
  })
}

test "a word is marked if its clock or its data had a glitch" with scenarios {
  clock = "__________---___---________---___-_---_______---___---________---___---___"
  data = "---------------------------------------------_----------_-----------------"
  other = "________________________________________________________________-_________"
  with_recording(bytes_of([clock, data, other]), () => {
    expect run_command("in -c 0 -d 1 -b 2 -e rising --pause 9").stdout.contains("""
      sample   wire 1
          10        3
          27        3  (glitch on wire 0)
          45        1  (glitch on wire 1)
          62        3
      """)
  })
}

test "the select wire isn't data, and its glitch's mark comes after the clock's" with scenarios {
  select = "--________-_________"
  clock = "______---_---___---_"
  data = "____________-_______"
  with_recording(bytes_of([select, clock, data]), () => {
    expect run_command("in -s 0 -c 1 -b 2 -e rising").stdout
      .contains("\n     6        0  (glitch on wire 2)  (glitch on wire 1)  (glitch on wire 0)\n")
  })
}

test "a glitch at the very edge that ends a burst marks its word" with scenarios {
  with_recording(bytes_of(["________--__--__", "____________-___"]), () => {
    expect run_command("in -c 0 -b 2 -e rising").stdout.contains("1  (glitch on wire 1)\n")
  })
}

test "a word can have three glitch marks, and then the out-of-step mark" with scenarios {
  clean = as_text(quiet(4) + sent("1010", 6) + idle())
  cable = flipped(flipped(flipped(clean, select_wire, [14]), clock_wire, [23]), data_wire, [37])
  expect report_on(cable, "--select 2 --bits 4").lines() == [
    `64 samples`,
    "",
    `wire  changes  glitches  cycle  steady`,
    `   0       10         1     12     50%`,
    `   1        6         1     24       -`,
    `   2        3         1      -       -`,
    `Always low: wires 3, 6, 7, 8, 9, 10, 11, 12, 14, 15`,
    `Always high: wires 4, 5, 13`,
    "",
    `Clock:   wire 0 (suggested)`,
    `Select:  wire 2, active low`,
    `Data:    wire 1`,
    `Word:    4 bits at rising edges, highest first, shown in hex`,
    `Pause:   none within a frame`,
    `Glitch:  a pulse of up to 1 sample`,
    "",
    `WORDS`,
    `sample   wire 1`,
    `     0  frame 1: 4 bits, to sample 51`,
    `    10        a  (glitch on wire 1)  (glitch on wire 0)  (glitch on wire 2)  (may be out of step)`,
    `1 whole, 0 incomplete`,
    `1 frame, 0 bits outside`,
    "",
    `FAULTS`,
    `In a waveform: _ low, - high, / rises, \ falls, # changes more than once, ^ the fault`,
    "",
    `1. Glitch on wire 2 at sample 14: a pulse of 1 sample`,
    `  samples 0 to 63, 1 to a column`,
    `  clock 0   __________/-----\_____/\/---\_____/-----\_____/-----\___________`,
    `  data 1    ____/-----------\___________/--------\/-\_______________________`,
    `  select 2  ______________/\____________________________________/-----------`,
    `                          ^^`,
    "",
    `2. Glitch on wire 0 at sample 22: 3 changes within 2 samples`,
    `  samples 0 to 63, 1 to a column`,
    `  clock 0   __________/-----\_____/\/---\_____/-----\_____/-----\___________`,
    `  data 1    ____/-----------\___________/--------\/-\_______________________`,
    `  select 2  ______________/\____________________________________/-----------`,
    `                                  ^^^`,
    "",
    `3. Glitch on wire 1 at sample 37: a pulse of 1 sample`,
    `  samples 0 to 63, 1 to a column`,
    `  clock 0   __________/-----\_____/\/---\_____/-----\_____/-----\___________`,
    `  data 1    ____/-----------\___________/--------\/-\_______________________`,
    `  select 2  ______________/\____________________________________/-----------`,
    `                                                 ^^`,
  ]
}
