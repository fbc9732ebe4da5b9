// Tests the list of faults, and the marks that glitches put on words.
import server/scenarios { run_command }
import /src/helpers { bytes_of }
import /src/main { with_recording }
import ./cables { flipped, select_wire, three_nibbles, with_select_high }

test "each fault has a waveform" with scenarios {
  cable = flipped(with_select_high(three_nibbles()), select_wire, [60])
  with_recording(cable, () => {
    (_, faults) = run_command("in --bits 4 --data 1").stdout.cut_text("FAULTS\n")
    expect (try faults).lines() == [
      `In a waveform: _ low, - high, / rises, \ falls, # changes more than once, ^ the fault`,
      "",
      `1. Incomplete word at sample 30: 2 bits, and then a pause`,
      `  samples 1 to 64, 1 to a column`,
      `  clock 0   _______/-\_/-\_/-\_/-\_______/-\_/-\_______/-\_/-\_/-\_/-\______`,
      `  data 1    _____/---\___/-------\_____/---\_________________/---\__________`,
      `  wire 2    -----------------------------------------------------------\/---`,
      `                                         ^^^^^`,
      "",
      `2. Glitch on wire 2 at sample 60: a pulse of 1 sample`,
      `  samples 2 to 65, 1 to a column`,
      `  clock 0   ______/-\_/-\_/-\_/-\_______/-\_/-\_______/-\_/-\_/-\_/-\_______`,
      `  data 1    ____/---\___/-------\_____/---\_________________/---\___________`,
      `  wire 2    ----------------------------------------------------------\/----`,
      `                                                                      ^^`,
    ]
  })
}

test "a waveform shows the select wire, even if it never changes" with scenarios {
  with_recording(bytes_of(["__-__"]), () => {
    expect run_command("in -s 15").stdout.contains("\n  select 15 _____\n")
  })
}

test "bits left over at a pause cast doubt on the words before them" with scenarios {
  with_recording(three_nibbles(), () => {
    expect run_command("in --bits 3").stdout.contains("""
      1. Incomplete word at sample 20: 1 bit, and then a pause
        It follows 1 whole word in the same burst, which may be out of step.
      """)
    expect run_command("in --bits 2").stdout.ends_with("FAULTS\nNone\n")
  })
}

test "--glitch sets how long a glitch can be" with scenarios {
  with_recording(bytes_of(["____-____--____"]), () => {
    expect run_command("in --glitch 0").stdout.contains("   0        4         0")
    expect run_command("in --glitch 1").stdout.contains("   0        4         1")
    expect run_command("in --glitch 2").stdout.contains("   0        4         2")
  })
}

test "a word is marked if its clock or its data had a glitch" with scenarios {
  clock = "__________---___---________---___-_---_______---___---________---___---___"
  data = "---------------------------------------------_----------_-----------------"
  other = "________________________________________________________________-_________"
  with_recording(bytes_of([clock, data, other]), () => {
    expect run_command("in -c 0 -d 1 -b 2 -e rising --pause 9").stdout.contains("""
      sample   wire 1
          10        3
          27        3  (glitch on wire 0)
          45        1  (glitch on wire 1)
          62        3
      """)
  })
}

test "the select wire isn't data, and its glitch's mark comes after the clock's" with scenarios {
  select = "--________-_________"
  clock = "______---_---___---_"
  data = "____________-_______"
  with_recording(bytes_of([select, clock, data]), () => {
    expect run_command("in -s 0 -c 1 -b 2 -e rising").stdout
      .contains("\n     6        0  (glitch on wire 2)  (glitch on wire 1)  (glitch on wire 0)\n")
  })
}

test "a glitch at the very edge that ends a burst marks its word" with scenarios {
  with_recording(bytes_of(["________--__--__", "____________-___"]), () => {
    expect run_command("in -c 0 -b 2 -e rising").stdout.contains("1  (glitch on wire 1)\n")
  })
}
