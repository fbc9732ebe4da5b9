// Runs the real main on a simulated machine. The tests here are of its input, options and exit
// codes, and those in command/ are of each part of the report.
import server/scenarios { CommandResult, run_command, start_command, write_file }
import ./helpers { bytes_of }

// Runs a test's commands on a machine where the file "in" holds the recording.
pub fn with_recording(recording: [u8], scene: fn()) {
  scenarios.run(main, autostart: false, () => {
    write_file("in", recording)
    scene()
  })
}

pub fn report_on(recording: [u8], options: Str) -> Text {
  var report = ""
  with_recording(recording, () => { report = run_command("in {options}").stdout })
  report
}

// Returns the lines below the headings of the table of words.
pub fn word_rows(recording: [u8], options: Str = "") -> List<Text> {
  report = report_on(recording, options)
  (_, some(rest)) = report.cut_text("WORDS\n") else panic("there's no clock")
  rest.cut_text("\n\n").0.lines()[1..].map(row => copy row)
}

// Returns the lines below the legend in the list of faults.
pub fn fault_lines(recording: [u8], options: Str) -> List<Text> {
  report = report_on(recording, options)
  (_, some(rest)) = report.cut_text("^ the fault\n\n") else panic("there are no faults")
  rest.lines().map(line => copy line)
}

test "a recording comes from a file or from standard input" with scenarios {
  with_recording("abcdef", () => {
    from_file = run_command("in")
    expect from_file.exit_code == 0 and from_file.stdout.starts_with("3 samples\n")
    expect run_command("", input: "abcdef") == from_file
    expect run_command("-", input: "abcdef") == from_file
  })
}

test "half a sample is reported, and the rest is still read" with scenarios {
  with_recording("abcde", () => {
    expect run_command("in") == CommandResult {
      exit_code: 1,
      stdout: run_command("", input: "abcd").stdout,
      stderr: "wires: the recording ends in half a sample, which was left out\n",
    }
  })
}

test "a missing file is refused" with scenarios {
  with_recording("", () => {
    expect run_command("x")
      == CommandResult { exit_code: 2, stderr: "wires: \"x\": no such file or folder\n" }
  })
}

test "a reader that goes away ends the tool with 141" with scenarios {
  with_recording("ab", () => {
    process = start_command("in")
    process.close_output()
    expect process.wait_for_exit(1m) == 141
  })
}

test "an empty recording has nothing to report" with scenarios {
  with_recording("", () => {
    expect run_command("in") == CommandResult { stdout: "0 samples\n" }
  })
}

test "the summary counts each wire's changes, and names the wires that have none" with scenarios {
  with_recording(bytes_of(["__--__", "------", "---___"]), () => {
    expect run_command("in").stdout.starts_with("""
      6 samples

      wire  changes  glitches  cycle  steady
         0        2         0      -       -
         2        1         0      -       -
      Always low: wires 3, 4, 5, 6, 7, 8, 9, 10, 11, 12, 13, 14, 15
      Always high: wire 1
      """)
  })
}

test "options that make no sense are refused" with scenarios {
  arguments = each(
    "--clock 16",
    "--ignore=-1",
    "--glitch=-1",
    "--bits 0",
    "--bits 65",
    "--edge up",
    "-c 1 -i 1",
    "-c 1 -d 1",
    "-d 1 -i 1",
  )
  with_recording("ab", () => {
    outcome = run_command("in {arguments}")
    expect outcome.exit_code == 2 and outcome.stdout == ""
  })
}

test "the select wire has no other role, and --select-high needs one" with scenarios {
  arguments = each("--select 2 --data 2", "-s 2 -c 2", "-s 2 -i 2", "--select-high", "--select 16")
  with_recording("", () => {
    outcome = run_command("in {arguments}")
    expect outcome.exit_code == 2 and outcome.stdout == "" and outcome.stderr.contains("--select")
  })
}

test "any recording gets a report, whatever the options" (
  bytes: List<u8>,
  stretch: u8,
  bits: WordSize,
  limits: (Size?, Size?),
  has_select: Bool,
  folds: Bool,
) with scenarios {
  var input = List<u8>(), arguments = "in --clock 0 --bits {bits}"
  for byte in bytes.first_items(40) {
    for _ in 0..=stretch % 9 { input.put_le16(byte % 8) }
  }

  if has_select { arguments.add(" --select 2") }
  if folds { arguments.add(" --fold") }
  if limits.0 is some(pause) { arguments.add(" --pause {pause}") }
  if limits.1 is some(glitch) { arguments.add(" --glitch {glitch}") }
  with_recording(input, () => {
    outcome = run_command(arguments)
    expect outcome.exit_code == 0 and outcome.stderr == ""
    expect input.is_empty() or outcome.stdout.contains("\nFAULTS\n")
  })
}
