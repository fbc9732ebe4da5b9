// wires [OPTIONS] [FILE]
import cli
import io
import ./capture { Capture, Transposer }
import ./report
import ./survey

// Finds the clock, the words and the faults in a recording of sixteen wires.
data Options {
  file: cli.FileOrDash?,  // the recording: two bytes a sample, low byte first
  glitch: Size = 1,       // count pulses of up to N samples as glitches
}

Options is cli.Cli { file as "FILE" }

fn read_capture(path: Path?) -> Capture {
  var reader = io.reader_or_stdin(path)
  var transposer = Transposer(expected_bytes: reader.size() else 0)
  while reader.fill(1) > 0 {
    transposer.add(reader.buffered())
    reader.skip(reader.buffered().size)
  }

  transposer.finish()
}

fn main() -> u8 {
  options = cli.read<Options>("wires") catch e { return cli.report(e) }
  capture = read_capture(options.file?.path()) catch e { return io.report(2, "wires: {e}") }
  surveys = survey.of_each_wire(capture, options.glitch)
  io.with_stdout(add => report.write(capture, surveys, add)) catch e {
    return io.report(3, "wires: the report is incomplete: {e}")
  }

  if capture.ends_in_half_sample {
    return io.report(1, "wires: the recording ends in half a sample, which was left out")
  }

  0
}
