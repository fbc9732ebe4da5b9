// wires [OPTIONS] [FILE]
import cli
import io
import ./analysis { Choices }
import ./capture { Capture, Transposer, Wire }
import ./report

// Finds the clock, the words and the faults in a recording of sixteen wires.
data Options {
  file: cli.FileOrDash?,  // the recording: two bytes a sample, low byte first
  clock: Wire?,           // the clock's wire, in place of the suggested one
  ignore: List<Wire>,     // a wire to leave out, such as one that isn't connected
  glitch: Size?,          // the longest pulse that is a glitch (default: from the clock)
} where not ignore.any(wire => clock == wire), "the clock can't be ignored"

Options is cli.Cli {
  file as "FILE",
  clock as "-c --clock WIRE",
  ignore as "-i --ignore WIRE",
  glitch as "-g --glitch SAMPLES"
}

fn Options.choices(self) -> Choices {
  Choices { clock: @clock, ignored: @ignore, glitch_limit: @glitch }
}

fn read_capture(path: Path?) -> Capture {
  var reader = io.reader_or_stdin(path)
  var transposer = Transposer(expected_bytes: reader.size() else 0)
  while reader.fill(1) > 0 {
    transposer.add(reader.buffered())
    reader.skip(reader.buffered().size)
  }

  transposer.finish()
}

fn main() -> u8 {
  options = cli.read<Options>("wires") catch e { return cli.report(e) }
  capture = read_capture(options.file?.path()) catch e { return io.report(2, "wires: {e}") }
  found = analysis.of(capture, options.choices())
  io.with_stdout(add => report.write(capture, found, add)) catch e {
    return io.report(3, "wires: the report is incomplete: {e}")
  }

  if capture.ends_in_half_sample {
    return io.report(1, "wires: the recording ends in half a sample, which was left out")
  }

  0
}
