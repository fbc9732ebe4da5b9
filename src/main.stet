// wires [OPTIONS] [FILE]
import cli
import io
import ./analysis
import ./choices { Choices }
import ./frames { Select }
import ./piece { Wire }
import ./recording { Recording, Unreadable }
import ./report
import ./words { Edge, WordSize }

// Finds the clock, the words and the faults in a recording of sixteen wires.
data Options {
  file: cli.FileOrDash?,  // the recording: two bytes a sample, low byte first
  clock: Wire?,           // the clock's wire, in place of the suggested one
  select: Wire?,          // a wire that's low during each message, to read words by
  select_high: Bool,      // that wire is high during each message
  data: List<Wire>,       // a data wire (default: the others that change)
  ignore: List<Wire>,     // a wire to leave out, such as a loose one
  edge: Edge?,            // when to read the data (default: suggested)
  bits: WordSize = 8,     // the size of a word
  lsb_first: Bool,        // a word's first bit is its lowest
  pause: Size?,           // a longer gap between edges is a pause (default: from the clock)
  glitch: Size?,          // the longest pulse that is a glitch (default: from the clock)
  fold: Bool,             // show a word that repeats in one row
}
  where not (data + ignore).any(wire => clock == wire) and not data.any(wire => ignore.has(wire)),
    "a wire can have only one of --clock, --data and --ignore",
    select is not none or not select_high, "--select-high needs --select",
    not (select is some(wire) and (clock == wire or data.has(wire) or ignore.has(wire))),
    "the wire for --select can't also have --clock, --data or --ignore"

Options is cli.Cli {
  file as "FILE",
  clock as "-c --clock WIRE",
  select as "-s --select WIRE",
  data as "-d --data WIRE",
  ignore as "-i --ignore WIRE",
  edge as "-e --edge",
  bits as "-b --bits",
  pause as "-p --pause SAMPLES",
  glitch as "-g --glitch SAMPLES"
}

fn Options.choices(self) -> Choices {
  Choices {
    clock: @clock,
    select: @select.map(wire => Select { wire, active: if @select_high { :high } else { :low } }),
    data: @data,
    ignored: @ignore,
    edge: @edge,
    word_size: @bits,
    order: if @lsb_first { :lsb_first } else { :msb_first },
    longest_gap: @pause,
    glitch_limit: @glitch,
    folds: @fold,
  }
}

fn read_and_report(options: Options) -> Recording {
  // A file is checked for a rewrite after all of its scans, and before any of the report.
  claim before Recording.fail_if_rewritten(_) { analysis.of returned _ }
  claim before report.write(_, _) { Recording.fail_if_rewritten returned _ }

  found = recording.open(options.file?.path())
  analyzed = analysis.of(found, options.choices())
  found.fail_if_rewritten()
  report.write(found, analyzed)
  found
}

fn main() -> u8 {
  options = cli.read<Options>("wires") catch e { return cli.report(e) }
  reported = read_and_report(options) catch e {
    return match e {
      Unreadable(unreadable) => io.report(2, "wires: {unreadable.error}")
      io.Error(error) => io.report(3, "wires: the report is incomplete: {error}")
    }
  }

  if reported.ends_in_half_sample {
    return io.report(1, "wires: the recording ends in half a sample, which was left out")
  }

  0
}
