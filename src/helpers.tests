// Builds recordings for the tests. A drawing has a `_` for each low sample and a `-` for each high.
import ./bus { Bus }
import ./piece { largest_piece }
import ./recording { PieceSize, Recording }
import ./stream { Stream }

// Sets the bits past the last sample at will, since nothing may depend on them.
pub fn stream_of(levels: [Bool], padding: u64 = 0x5555_5555_5555_5555) -> Stream {
  var blocks = List.filled(levels.size.ceil_div(64).round_up(8), padding)
  for at, is_high in levels {
    bit = u64(1) << (at % 64)
    if is_high { blocks[at / 64] |= bit } else { blocks[at / 64] &= ~bit }
  }

  Stream { blocks, size: levels.size }
}

pub fn levels_of(drawing: Str) -> List<Bool> { drawing.bytes.map(mark => mark == '-') }

pub fn drawing_of(levels: [Bool]) -> Text {
  levels.map(is_high => if is_high { "-" } else { "_" }).join("")
}

pub fn drawn(drawing: Str) -> Stream { stream_of(levels_of(drawing)) }

// Most runs are a few samples long, and some are longer than a block.
pub fn levels_of_runs(starts_high: Bool, runs: [u8]) -> List<Bool> {
  var levels = List<Bool>()
  for index, run in runs {
    levels.grow_by(if run < 224 { 1 + run % 8 } else { run - 170 }, starts_high == (index % 2 == 0))
  }

  levels
}

// Returns a recording's bytes. Each wire that has no drawing stays low.
pub fn bytes_of(drawings: [Str]) -> List<u8> {
  expect drawings.all(drawing => drawing.size == drawings[0].size)
  var bytes = List.filled(2 * drawings[0].size, u8(0))
  for wire, drawing in drawings {
    for at, mark in drawing.bytes {
      if mark == '-' { bytes[2 * at + wire / 8] |= u8(1) << (wire % 8) }
    }
  }

  bytes
}

pub fn recording_of(drawings: [Str], piece_size: PieceSize = largest_piece) -> Recording {
  recording.of(bytes_of(drawings), piece_size)
}

// Returns each whole word's first edge, and its value on the first data wire.
pub fn whole_words(bus: Bus) -> List<(Size, u64)> {
  size = bus.words.framing.word_size
  var found = List<(Size, u64)>()
  for batch in 0..bus.words.batch_count() {
    _ = bus.each_in(batch, bus.data, entry => {
      :run(run, excerpt, _) = entry else return
      for at in 0..run.whole.size by size {
        found.push((run.whole[at], run.values(excerpt, at, size, bus.order)[0]))
      }
    })
  }

  found
}
