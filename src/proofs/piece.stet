// Lemmas that tie a piece to the recording that it came from.
part of piece

pub proof fn sample_has_bits(bytes: [u8], wire: Wire, at: Size) {
  require 2 * at + 2 <= bytes.size
  claim has_bit(bytes.load_le16(2 * at), wire) == format.is_high(bytes, wire, at)
}

// A piece that shows its own bytes shows the recording that they came from.
pub proof fn Piece.shows_source(self, recording: [u8], start: Size, wanted: Wires) {
  require 2 * @size <= @bytes.size, format.are_from(@bytes[..2 * @size], recording, start)
  require @shows(@bytes, 0, wanted)
  claim @shows(recording, start, wanted)

  prove every wire in 0..wire_count {
    every at in start..start + @size {
      format.is_high(recording, wire, at) == format.is_high(@bytes, wire, at - start)
    }
  }
}

pub proof fn Piece.keeps_changes(self, recording: [u8], wanted: Wires) {
  require @size > 0, @shows(recording, @start, wanted)
  claim @has_changes_of(recording, wanted)

  prove every wire in 0..wire_count {
    if has_bit(wanted, wire) {
      @change_count(wire) == format.changes_in(recording, wire, @start + 1, @start + @size)
    }
  } by {
    if has_bit(@changing, wire) { same_changes(@streams[wire], recording, wire, @start, @size) }
  }
}

pub proof fn same_changes(stream: Stream, recording: [u8], wire: Wire, start: Size, end: Int) {
  require 1 <= end <= stream.size, has_bits(stream, recording, wire, start)
  claim stream.changes_before(end) == format.changes_in(recording, wire, start + 1, start + end)

  if end > 1 { same_changes(stream, recording, wire, start, end - 1) }
}
