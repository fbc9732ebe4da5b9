// Lemmas that tie a piece to the recording that it came from.
part of piece

proof fn blocks_hold_bits(stream: Stream, bytes: [u8], wire: Wire, padded: Int) {
  require 0 <= 2 * stream.size <= padded <= bytes.size, padded % 1024 == 0
  require holds_wire(stream.blocks, bytes[..padded], wire, padded / 1024 * 8)
  claim has_bits(stream, bytes, wire, 0)

  prove every at in 0..stream.size {
    has_bit(stream.blocks[at / 64], at % 64)
      == has_bit(bytes[..padded][128 * (at / 64) + 2 * (at % 64) + wire / 8], wire % 8)
  }
}

pub proof fn sample_has_bits(bytes: [u8], wire: Wire, at: Size) {
  require 2 * at + 2 <= bytes.size
  claim has_bit(bytes.load_le16(2 * at), wire) == format.is_high(bytes, wire, at)
}

// A piece that shows its own bytes shows the recording that they came from.
pub proof fn Piece.shows_source(self, recording: [u8], start: Size, wanted: Wires) {
  require 2 * @size <= @bytes.size, format.are_from(@bytes[..2 * @size], recording, start)
  require @shows(@bytes, 0, wanted)
  claim @shows(recording, start, wanted)

  prove every wire in 0..wire_count {
    every at in start..start + @size {
      format.is_high(recording, wire, at) == format.is_high(@bytes, wire, at - start)
    }
  } by {
    prove recording[2 * at + wire / 8] == @bytes[..2 * @size][2 * (at - start) + wire / 8]
  }
}

pub proof fn Piece.keeps_changes(self, recording: [u8], wanted: Wires) {
  require @size > 0, @shows(recording, @start, wanted)
  claim @has_changes_of(recording, wanted)

  prove every wire in 0..wire_count {
    if has_bit(wanted, wire) {
      @change_count(wire) == format.changes_in(recording, wire, @start + 1, @start + @size)
    }
  } by {
    if has_bit(@changing, wire) {
      same_changes(@streams[wire], recording, wire, @start, @size)
    } else {
      format.still_has_no_changes(recording, wire, @start, @start + @size)
    }
  }
}

pub proof fn same_changes(stream: Stream, recording: [u8], wire: Wire, start: Size, end: Int) {
  require 1 <= end <= stream.size, has_bits(stream, recording, wire, start)
  claim stream.changes_before(end) == format.changes_in(recording, wire, start + 1, start + end)

  if end > 1 { same_changes(stream, recording, wire, start, end - 1) }
}
