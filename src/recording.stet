// Gives a recording's samples a piece at a time, in any order.
import file_details
import io
import system { FileTime }
import ./fingerprints
import ./format
import ./piece { Piece, Wires, largest_piece, sample_bytes }

// A larger file is read again whenever it's needed, instead of being kept in memory.
const largest_file_kept = 1 << 18

const runs_in_miniature = 120

// This tells a failure to read the recording from a failure to write the report.
pub data Unreadable { error: io.Error }

type Source = memory(List<u8>) | file(io.File, when_opened: Version)

// A copy can put `size` and `modified` back as they were, but only the system sets `changed`.
type Version { size: Int, modified: FileTime, changed: FileTime }

fn Version.of(file: io.File) -> Version {
  details = file_details.metadata_of(file)
  Version { size: details.size, modified: details.modified, changed: details.changed }
}

pub type PieceSize = Int where 2 <= it <= largest_piece

pub type Recording {
  source: Source,
  pub readonly size: Size,  // in samples
  pub readonly ends_in_half_sample: Bool,
  pub readonly piece_size: PieceSize,
}

// Whether these are the recording's bytes. For a file, every read of it has agreed with them.
pub spec fn Recording.holds(self, contents: [u8]) -> Bool {
  match @source {
    :memory(all) => all == contents
    :file(file, _) => io.holds(file.name, contents)
  }
}

// Tests use small pieces, so that a short recording has many.
pub fn of(take bytes: List<u8>, piece_size: PieceSize = largest_piece) -> Recording {
  claim result.holds(old bytes) and result.size == (old bytes).size / 2

  byte_count = bytes.size
  from_source(:memory(bytes), byte_count, piece_size)
}

// Reads standard input if there's no path. What's added to a file from now on is left out.
pub fn open(path: Path?, largest_kept: Size = largest_file_kept) -> Recording {
  {
    opened = if path is some(named) { io.open(named) } else { io.open_stdin() }
    file = take opened else return of(io.stdin().read_all())
    stat = file.stat()
    if stat.kind == :file and stat.size > largest_kept {
      version = Version.of(file)
      from_source(:file(file, version), stat.size, largest_piece)
    } else {
      of(file.read_all())
    }
  } catch error {
    fail Unreadable { error }
  }
}

fn from_source(take source: Source, byte_count: Size, piece_size: PieceSize) -> Recording {
  ends_in_half_sample = byte_count % sample_bytes != 0
  Recording { source, size: byte_count / sample_bytes, ends_in_half_sample, piece_size }
}

// Fills `bytes` with the samples from `start` on.
pub fn Recording.read(self, start: Size, edit bytes: [u8]) {
  require bytes.size > 0, bytes.size % sample_bytes == 0

  claim every contents: List<u8> {
    if succeeds and @holds(contents) { format.are_from(bytes, contents, start) }
  }

  at = start * sample_bytes
  match @source {
    :memory(all) => bytes.copy_from(all[at..at + bytes.size])
    :file(file, _) => {
      end = start + bytes.size / sample_bytes
      (from, to) = fingerprints.spans_around(start, end, @size)
      if from == start and to == end { return read_spans(file, from, edit bytes) }

      var spans = List.filled((to - from) * sample_bytes, u8(0))
      read_spans(file, from, edit spans)
      skipped = (start - from) * sample_bytes
      bytes.copy_from(spans[skipped..skipped + bytes.size])
    }
  }
}

// Fails rather than give other samples than it did before.
fn read_spans(file: io.File, start: Size, edit bytes: [u8]) {
  count = file.read_at(start * sample_bytes, edit bytes) catch error { fail Unreadable { error } }
  if count < bytes.size or not fingerprints.are_as_first_read(start, bytes) {
    fail Unreadable { error: file.error(:changed) }
  }
}

pub fn Recording.sample(self, at: Size) -> Wires {
  var bytes = [u8(0); sample_bytes]
  @read(at, edit bytes)
  bytes.load_le16(0)
}

pub fn Recording.load(self, start: Size, end: Size, wanted: Wires, edit piece: Piece) {
  claim if succeeds { piece.start == start and piece.size == end - start }
  claim every contents: List<u8> {
    if succeeds and @holds(contents) {
      piece.has_samples_of(contents) and piece.shows(contents, start, wanted)
    }
  }

  piece.fill(start, end - start, wanted, (edit bytes) => @read(start, edit bytes))
  prove every contents: List<u8> {
    if @holds(contents) { piece.shows(contents, start, wanted) }
  } by {
    piece.shows_source(contents, start, wanted)
  }
}

// Loads a piece with the changes at the samples from `from` on, but none from `to` on. It begins
// with the sample before, so if the next is loaded from its end, every change is inside exactly
// one.
pub fn Recording.load_changes(self, from: Size, to: Size, wanted: Wires, edit piece: Piece) {
  require from < to <= @size

  claim if succeeds { piece.start == max(from - 1, 0) and from < piece.end() <= to }
  claim every contents: List<u8> {
    if succeeds and @holds(contents) {
      piece.has_samples_of(contents) and piece.shows(contents, piece.start, wanted)
    }
  }

  start = max(from - 1, 0)
  @load(start, min(start + @piece_size, to), wanted, edit piece)
}

// Joins short runs from all through a recording into a small one, which is likely to be much the
// same. Returns none if the recording is small already.
pub fn Recording.miniature(self) -> Recording? {
  run = @piece_size.ceil_div(32)
  spacing = @size / runs_in_miniature
  if spacing < 4 * run { return none }

  var bytes = List.filled(runs_in_miniature * run * sample_bytes, u8(0))
  for index in 0..runs_in_miniature {
    @read(index * spacing, edit bytes.chunk(index, run * sample_bytes))
  }

  of(bytes, @piece_size)
}

// A scan reads each part just once, so if a file is written over meanwhile, it may see some of each
// recording. If the file has changed at all, this reads it again, which fails if a part differs.
pub fn Recording.fail_if_rewritten(self) {
  :file(file, when_opened) = @source else return
  now = Version.of(file) catch error { fail Unreadable { error } }
  if now == when_opened { return }

  var piece = Piece()
  while piece.end() < @size { @load_changes(piece.end(), @size, 0, edit piece) }
}
