// Reads a whole recording, on all cores, to take several looks at its wires at once.
import cores
import ./edges { Edges }
import ./format
import ./jobs
import ./piece { Piece, Wire, Wires }
import ./recording { Recording }
import ./track { Finding, Look, Track }

const fewest_pieces_per_section = 4

// What the scans so far have found.
pub type Findings { all: List<Finding> = [] }

// Whether each finding counts every change on its wire just once.
spec fn are_counted(findings: [Finding], contents: [u8], size: Size) -> Bool {
  every finding in findings {
    finding.survey.changes == format.changes_before(contents, finding.look.wire, size)
  }
}

pub spec fn Findings.are_counted(self, contents: [u8], size: Size) -> Bool {
  are_counted(@all, contents, size)
}

pub fn Findings.new() -> Findings { Findings {} }

pub fn Findings.is_empty(self) -> Bool { @all.is_empty() }

// Scans the recording, unless these looks have all been taken.
pub fn Findings.take_looks(edit self, recording: Recording, looks: [Look]) {
  claim every contents: List<u8> {
    if succeeds and recording.holds(contents) and (old self).are_counted(contents, recording.size) {
      @are_counted(contents, recording.size)
    }
  }

  var missing = List<Look>()
  for look in looks {
    if @find(look) is not none { continue }
    if edit missing.first_where(other => other.joined(look) is not none) is some(other) {
      other = other.joined(look) else panic("it was just joined")
    } else {
      missing.push(look)
    }
  }

  if not missing.is_empty() { @all.append(scan(recording, missing)) }
}

pub fn Findings.of(self, look: Look) -> read Finding {
  from self
  claim result.look.wire == look.wire and @all.has(result)

  @find(look) else panic("a look is taken before it's used")
}

// Any look at a wire counts its changes.
pub fn Findings.changes_on(self, wire: Wire) -> Int {
  finding = @all.first_where(it => it.look.wire == wire) else panic("every wire has had a look")
  finding.survey.changes
}

fn Findings.find(self, look: Look) -> read Finding? {
  from self

  @all.first_where(finding => finding.look.joined(look) == finding.look)
}

fn scan(recording: Recording, take looks: List<Look>) -> List<Finding> {
  claim every contents: List<u8> {
    if succeeds and recording.holds(contents) { are_counted(result, contents, recording.size) }
  }

  looks.sort_by(look => (look.wire, -look.glitch_limit))

  // Most wires have all of their first edges in the first piece, so no section need look for them.
  bounds = section_bounds(recording, cores.count())
  first = follow(looks.map(look => Track(look)), recording, bounds, 0)
  var whole = add_later_sections(first, recording, bounds)

  var findings = List<Finding>()
  spec tracks = whole.tracks
  for index, track in take whole.tracks {
    invariant findings.size == index and every done in 0..index {
      findings[done].look == tracks[done].look
        and findings[done].survey.changes == tracks[done].changes
    }

    findings.push(track.finish())
  }

  findings
}

// Each look's track through the sections in from..to.
type Stretch {
  tracks: List<Track>,
  from: Size,
  to: Size,
  is_seamless: ProofOnly<Bool> = proof_only(true),  // each part began where the one before ended
}

spec fn Stretch.is_counted(self, contents: [u8], bounds: [Size]) -> Bool {
  opaque

  @from < bounds.size and @to < bounds.size and every track in @tracks {
    track.changes == format.changes_in(contents, track.look.wire, bounds[@from], bounds[@to])
  }
}

fn Stretch.append(edit self, take later: Stretch) {
  require have_same_looks(later.tracks, @tracks)

  claim @from == old @from and @to == later.to
  claim @is_seamless == (old @is_seamless and later.from == old @to)
  claim every contents: List<u8> {
    every bounds: List<Size> {
      if @is_seamless
          and (old self).is_counted(contents, bounds)
          and later.is_counted(contents, bounds) {
        @is_counted(contents, bounds)
      }
    }
  }

  @is_seamless = proof_only(@is_seamless and later.from == @to)
  @to = later.to
  for index, track in take later.tracks {
    invariant have_same_looks(@tracks, old @tracks)
    invariant every other in 0..@tracks.size {
      @tracks[other].changes
        == (old @tracks)[other].changes
          + if other < index { (old later).tracks[other].changes } else { 0 }
    }

    @tracks[index].append(track)
  }
}

fn add_later_sections(take first: Stretch, recording: Recording, bounds: [Size]) -> Stretch {
  require bounds.size > 1, first.to == 1

  // Each section is added just once, and in order.
  claim if succeeds { result.from == first.from and result.to == bounds.size - 1 }
  claim if succeeds and first.is_seamless { result.is_seamless }
  claim every contents: List<u8> {
    if succeeds
        and recording.holds(contents)
        and result.is_seamless
        and first.is_counted(contents, bounds) {
      result.is_counted(contents, bounds)
    }
  }

  blank = first.tracks.map(track => track.for_section())
  jobs.fold(
    bounds.size - 2,
    first,
    job => follow(blank, recording, bounds, job + 1),
    (edit whole, take later) => whole.append(later),
  )
}

// A section is one core's job. Each costs a little to set up, so after the first, which is one
// piece, they begin large, and shrink so that the cores finish together.
fn section_bounds(recording: Recording, core_count: Int) -> List<Size> {
  claim result.size > 1 and result[0] == 0 and result[result.size - 1] == recording.size

  stride = recording.piece_size - 1
  var end = min(recording.piece_size, recording.size), bounds: List<Size> = [0, end]
  while end < recording.size {
    pieces = max((recording.size - end) / stride / (2 * core_count), fewest_pieces_per_section)
    end = min(end + pieces * stride, recording.size)
    bounds.push(end)
  }

  bounds
}

fn have_same_looks(tracks: [Track], before: [Track]) -> Bool {
  tracks.size == before.size
    and every index in 0..tracks.size { tracks[index].look == before[index].look }
}

// The tracks are in order of their wires, and then from the highest glitch limit down.
fn follow(
  take tracks: List<Track>,
  recording: Recording,
  bounds: [Size],
  section: Size,
) -> Stretch {
  require section + 1 < bounds.size, bounds[section] <= bounds[section + 1]
  proved require every track in tracks { track.changes == 0 }

  claim if succeeds {
    result.is_seamless and result.from == section and result.to == section + 1
  }

  claim every contents: List<u8> {
    if succeeds and recording.holds(contents) { result.is_counted(contents, bounds) }
  }

  (from, to) = (bounds[section], bounds[section + 1])
  looks = tracks.map(track => track.look)
  selects = piece.set_of(looks.filter_map(look => look.select?.wire))
  wanted = piece.set_of(looks.map(look => look.wire)) | selects
  with_falls = piece.set_of(looks.filter(look => look.needs_falls()).map(look => look.wire))
  var loaded = Piece(), found = Edges(), scratch = List<u16>(), done = from
  prove every track in tracks { has_bit(wanted, track.look.wire) }
  while done < to {
    invariant every contents: List<u8> {
      if recording.holds(contents) {
        every track in tracks {
          track.changes == format.changes_in(contents, track.look.wire, from, done)
        }
      }
    }

    recording.load_changes(done, to, wanted, edit loaded)
    add_piece(edit tracks, loaded, with_falls, edit found, edit scratch)
    prove every contents: List<u8> {
      if recording.holds(contents) { loaded.has_changes_of(contents, wanted) }
    } by {
      loaded.keeps_changes(contents, wanted)
    }

    done = loaded.end()
  }

  for edit track in tracks { track.end_section() }
  Stretch { tracks, from: section, to: section + 1 }
}

fn add_piece(
  edit tracks: [Track],
  loaded: Piece,
  with_falls: Wires,
  edit found: Edges,
  edit scratch: List<u16>,
) {
  claim have_same_looks(tracks, old tracks)
  claim every index, track in tracks {
    track.changes == (old tracks)[index].changes + loaded.change_count(track.look.wire)
  }

  var found_on: Wire? = none
  for index, edit track in tracks {
    invariant if found_on is some(wire) { found.changes == loaded.change_count(wire) }
    invariant every other in 0..tracks.size {
      tracks[other].changes
        == (old tracks)[other].changes
          + if other < index { loaded.change_count(tracks[other].look.wire) } else { 0 }
    }

    wire = track.look.wire
    stream = loaded.stream(wire) else continue

    // A wire with no glitches has the same edges at any lower limit.
    if found_on != wire or not found.is_clean() {
      found.find(stream, track.look.glitch_limit, piece.has_wire(with_falls, wire))
      found_on = wire
    }

    track.add(loaded, stream, found, edit scratch)
  }
}
