// Reads a whole recording, on all cores, to take several looks at its wires at once.
import cores
import ./edges { Edges }
import ./jobs
import ./piece { Piece, Wire }
import ./recording { Recording }
import ./track { Finding, Look, Track }

const fewest_pieces_per_section = 4

// What the scans so far have found.
pub type Findings { all: List<Finding> = [] }

pub fn Findings.new() -> Findings { Findings {} }

pub fn Findings.is_empty(self) -> Bool { @all.is_empty() }

// Scans the recording, unless these looks have all been taken.
pub fn Findings.take_looks(edit self, recording: Recording, looks: [Look]) {
  var missing = List<Look>()
  for look in looks {
    if @find(look) is not none { continue }
    if edit missing.first_where(other => other.joined(look) is not none) is some(other) {
      other = other.joined(look) else panic("it was just joined")
    } else {
      missing.push(look)
    }
  }

  if not missing.is_empty() { @all.append(scan(recording, missing)) }
}

pub fn Findings.of(self, look: Look) -> read Finding {
  from self

  @find(look) else panic("a look is taken before it's used")
}

// Any look at a wire counts its changes.
pub fn Findings.changes_on(self, wire: Wire) -> Int {
  finding = @all.first_where(it => it.look.wire == wire) else panic("every wire has had a look")
  finding.survey.changes
}

fn Findings.find(self, look: Look) -> read Finding? {
  from self

  @all.first_where(finding => finding.look.joined(look) == finding.look)
}

fn scan(recording: Recording, take looks: List<Look>) -> List<Finding> {
  looks.sort_by(look => (look.wire, -look.glitch_limit))
  bounds = section_bounds(recording, cores.count())
  var tracks = jobs.fold(
    bounds.size - 1,
    looks.map(look => Track(look, begins_recording: true)),
    section => scan_section(recording, looks, bounds[section], bounds[section + 1]),
    (edit whole, take later) => {
      for index, track in take later { whole[index].append(track) }
    },
  )

  var findings = List<Finding>()
  for track in take tracks { findings.push(track.finish()) }
  findings
}

// A section is one core's job. Each costs a little to set up, so they begin large, and shrink so
// that the cores finish together. Sample 0 has no change, and so it's in none of them.
fn section_bounds(recording: Recording, core_count: Int) -> List<Size> {
  stride = recording.piece_size - 1
  var bounds: List<Size> = [1], end: Size = 1
  while end < recording.size {
    pieces = max((recording.size - end) / stride / (2 * core_count), fewest_pieces_per_section)
    end = min(end + pieces * stride, recording.size)
    bounds.push(end)
  }

  bounds
}

// The looks are in order of their wires, and then from the highest glitch limit down.
fn scan_section(recording: Recording, looks: [Look], from: Size, to: Size) -> List<Track> {
  wanted = piece.set_of(looks.map(look => look.wire))
  with_falls = piece.set_of(looks.filter(look => look.needs_falls()).map(look => look.wire))
  var tracks = looks.map(look => Track(look, begins_recording: false))
  var buffer = Piece(), found = Edges(), scratch = List<u16>()
  recording.each_piece(from, to, wanted, edit buffer, loaded => {
    var found_on: Int? = none
    for edit track in tracks {
      wire = track.look.wire
      stream = loaded.stream(wire) else continue

      // A wire with no glitches has the same edges at any lower limit.
      if found_on != wire or not found.is_clean() {
        found.find(stream, track.look.glitch_limit, piece.has_wire(with_falls, wire))
        found_on = wire
      }

      track.add(loaded, stream, found, edit scratch)
    }
  })

  for edit track in tracks { track.end_section() }
  tracks
}
