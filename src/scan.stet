// Reads a whole recording, on all cores, to take several looks at its wires at once.
import cores
import ./edges { Edges }
import ./jobs
import ./piece { Piece, Wire }
import ./recording { Recording }
import ./track { Finding, Look, Track }

const fewest_pieces_per_section = 4

// What the scans so far have found.
pub type Findings { all: List<Finding> = [] }

pub fn Findings.new() -> Findings { Findings {} }

pub fn Findings.is_empty(self) -> Bool { @all.is_empty() }

// Scans the recording, unless these looks have all been taken.
pub fn Findings.take_looks(edit self, recording: Recording, looks: [Look]) {
  var missing = List<Look>()
  for look in looks {
    if @find(look) is not none { continue }
    if edit missing.first_where(other => other.joined(look) is not none) is some(other) {
      other = other.joined(look) else panic("it was just joined")
    } else {
      missing.push(look)
    }
  }

  if not missing.is_empty() { @all.append(scan(recording, missing)) }
}

pub fn Findings.of(self, look: Look) -> read Finding {
  from self

  @find(look) else panic("a look is taken before it's used")
}

// Any look at a wire counts its changes.
pub fn Findings.changes_on(self, wire: Wire) -> Int {
  finding = @all.first_where(it => it.look.wire == wire) else panic("every wire has had a look")
  finding.survey.changes
}

fn Findings.find(self, look: Look) -> read Finding? {
  from self

  @all.first_where(finding => finding.look.joined(look) == finding.look)
}

fn scan(recording: Recording, take looks: List<Look>) -> List<Finding> {
  looks.sort_by(look => (look.wire, -look.glitch_limit))

  // Most wires have all of their first edges in the first piece, so no section need look for them.
  var tracks = looks.map(look => Track(look))
  first_end = min(recording.piece_size, recording.size)
  if first_end > 1 { follow(edit tracks, recording, 1, first_end) }
  blank = tracks.map(track => track.for_section())

  bounds = section_bounds(recording, first_end, cores.count())
  tracks = jobs.fold(
    bounds.size - 1,
    tracks,
    section => {
      var later = copy blank
      follow(edit later, recording, bounds[section], bounds[section + 1])
      later
    },
    (edit whole, take later) => {
      for index, track in take later { whole[index].append(track) }
    },
  )

  var findings = List<Finding>()
  for track in take tracks { findings.push(track.finish()) }
  findings
}

// A section is one core's job. Each costs a little to set up, so they begin large, and shrink so
// that the cores finish together.
fn section_bounds(recording: Recording, from: Size, core_count: Int) -> List<Size> {
  stride = recording.piece_size - 1
  var bounds: List<Size> = [from], end = from
  while end < recording.size {
    pieces = max((recording.size - end) / stride / (2 * core_count), fewest_pieces_per_section)
    end = min(end + pieces * stride, recording.size)
    bounds.push(end)
  }

  bounds
}

// The tracks are in order of their wires, and then from the highest glitch limit down.
fn follow(edit tracks: [Track], recording: Recording, from: Size, to: Size) {
  looks = tracks.map(track => track.look)
  wanted = piece.set_of(looks.map(look => look.wire))
  with_falls = piece.set_of(looks.filter(look => look.needs_falls()).map(look => look.wire))
  var buffer = Piece(), found = Edges(), scratch = List<u16>()
  recording.each_piece(from, to, wanted, edit buffer, loaded => {
    var found_on: Int? = none
    for edit track in tracks {
      wire = track.look.wire
      stream = loaded.stream(wire) else continue

      // A wire with no glitches has the same edges at any lower limit.
      if found_on != wire or not found.is_clean() {
        found.find(stream, track.look.glitch_limit, piece.has_wire(with_falls, wire))
        found_on = wire
      }

      track.add(loaded, stream, found, edit scratch)
    }
  })

  for edit track in tracks { track.end_section() }
}
