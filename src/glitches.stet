// Keeps where one wire's glitches are.
import ./stream { Stream }
import ./timeline { Span }
import ./transitions { Transition }

// With more than this many in a piece, as on a loose wire, its stream is smaller than their list.
const most_listed = 256

type Members = listed(List<Transition>) | crowded(stream: Stream, offset: Size, glitch_limit: Size)

// The glitches from `earliest` on that have ended by the sample `last`.
type Group { earliest: Transition, last: Size, members: Members }

fn Group.list(self) -> List<Transition> {
  match @members {
    :listed(glitches) => glitches
    :crowded(stream, offset, glitch_limit) => {
      transitions.of(stream, glitch_limit)
        .map(transition => transition.shifted(offset))
        .filter(it => it.is_glitch() and @earliest.first <= it.first and it.last <= @last)
    }
  }
}

pub type Glitches { groups: List<Group> = [] }

pub fn Glitches.new() -> Glitches { Glitches {} }

pub fn Glitches.add(edit self, glitch: Transition) {
  @groups.push(Group { earliest: glitch, last: glitch.last, members: :listed([glitch]) })
}

// Adds a run of the glitches in a stream, which begins at the sample `offset`.
pub fn Glitches.add_run(
  edit self,
  run: [Transition],
  stream: Stream,
  offset: Size,
  glitch_limit: Size,
) {
  if run.is_empty() { return }
  members: Members = if run.size > most_listed {
    :crowded(stream, offset, glitch_limit)
  } else {
    :listed(run.map(glitch => glitch.shifted(offset)))
  }

  @groups.push(Group {
    earliest: run[0].shifted(offset),
    last: offset + run[run.size - 1].last,
    members,
  })
}

pub fn Glitches.append(edit self, take later: Glitches) { @groups.append(take later.groups) }

// Returns spans that have all of the glitches between them.
pub fn Glitches.spans(self) -> List<Span> {
  @groups.map(group => Span { start: group.earliest.first, end: group.last + 1 })
}

// Goes through a wire's glitches in order. Every batch of words makes one, however far off the next
// glitch is, so a group isn't listed until its first glitch has been passed.
pub type Cursor { unopened: [Group], opened: List<Transition> = [], at: Size = 0 }

// Begins at the first glitch that hasn't ended before `from`.
pub fn Glitches.cursor(self, from: Size = 0) -> Cursor {
  var cursor = Cursor { unopened: @groups[@groups.partition_point(group => group.last < from)..] }
  cursor.skip_to(from)
  cursor
}

pub fn Cursor.upcoming(self) -> Transition? { @opened.get(@at) else @unopened.first()?.earliest }

pub fn Cursor.advance(edit self) {
  if @at >= @opened.size { @open_next() }
  @at += 1
}

pub fn Cursor.skip_to(edit self, from: Size) {
  while @upcoming() is some(glitch) and glitch.last < from { @advance() }
}

fn Cursor.open_next(edit self) {
  group = @unopened.first() else return
  (@opened, @at) = (group.list(), 0)
  @unopened = @unopened[1..]
}
