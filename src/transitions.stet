// Tells a wire's glitches from its real edges.
//
// A pulse is the run of samples between two changes, and is brief if it's no longer than the glitch
// limit. The runs at the two ends of a recording aren't pulses, as nobody saw how long they were.
import ./stream { Changes, Stream }

// One or more changes, with only brief pulses between them. A clean edge has one change, a spike
// has two, and an edge that bounces once has three.
pub data Transition {
  first: Size,  // the sample of the first change
  last: Size,   // the sample of the last change, where the wire settles
  changes: Int,
}

pub fn Transition.is_glitch(self) -> Bool { @changes > 1 }

// Whether the wire settles at the other level from the one that it left.
pub fn Transition.is_edge(self) -> Bool { @changes % 2 == 1 }

pub fn Transition.shifted(self, offset: Size) -> Transition {
  Transition { first: offset + @first, last: offset + @last, changes: @changes }
}

fn Transition.followed_by(self, next: Transition) -> Transition {
  Transition { first: @first, last: next.last, changes: @changes + next.changes }
}

// Puts together the transitions that come in parts, as they do from several streams.
pub type Joiner {
  glitch_limit: Size,
  pub readonly open: Transition? = none,  // the latest one, which may not be over
}

pub fn Joiner.new(glitch_limit: Size) -> Joiner { Joiner { glitch_limit } }

// The part is more of the open transition if the pulse between them is brief. Otherwise that one is
// over, and is returned.
pub inline fn Joiner.add(edit self, part: Transition) -> Transition? {
  if @open is some(open) and part.first - open.last <= @glitch_limit {
    @open = open.followed_by(part)
    return none
  }

  replace(edit @open, part)
}

pub fn Joiner.close(edit self) -> Transition? { @open.take() }

pub type Transitions {
  changes: Changes,
  upcoming: Size?,  // the first change that no transition has taken yet
  glitch_limit: Size,
}

pub fn of(stream: Stream, glitch_limit: Size, from: Size = 0) -> Transitions {
  var changes = stream.changes(from)
  upcoming = changes.next()
  Transitions { changes, upcoming, glitch_limit }
}

pub Transitions is Iterator {
  inline fn next(edit self) -> Transition? {
    first = try @upcoming
    var last = first, changes = 1
    loop {
      @upcoming = @changes.next()
      at = @upcoming else break
      if at - last > @glitch_limit { break }
      last = at
      changes += 1
    }

    Transition { first, last, changes }
  }
}
