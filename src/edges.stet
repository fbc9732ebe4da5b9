// Finds all of one wire's glitches and edges in a piece, many blocks at a time.
import masks
import ./positions { Lister, Positions }
import ./stream { Stream, block_size }
import ./transitions { Transition }

const row_blocks = 16

// The piece's first and last transitions may go on in the pieces beside it, so they're kept apart
// from the inner ones. It's used again and again, so that its memory is allocated only once.
pub type Edges {
  pub readonly changes: Int = 0,
  pub readonly first: Transition? = none,
  pub readonly last: Transition? = none,  // none if there's only one
  pub readonly inner_glitches: List<Transition> = [],
  pub readonly inner_count: Int = 0,
  settled: List<u64> = [],  // a bit for each inner edge, at the sample where it settles
  rising: Lister = Lister(),
  falling: Lister = Lister(),
}

pub fn Edges.new() -> Edges { Edges {} }

pub fn Edges.find(edit self, stream: Stream, glitch_limit: Size, with_falls: Bool) {
  claim @changes == stream.change_count()

  count = stream.block_count()
  padded = count.round_up(row_blocks) + 1
  @settled.grow_to(padded, 0)
  @settled[count..padded].fill(0)
  @changes = stream.mark_changes(edit @settled[..count])

  @inner_glitches.clear()
  find_glitches(stream, @settled[..padded], glitch_limit, edit @inner_glitches)
  @first = transitions.of(stream, glitch_limit).first()
  last = last_transition(@settled[..count], @inner_glitches)
  @last = if last == @first { none } else { last }
  @leave_inner_edges()

  listed = count.round_up(positions.row_size)
  @rising.list(@settled[..listed], stream.blocks[..listed], 0)
  if with_falls {
    @falling.list(@settled[..listed], stream.blocks[..listed], u64.max_value())
  }
}

pub fn Edges.rises(self) -> Positions { @rising.positions() }

// These are only right if `find` was asked for them.
pub fn Edges.falls(self) -> Positions { @falling.positions() }

// Whether every pulse between two of the piece's changes is longer than the glitch limit.
pub fn Edges.is_clean(self) -> Bool {
  @inner_glitches.is_empty() and (@first?.changes else 1) == 1 and (@last?.changes else 1) == 1
}

// Clears the other changes from `settled`, and the outer glitches from the list.
fn Edges.leave_inner_edges(edit self) {
  @inner_glitches.retain(glitch => glitch != @first and glitch != @last)
  @inner_count = @changes
  for glitch in @inner_glitches {
    clear_bits(edit @settled, glitch.first, glitch.last + Int(not glitch.is_edge()))
    @inner_count -= glitch.changes - Int(glitch.is_edge())
  }

  for outer in [@first, @last] {
    transition = outer else continue
    clear_bits(edit @settled, transition.first, transition.last + 1)
    @inner_count -= transition.changes
  }
}

fn clear_bits(edit blocks: [u64], from: Size, to: Size) {
  for index in from / block_size..to.ceil_div(block_size) {
    start = index * block_size
    from_on = u64.max_value() <<% max(from - start, 0)
    before_to = u64.max_value() >> max(start + block_size - to, 0)
    blocks[index] &= ~(from_on & before_to)
  }
}

fn last_transition(changes: [u64], glitches: [Transition]) -> Transition? {
  index = try changes.find_last_where(mask => mask != 0)
  at = index * block_size + changes[index].bit_width() - 1
  if glitches.last() is some(glitch) and glitch.last == at { return glitch }
  Transition { first: at, last: at, changes: 1 }
}

// `changes` is padded with zeros to whole rows, and has one more block after those.
simd fn find_glitches(stream: Stream, changes: [u64], limit: Size, edit found: List<Transition>) {
  require changes.size % row_blocks == 1

  if limit == 0 { return }
  if limit > block_size {
    for transition in transitions.of(stream, limit) {
      if transition.is_glitch() { found.push(transition) }
    }

    return
  }

  var searched: Size = 0
  for row in 0..changes.size / row_blocks {
    first_block = row * row_blocks
    brief = brief_pulses(changes[first_block..first_block + row_blocks + 1], limit)
    if masks.bitmask_x16(k => brief[k] != 0) == 0 { continue }

    var copied = [u64(0); row_blocks]
    for k in 0..row_blocks { copied[k] = brief[k] }
    add_glitches(stream, copied, first_block, limit, edit searched, edit found)
  }
}

// Marks each change that has another no more than `limit` samples after it.
inline fn brief_pulses(changes: [u64], limit: Size) -> [u64; row_blocks] {
  require changes.size == row_blocks + 1, 1 <= limit <= block_size

  // Bit n of `near` is set if there's a change in the `reach` samples after sample n. `beyond` is
  // the same for the next block, as far as that block alone shows.
  var near = [u64(0); row_blocks], beyond = [u64(0); row_blocks], reach = 1
  for k in 0..row_blocks { near[k] = (changes[k] >> 1) | (changes[k + 1] <<% 63) }
  for k in 0..row_blocks { beyond[k] = changes[k + 1] >> 1 }
  while reach < limit {
    step = min(reach, limit - reach)
    for k in 0..row_blocks {
      near[k] |= (near[k] >> step) | (beyond[k] <<% (block_size - step))
    }

    for k in 0..row_blocks { beyond[k] |= beyond[k] >> step }
    reach += step
  }

  for k in 0..row_blocks { near[k] &= changes[k] }
  near
}

// Adds the glitch that each brief pulse is in, unless it's before `searched`.
fn add_glitches(
  stream: Stream,
  brief: [u64],
  first_block: Size,
  limit: Size,
  edit searched: Size,
  edit found: List<Transition>,
) {
  for k, mask in brief {
    var unvisited = mask
    while unvisited != 0 {
      at = (first_block + k) * block_size + masks.first_set_bit(unvisited)
      unvisited = masks.clear_first_set_bit(unvisited)
      if at < searched { continue }
      glitch = transitions.of(stream, limit, from: at).first() else panic("it starts at a change")
      found.push(glitch)
      searched = glitch.last + 1
    }
  }
}
