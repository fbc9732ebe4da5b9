// Sorts a recording's words into messages. A message is what was clocked in during one frame.
part proofs/messages

import ./clocked { Excerpt }
import ./frames { Frames }
import ./jobs
import ./piece { Wire }
import ./timeline { Span }
import ./words { Contents, Run, Words }

pub data Message { number: Size, frame: Span, bits: Size }

// What the table of words lists. A run is marked if its words may be out of step.
pub type Entry = message(Message) | run(run: read Run, excerpt: read Excerpt, is_marked: Bool)

spec fn bits_in(runs: [Run]) -> Int { runs.sum(run => run.whole.size + run.leftover.size) }
spec fn start_of(run: Run) -> Int { (run.whole + run.leftover).first() else 0 }

fn contents_of(runs: [Run]) -> Contents {
  claim result.bits == bits_in(runs)

  Contents {
    bits: runs.sum(run => run.whole.size + run.leftover.size),
    has_cut_word: runs.any(run => not run.leftover.is_empty() and run.cut_by != :end_of_recording),
  }
}

// Like the words, these can be read a batch at a time, in any order. A frame goes with the batch
// that has the clock's first edge at or after its start.
pub type Messages {
  frames: Frames,
  pub readonly frames_before: List<Size>,  // for each batch, and then the total for all of them

  // All that's in each batch's last frame, by the frame's index, since it may go on in later ones.
  unfinished: Map<Size, Contents>,
}

// Returns none if there's no select wire.
pub fn of(words: Words) -> Messages? {
  frames = try words.framing.frames
  var cursor = frames.cursor(), frames_before: List<Size> = [0]
  for batch in 0..words.batch_count() {
    frames_before.push(cursor.count_begun(words.times_in(batch).last))
  }

  unfinished = jobs.fold(
    words.batch_count(),
    Map<Size, Contents>(),
    batch => shared_parts(words, frames, frames_before, batch),
    (edit all, take parts) => {
      for (index, part) in parts { all.get_or_insert(index, Contents {}).add(part) }
    },
  )
  Messages { frames, frames_before, unfinished }
}

// Returns what a batch has of the last frame before its own, and of the last of its own.
fn shared_parts(
  words: Words,
  frames: Frames,
  frames_before: [Size],
  batch: Size,
) -> List<(Size, Contents)> {
  var cursor = frames.cursor(), indexes = List<Size>()
  for count in frames_before[batch..batch + 2] {
    if count > 0 { indexes.push_unique(count - 1) }
  }

  edges = words.edges_and_next(batch)
  indexes.map(index => (index, words.part_of_frame(batch, edges, cursor.frame(index))))
}

// Deals a batch's runs out to frames, which have to come in order.
type Dealer { rest: [Run], bits_passed: Size = 0 }

// Passes over the runs before a frame, and returns those in it.
inline fn Dealer.deal(edit self, frame: Span) -> [Run] {
  // No bit is lost, or both dealt and counted as outside.
  claim @bits_passed + bits_in(result) + bits_in(@rest) == old @bits_passed + bits_in(old @rest)

  // The frame gets just the runs that begin in it, and only later ones are left.
  claim if are_in_order(old @rest) and frame.start <= frame.end {
    result == (old @rest).filter(run => frame.start <= start_of(run) < frame.end)
      and @rest == (old @rest).filter(run => start_of(run) >= frame.end)
  }

  start = @rest.find_where(run => run.first_edge() >= frame.start) else @rest.size
  @bits_passed += contents_of(@rest[..start]).bits
  later = @rest[start..]
  count = later.find_where(run => run.first_edge() >= frame.end) else later.size
  proof splits_runs(@rest, frame, start, start + count)
  @rest = later[count..]
  later[..count]
}

// Counts the bits that no frame got.
fn Dealer.bits_outside(self) -> Size {
  claim result == @bits_passed + bits_in(@rest)

  @bits_passed + contents_of(@rest).bits
}

spec fn are_in_order(runs: [Run]) -> Bool {
  every index in 1..runs.size { start_of(runs[index - 1]) <= start_of(runs[index]) }
}

// Visits a batch's messages in order, each before its runs of words. Returns how many bits are in
// the batch's other runs, outside the frames.
pub inline fn Messages.each_in<E>(
  self,
  words: Words,
  batch: Size,
  wires: [Wire],
  visit: fn(Entry) fails E,
) -> Size {
  (from, to) = (@frames_before[batch], @frames_before[batch + 1])
  var cursor = @frames.cursor(), outside: Size = 0
  words.with_runs_in(batch, wires, (runs, excerpt) => {
    var dealer = Dealer { rest: runs }
    for index in max(from - 1, 0)..to {
      frame = cursor.frame(index)
      inside = dealer.deal(frame)
      contents = if index == from - 1 or index == to - 1 {
        @unfinished.get(index) else panic("each batch's last frame is kept")
      } else {
        contents_of(inside)
      }

      if index >= from {
        visit(:message(Message { number: index + 1, frame, bits: contents.bits }))
      }

      for run in inside {
        visit(:run(run, excerpt, frame.start == 0 or contents.has_cut_word))
      }
    }

    outside = dealer.bits_outside()
  })

  outside
}

// Visits the messages that go with no batch, since they start after the clock's last edge.
pub fn Messages.each_after_words<E>(self, visit: fn(Message) fails E) {
  var cursor = @frames.cursor()
  for index in @frames_before[@frames_before.size - 1]..@frames.count() {
    visit(Message { number: index + 1, frame: cursor.frame(index), bits: 0 })
  }
}

pub fn Messages.count(self) -> Size { @frames.count() }
