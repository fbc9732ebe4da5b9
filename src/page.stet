// Decides which rows a part of the table of words has.
import ./bus { Bus }
import ./clocked { Excerpt }
import ./glitch_marks { GlitchMarks }
import ./messages { Entry }
import ./repeats { Folder, Repeat, Word }
import ./rows { Rows }
import ./words { BitOrder, Run, WordSize }

// With --fold, the first row and the last may still be in the folder.
pub data Page { rows: Rows, folder: Folder }

pub inline fn Page.add(edit self, entry: Entry, bus: Bus, edit marks: GlitchMarks) {
  match entry {
    :message(message) => {
      @end_repeat()
      @rows.add_frame(message)
    }
    :run(run, excerpt, is_marked) => {
      size = bus.words.framing.word_size
      words = WholeWords { run, excerpt, size, order: bus.order, is_marked }
      @add_whole(words, bus.folds, edit marks)
      first = run.leftover.first() else return
      @end_repeat()
      @rows.add_incomplete(first, bits_that_came(bus, run, excerpt), marks.on(run.leftover))
    }
  }
}

// A run's whole words, and how to read them.
type WholeWords {
  run: read Run,
  excerpt: read Excerpt,
  size: WordSize,
  order: BitOrder,
  is_marked: Bool,
}

inline fn WholeWords.word_at(self, edge: Size) -> Word {
  values = @run.values(@excerpt, edge, @size, @order)
  Word { at: @run.whole[edge], values, is_marked: @is_marked }
}

// A word with a glitch gets a row of its own, and the clean ones between those go in together.
inline fn Page.add_whole(edit self, words: WholeWords, folds: Bool, edit marks: GlitchMarks) {
  edges = words.run.whole
  var done: Size = 0
  while done < edges.size {
    end = marks.find(edges, words.size, done) else edges.size
    if end == done {
      done += words.size
      @end_repeat()
      @rows.add_glitched(words.word_at(end), marks.on(edges[end..done]))
    } else {
      if folds { @fold_clean(words, done, end) } else { @list_clean(words, done, end) }
      done = end
    }
  }
}

// This and fold_clean take the words whose edges are `run.whole[from..to]`.
simd fn Page.list_clean(edit self, words: WholeWords, from: Size, to: Size) {
  count = (to - from) / words.size
  @rows.add_words(count, words.is_marked, index => words.word_at(from + index * words.size))
}

simd fn Page.fold_clean(edit self, words: WholeWords, from: Size, to: Size) {
  for edge in from..to by words.size {
    if @folder.add(Repeat.of(words.word_at(edge))) is some(ended) { @rows.add_repeat(ended) }
  }
}

// This has to come before any row that doesn't go through the folder.
inline fn Page.end_repeat(edit self) {
  if @folder.end_row() is some(ended) { @rows.add_repeat(ended) }
}

// These stay in binary, so that nobody takes them for a word's value.
fn bits_that_came(bus: Bus, run: Run, excerpt: Excerpt) -> Text {
  var text = "{run.leftover.size} of {bus.words.framing.word_size} bits"
  bits = run.leftover_bits(excerpt)
  for column, wire in bus.data { text.add(", {bits[column]} on wire {wire}") }
  text
}
