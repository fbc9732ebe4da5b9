// Folds words that repeat into one row. The table's pages are made apart, on several cores, and a
// repeat can run through any number of them.
import ./clocked { Row }

// A whole word. It's marked if it may be out of step.
pub data Word { at: Size, values: Row, is_marked: Bool }

// The words of one row, which may be just one.
pub type Repeat {
  pub readonly first: Word,
  pub readonly last_at: Size,
  pub readonly count: Size,
  words: ProofOnly<List<Word>>,
}
  // All that a row says is true of its words.
  claim @count == @words.size > 0 and @first == @words[0] and @last_at == @words[@count - 1].at
  claim every word in @words { are_alike(word, @first) }

spec fn are_alike(one: Word, other: Word) -> Bool {
  one.values == other.values and one.is_marked == other.is_marked
}

spec fn words_of(row: Repeat?) -> [Word] {
  if row is some(repeat) { repeat.words } else { [] }
}

pub inline fn Repeat.of(word: Word) -> Repeat {
  claim result.words == [word]

  Repeat { first: word, last_at: word.at, count: 1, words: proof_only([word]) }
}

// A row has one mark for all of its words, so they have to agree on that too.
inline fn Repeat.matches(self, other: Repeat) -> Bool {
  @first.values == other.first.values and @first.is_marked == other.first.is_marked
}

inline fn Repeat.extend(edit self, later: Repeat) {
  proved require are_alike(@first, later.first)

  @last_at = later.last_at
  @count += later.count
  @words = proof_only(@words + later.words)
}

// Takes the words of a table or a page in order, and gives back each row once it has ended.
pub type Folder {
  open: Repeat? = none,  // the last row, which later words may join
  held: Repeat? = none,  // a page's first row, which may be the rest of an earlier page's last
  is_at_page_top: Bool,  // whether it's for a page in which no row has ended yet
}
  claim if @is_at_page_top { @held is none }

// Whether a step leaves the held row ahead of all those that have been given back.
spec fn Folder.keeps_order(self, before: Folder, gave_row: Bool) -> Bool {
  if before.is_at_page_top {
    not (@is_at_page_top and gave_row)
  } else {
    not @is_at_page_top and identical(@held, before.held)
  }
}

// The folder's words, with some that it has just given back in their place.
spec fn Folder.words_with(self, given_back: [Word]) -> [Word] {
  words_of(@held) + given_back + words_of(@open)
}

pub fn Folder.for_table() -> Folder {
  claim result.words_with([]) == [] and not result.is_at_page_top

  Folder { is_at_page_top: false }
}

pub fn Folder.for_page() -> Folder {
  claim result.words_with([]) == []

  Folder { is_at_page_top: true }
}

// Returns the row before these words, if they end it.
pub inline fn Folder.add(edit self, next: Repeat) -> Repeat? {
  // No word is lost, made up or moved.
  claim @words_with(words_of(result)) == (old self).words_with([]) + next.words
  claim @keeps_order(old self, result is not none)

  // They join the last row just when they're like its words.
  claim words_of(@open)
    == if old @open is some(last) and are_alike(last.first, next.first) {
      last.words + next.words
    } else {
      next.words
    }

  if edit @open is some(open) and open.matches(next) {
    open.extend(next)
    return none
  }

  ended = if @open is none { none } else { @end_row() }
  @open = next
  ended
}

// Call this before a row of another kind, and at the end of the table.
pub inline fn Folder.end_row(edit self) -> Repeat? {
  claim @words_with(words_of(result)) == (old self).words_with([])
  claim @keeps_order(old self, result is not none)

  // No later word can join an earlier row, even another page's.
  claim @open is none and not @is_at_page_top

  if @is_at_page_top { (@held, @is_at_page_top) = (@open.take(), false) }

  // Without --fold there's never a row, and `take` would still copy its bytes.
  if @open is none { none } else { @open.take() }
}

// Takes over what the next page's folder still has. Returns the rows that go above those that it
// gave back.
pub fn Folder.append(edit self, page: Folder) -> List<Repeat> {
  // No word is lost, made up or moved where two pages meet.
  claim @words_with(result.flat_map(row => row.words))
    == (old self).words_with([]) + page.words_with([])
  claim @keeps_order(old self, result.size > 0)

  // If the page gave rows back, just the words that come after them are left.
  claim if not page.is_at_page_top { words_of(@open) == words_of(page.open) }

  var rows = List<Repeat>()
  if page.held is some(held) and @add(held) is some(row) { rows.push(row) }
  if not page.is_at_page_top and @end_row() is some(row) { rows.push(row) }
  if page.open is some(open) and @add(open) is some(row) { rows.push(row) }
  rows
}
