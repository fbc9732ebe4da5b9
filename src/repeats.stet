// Folds words that repeat into one row. The table's pages are made apart, on several cores, and a
// repeat can run through any number of them.
import ./clocked { Row }

// A whole word with no glitch on it. It's marked if it may be out of step.
pub data Word { at: Size, values: Row, is_marked: Bool }

// The words of one row, which may be just one.
pub type Repeat { pub readonly first: Word, pub readonly last_at: Size, pub readonly count: Size }

pub inline fn Repeat.of(word: Word) -> Repeat { Repeat { first: word, last_at: word.at, count: 1 } }

// A row has one mark for all of its words, so they have to agree on that too.
inline fn Repeat.matches(self, other: Repeat) -> Bool {
  @first.values == other.first.values and @first.is_marked == other.first.is_marked
}

// Takes the words of a table or a page in order, and gives back each row once it has ended.
pub type Folder {
  open: Repeat? = none,  // the last row, which later words may join
  held: Repeat? = none,  // a page's first row, which may be the rest of an earlier page's last
  is_at_page_top: Bool,  // whether it's for a page in which no row has ended yet
}

pub fn Folder.for_table() -> Folder { Folder { is_at_page_top: false } }
pub fn Folder.for_page() -> Folder { Folder { is_at_page_top: true } }

// Returns the row before these words, if they end it.
pub inline fn Folder.add(edit self, next: Repeat) -> Repeat? {
  if edit @open is some(open) and open.matches(next) {
    open.last_at = next.last_at
    open.count += next.count
    return none
  }

  ended = if @open is none { none } else { @end_row() }
  @open = next
  ended
}

// Call this before a row of another kind, and at the end of the table.
pub inline fn Folder.end_row(edit self) -> Repeat? {
  if @is_at_page_top { (@held, @is_at_page_top) = (@open.take(), false) }

  // Without --fold there's never a row, and `take` would still copy its bytes.
  if @open is none { none } else { @open.take() }
}

// Takes over what the next page's folder still has. Returns the rows that go above those that it
// gave back.
pub fn Folder.append(edit self, page: Folder) -> List<Repeat> {
  var rows = List<Repeat>()
  if page.held is some(held) and @add(held) is some(row) { rows.push(row) }
  if not page.is_at_page_top and @end_row() is some(row) { rows.push(row) }
  if page.open is some(open) and @add(open) is some(row) { rows.push(row) }
  rows
}
