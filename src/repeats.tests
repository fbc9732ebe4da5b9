import ./piece { wire_count }

fn shown(row: Repeat?) -> Text {
  Repeat { first, last_at, count, .. } = row else return ""
  mark = if first.is_marked { "?" } else { "" }
  "{count}{Char(u8(first.values[wire_count - 1]))}{mark}:{first.at}-{last_at} "
}

// A letter is a word, which is marked if it's a capital, and a dot is a row of another kind.
fn folded(pages: [Str]) -> Text {
  var whole = Folder.for_table(), table = "", at: Size = 0
  for letters in pages {
    var page = Folder.for_page(), text = ""
    for letter in letters.bytes {
      var word = Word { at, values: [0; wire_count], is_marked: letter is 'A'..='Z' }
      word.values[wire_count - 1] = letter.lower_ascii()
      text.add(
        if letter == '.' { "{shown(page.end_row())}. " } else { shown(page.add(Repeat.of(word))) }
      )
      at += 1
    }

    for row in whole.append(page) { table.add(shown(row)) }
    table.add(text)
  }

  table + shown(whole.end_row())
}

expect folded([""]) == ""
expect folded(["aaabab"]) == "3a:0-2 1b:3-3 1a:4-4 1b:5-5 "
expect folded([".aa.a."]) == ". 2a:1-2 . 1a:4-4 . "
expect folded(["aaAAa"]) == "2a:0-1 2a?:2-3 1a:4-4 "
expect folded(["ba", "", "aa", "ab"]) == "1b:0-0 4a:1-4 1b:5-5 "

test "the rows are the same wherever the pages are cut" (picks: List<u8>) {
  letters = picks.map(pick => ["a", "a", "a", "A", "b", ".", "|", "|"][pick % 8]).join("")
  expect folded(letters.split('|').list()) == folded([letters.replace("|", "")])
}
