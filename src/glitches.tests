import ./helpers { drawn }

test "glitches come back in order from any sample, whether they're few or crowded" {
  count = each(3, most_listed + 2, most_listed + 3)
  stream = drawn("__-_____--_--".repeat(count)[..13 * count / 2])
  run = transitions.of(stream, 1).filter(it => it.is_glitch())
  inner = run[1..run.size - 1]

  (before, after) = (Transition { first: 5, last: 7, changes: 2 }, run[run.size - 1].shifted(100))
  var glitches = Glitches(), later = Glitches()
  glitches.add(before)
  glitches.add_run(inner, stream, 100, 1)
  later.add(after)
  glitches.append(later)

  from = each(0, 7, 8, 111, 112, after.last, after.last + 1)
  var cursor = glitches.cursor(from), found = List<Transition>()
  while cursor.upcoming() is some(glitch) {
    found.push(glitch)
    cursor.advance()
  }

  all = [before] + inner.map(it => it.shifted(100)) + [after]
  expect found == all.filter(it => it.last >= from)
}
