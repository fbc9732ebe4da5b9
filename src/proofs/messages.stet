// Lemmas for dealing runs out to frames.
part of messages

proof fn splits_runs(runs: [Run], frame: Span, from: Size, to: Size) {
  require from <= to <= runs.size
  require every index in 0..from { start_of(runs[index]) < frame.start }
  require from == runs.size or start_of(runs[from]) >= frame.start
  require every index in from..to { start_of(runs[index]) < frame.end }
  require to == runs.size or start_of(runs[to]) >= frame.end
  claim if are_in_order(runs) and frame.start <= frame.end {
    runs[from..to] == runs.filter(run => frame.start <= start_of(run) < frame.end)
      and runs[to..] == runs.filter(run => start_of(run) >= frame.end)
  }

  if are_in_order(runs) and frame.start <= frame.end {
    filters_parts(runs[..from], runs[from..to], runs[to..], frame)
  }
}

proof fn filters_parts(before: [Run], inside: [Run], after: [Run], frame: Span) {
  require frame.start <= frame.end
  require every run in before { start_of(run) < frame.start }
  require every run in inside { frame.start <= start_of(run) < frame.end }
  require every run in after { start_of(run) >= frame.end }
  claim inside == (before + inside + after).filter(run => frame.start <= start_of(run) < frame.end)
  claim after == (before + inside + after).filter(run => start_of(run) >= frame.end)
}
