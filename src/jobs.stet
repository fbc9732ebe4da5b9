// Spreads numbered jobs over the cores.
import cores

// Runs each job below `count`, and adds the results to the total in order. Only a few results wait
// at a time. A single job runs on this core, which saves a small recording from starting the
// others.
pub inline fn fold<S: Owned, R: Copy + Owned, E: Copy>(
  count: Size,
  take total: S,
  run: concurrent fn(Size) -> R fails E,
  add: concurrent fn(edit S, take R) fails E,
) -> S {
  if count > 1 {
    return cores.fold(List.filled_by(count, job => Size(job)), :in_order, total, run, add)
  }

  if count == 1 { add(edit total, run(0)) }
  total
}
