// Tests that long lists don't take time or memory that their answers don't need. A test measures CPU
// time in steps, so these limits don't depend on the machine.

import nearish { Fraction, Item }
import tasks

fn as_is(_query: (), distance: Int) -> Int { distance }

test "a place for every item doesn't make a long list slow" {
  items = List.filled_by(4000, place => Item<Int>.new([(place, 1)], Fraction(1, 2)))
  ranking = tasks.isolated(
    limits: tasks.Limits { cpu: :total(5s) },
    () => nearish.rank(items, (), as_is, closest: items.size),
  )

  expect ranking.standings.size == 4000
  expect ranking.standings.all(standing => standing.among_closest == Fraction(1, 2))
}
