// A generic function is proved for the types that it's called with. These calls have `rank` and
// `shortlist` proved for each kind of distance that README.md names.

import ./nearish { Fraction, Item, Ranking, Shortlist }

pub fn by_int(items: [Item<Int>], distance: fn(Int, Int) -> Int, closest: Int) -> Ranking {
  nearish.rank(items, 0, distance, closest)
}

pub fn by_float(items: [Item<Int>], distance: fn(Int, Int) -> F64, closest: Int) -> Ranking {
  nearish.rank(items, 0, distance, closest)
}

pub fn by_tuple(items: [Item<Int>], distance: fn(Int, Int) -> (F64, Int), closest: Int) -> Ranking {
  nearish.rank(items, 0, distance, closest)
}

pub fn shortlist_by_int(
  items: [Item<Int>],
  distance: fn(Int, Int) -> Int,
  bar: Fraction,
  closest: Int,
) -> Shortlist {
  nearish.shortlist(items, 0, distance, bar, closest)
}

pub fn shortlist_by_float(
  items: [Item<Int>],
  distance: fn(Int, Int) -> F64,
  bar: Fraction,
  closest: Int,
) -> Shortlist {
  nearish.shortlist(items, 0, distance, bar, closest)
}

pub fn shortlist_by_tuple(
  items: [Item<Int>],
  distance: fn(Int, Int) -> (F64, Int),
  bar: Fraction,
  closest: Int,
) -> Shortlist {
  nearish.shortlist(items, 0, distance, bar, closest)
}
