// A generic function is proved for the types that it's called with. These calls have `rank` and
// `shortlist` proved for each kind of distance that README.md names, with any limit or none.

import ./nearish { Fraction, Item, Ranking, Shortlist }

pub fn by_int(
  items: [Item<Int>],
  distance: fn(Int, Int) -> Int,
  closest: Int,
  limit: Int?,
) -> Ranking {
  nearish.rank(items, 0, distance, closest, limit)
}

pub fn by_float(
  items: [Item<Int>],
  distance: fn(Int, Int) -> F64,
  closest: Int,
  limit: F64?,
) -> Ranking {
  nearish.rank(items, 0, distance, closest, limit)
}

pub fn by_tuple(
  items: [Item<Int>],
  distance: fn(Int, Int) -> (F64, Int),
  closest: Int,
  limit: (F64, Int)?,
) -> Ranking {
  nearish.rank(items, 0, distance, closest, limit)
}

pub fn shortlist_by_int(
  items: [Item<Int>],
  distance: fn(Int, Int) -> Int,
  bar: Fraction,
  closest: Int,
  limit: Int?,
) -> Shortlist {
  nearish.shortlist(items, 0, distance, bar, closest, limit)
}

pub fn shortlist_by_float(
  items: [Item<Int>],
  distance: fn(Int, Int) -> F64,
  bar: Fraction,
  closest: Int,
  limit: F64?,
) -> Shortlist {
  nearish.shortlist(items, 0, distance, bar, closest, limit)
}

pub fn shortlist_by_tuple(
  items: [Item<Int>],
  distance: fn(Int, Int) -> (F64, Int),
  bar: Fraction,
  closest: Int,
  limit: (F64, Int)?,
) -> Shortlist {
  nearish.shortlist(items, 0, distance, bar, closest, limit)
}
