// A generic function is proved for the types that it's called with. These calls have `rank` proved
// for each kind of distance that README.md names.

import ./nearish { Item, Ranking }

pub fn by_int(items: [Item<Int>], distance: fn(Int, Int) -> Int, closest: Int) -> Ranking {
  nearish.rank(items, 0, distance, closest)
}

pub fn by_float(items: [Item<Int>], distance: fn(Int, Int) -> F64, closest: Int) -> Ranking {
  nearish.rank(items, 0, distance, closest)
}

pub fn by_tuple(items: [Item<Int>], distance: fn(Int, Int) -> (F64, Int), closest: Int) -> Ranking {
  nearish.rank(items, 0, distance, closest)
}
