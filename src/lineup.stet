// What an item's chance is, for claims to use. Every item and every alternative takes part here,
// with nothing pruned. None of this is compiled.
//
// A *world* picks one share of each item, so all worlds are equally likely.

part lineup_proofs

import ./item { Item }
import ./order { Route, Stop, has_each_once, times_listed }
import ./sweep { nobody }
import ./triage { Reach, may_be_within, must_be_within }

// One alternative, with the shares that it has of its item's total.
pub spec data Spot { item: Int, shares: Int }

// Each item's total, and a spot for each position. The shares in no spot are an item's absence.
// The first `within` spots are within the limit.
pub spec data Lineup { totals: List<Int>, spots: List<Spot>, within: Int }

pub spec fn lineup_of<Value: Owned>(items: [Item<Value>], route: Route) -> Lineup {
  Lineup {
    totals: items.map(item => item.all_shares()),
    spots: route.stops.map(stop => Spot {
      item: stop.item,
      shares: if stop.is_in(items) { items[stop.item].shares_for(stop.alternative) } else { 0 },
    }),
    within: route.within,
  }
}

pub spec fn Lineup.worlds(self) -> Int { @worlds_of(@totals.size, nobody) }

// The number of worlds in which the item exists within the limit, and fewer than `places` others
// are ahead of it.
pub spec fn Lineup.wins(self, item: Int, places: Int) -> Int { @wins_before(@within, item, places) }

// What `wins` would be with no limit.
pub spec fn Lineup.unlimited_wins(self, item: Int, places: Int) -> Int {
  @wins_before(@spots.size, item, places)
}

// The number of worlds in which fewer than `places` items exist within the limit.
pub spec fn Lineup.unfilled(self, places: Int) -> Int {
  @with_room(@totals.size, nobody, @within, places)
}

pub spec fn Lineup.wins_before(self, position: Int, item: Int, places: Int) -> Int {
  if position <= 0 { return 0 }
  @wins_before(position - 1, item, places)
    + @shares_at(position - 1, item) * @with_room(@totals.size, item, position - 1, places)
}

// The number of worlds of the first n items. The item `left_out` has no part in them.
pub spec fn Lineup.worlds_of(self, n: Int, left_out: Int) -> Int {
  if n <= 0 { return 1 }
  @worlds_of(n - 1, left_out) * if n - 1 == left_out { 1 } else { @total(n - 1) }
}

// The number of those worlds in which fewer than `places` items are before the position. The last
// item either is or isn't.
pub spec fn Lineup.with_room(self, n: Int, left_out: Int, position: Int, places: Int) -> Int {
  if n <= 0 { return Int(places > 0) }
  if n - 1 == left_out { return @with_room(n - 1, left_out, position, places) }

  passed = @shares_before(position, n - 1)
  (@total(n - 1) - passed) * @with_room(n - 1, left_out, position, places)
    + passed * @with_room(n - 1, left_out, position, places - 1)
}

pub spec fn Lineup.total(self, item: Int) -> Int { @totals.get(item) else 0 }

pub spec fn Lineup.shares_at(self, position: Int, item: Int) -> Int {
  if 0 <= position < @spots.size and @spots[position].item == item {
    @spots[position].shares
  } else {
    0
  }
}

pub spec fn Lineup.shares_before(self, position: Int, item: Int) -> Int {
  if position <= 0 { return 0 }
  @shares_before(position - 1, item) + @shares_at(position - 1, item)
}

pub spec fn Lineup.absence(self, item: Int) -> Int {
  @total(item) - @shares_before(@spots.size, item)
}

// Every spot can happen, and no item has more shares in its spots than it has in all.
pub spec fn Lineup.is_valid(self) -> Bool {
  0 <= @within <= @spots.size
    and (every spot in @spots { 0 <= spot.item < @totals.size and spot.shares > 0 })
    and every item, total in @totals { total > 0 and @absence(item) >= 0 }
}

// Each reach runs from its item's first spot to its last, or to the end if it may be absent.
pub spec fn Lineup.has_reaches(self, reaches: [Reach]) -> Bool {
  @is_valid()
    and reaches.size == @totals.size
    and (every position, spot in @spots {
      reaches[spot.item].first <= position <= reaches[spot.item].last
    })
    and every item, reach in reaches {
      reach.last <= @spots.size
        and (reach.first == @spots.size or @spots[reach.first].item == item)
        and if reach.last == @spots.size {
          @absence(item) > 0
        } else {
          @absence(item) == 0 and @spots[reach.last].item == item
        }
    }
}

pub spec fn product(factors: [Int]) -> Int {
  last = factors.last() else return 1
  product(factors[..factors.size - 1]) * last
}
