// Why the screen's numbers are never below the true chances.

part of screen

// The number of worlds of the first n items in which fewer than `capacity` of them are passed, if
// item i is passed with `passed[i]` of its shares.
spec fn room_among(lineup: Lineup, passed: [Int], n: Int, capacity: Int) -> Int {
  if n <= 0 { return Int(capacity > 0) }
  shares = passed.get(n - 1) else 0
  (lineup.total(n - 1) - shares) * room_among(lineup, passed, n - 1, capacity)
    + shares * room_among(lineup, passed, n - 1, capacity - 1)
}

spec fn all_passed(lineup: Lineup, position: Int) -> List<Int> {
  range_list(0, lineup.totals.size).map(item => lineup.shares_before(position, item))
}

spec fn passed_outside(left_out: Set<Int>, lineup: Lineup, position: Int) -> List<Int> {
  range_list(0, lineup.totals.size)
    .map(item => if left_out.has(item) { 0 } else { lineup.shares_before(position, item) })
}

// The crowd has at least as much room as there is among the items with these passed shares.
spec fn covers(crowd: Crowd, scale: Int, lineup: Lineup, passed: [Int]) -> Bool {
  opaque

  every capacity in 0..=crowd.places {
    scale * room_among(lineup, passed, lineup.totals.size, capacity)
      <= crowd.room_at(capacity) * lineup.worlds()
  }
}

// The item's shares win at most `most` units, if it wins in so many worlds.
spec fn is_bound(lineup: Lineup, item: Int, wins: Int, most: Int, scale: Int) -> Bool {
  scale * wins * lineup.total(item) <= most * lineup.worlds()
}

// The same, apart from a chance that's less than negligible.
spec fn is_nearly_bound(lineup: Lineup, item: Int, wins: Int, most: Int, scale: Int) -> Bool {
  is_bound(lineup, item, wins, most + (negligible.value() - 1) * lineup.total(item), scale)
}

spec fn Estimate.is_at(self, position: Int, lineup: Lineup) -> Bool {
  lineup.is_valid()
    and 0 <= position <= lineup.spots.size
    and @totals.size == lineup.totals.size
    and @passed.size == lineup.totals.size
    and @wins.size == lineup.totals.size
    and (every item, shares in @passed { shares.value() == lineup.shares_before(position, item) })
    and (every item, total in @totals {
      @passed[item].value() == 0 or total.value() == lineup.total(item)
    })
    and every item, most in @wins {
      is_bound(
        lineup,
        item,
        lineup.wins_before(position, item, @places),
        most.value(),
        @scale.value(),
      )
    }
}

// What `pass` needs.
spec fn Estimate.is_ready(
  self,
  lineup: Lineup,
  from: Int,
  to: Int,
  crowd: Crowd,
  left_out: Set<Int>,
) -> Bool {
  @is_at(from, lineup)
    and crowd.places == @places
    and covers(crowd, @scale.value(), lineup, passed_outside(left_out, lineup, from))
    and every position, spot in lineup.spots {
      if from <= position < to { left_out.has(spot.item) }
    }
}

spec fn Estimate.has_room_within(self, units: Int, lineup: Lineup, position: Int) -> Bool {
  @scale.value() * room_among(lineup, all_passed(lineup, position), lineup.totals.size, @places)
    <= units * lineup.worlds()
}

// What `pass` leaves.
spec fn Estimate.has_passed(self, position: Int, room: Nat, lineup: Lineup) -> Bool {
  @is_at(position, lineup) and @has_room_within(room.value(), lineup, position)
}

// Both are screens of the same items, for the same places and in the same units.
spec fn Screen.is_like(self, other: Screen<Value>) -> Bool {
  identical(@items, other.items)
    and identical(@route, other.route)
    and @estimate.places == other.estimate.places
    and @estimate.scale == other.estimate.scale
    and @estimate.wins.size == other.estimate.wins.size
}

spec fn are_no_more(fewer: [Int], more: [Int], lineup: Lineup) -> Bool {
  fewer.size == lineup.totals.size
    and more.size == lineup.totals.size
    and every item, total in lineup.totals { 0 <= fewer[item] <= more[item] <= total }
}

// There's no more room if more shares are passed, or if the capacity is lower.
proof fn less_room_among(lineup: Lineup, fewer: [Int], more: [Int], n: Int, low: Int, high: Int) {
  require are_no_more(fewer, more, lineup), 0 <= n <= lineup.totals.size, low <= high
  claim 0 <= room_among(lineup, more, n, low) <= room_among(lineup, fewer, n, high)

  if n > 0 {
    less_room_among(lineup, more, more, n - 1, low - 1, low)
    less_room_among(lineup, fewer, more, n - 1, low, high)
    less_room_among(lineup, fewer, more, n - 1, low - 1, high - 1)
    mixing(
      lineup.total(n - 1),
      fewer[n - 1],
      more[n - 1],
      room_among(lineup, more, n - 1, low),
      room_among(lineup, more, n - 1, low - 1),
      room_among(lineup, fewer, n - 1, high),
      room_among(lineup, fewer, n - 1, high - 1),
    )
  }
}

proof fn mixing(
  total: Int,
  fewer: Int,
  more: Int,
  if_left: Int,
  if_passed: Int,
  most_if_left: Int,
  most_if_passed: Int,
) {
  require 0 <= fewer <= more <= total, fewer == more or if_passed <= if_left
  require if_left <= most_if_left, if_passed <= most_if_passed
  claim (total - more) * if_left + more * if_passed
    <= (total - fewer) * most_if_left + fewer * most_if_passed
}

proof fn no_room_among(lineup: Lineup, passed: [Int], n: Int, capacity: Int) {
  require capacity <= 0
  claim room_among(lineup, passed, n, capacity) == 0

  if n > 0 {
    no_room_among(lineup, passed, n - 1, capacity)
    no_room_among(lineup, passed, n - 1, capacity - 1)
  }
}

proof fn all_room(lineup: Lineup, passed: [Int], n: Int, capacity: Int) {
  require every shares in passed { shares == 0 }
  claim room_among(lineup, passed, n, capacity)
    == if capacity > 0 { lineup.worlds_of(n, nobody) } else { 0 }

  if n > 0 { all_room(lineup, passed, n - 1, capacity) }
}

// Any item can be the last to be counted.
proof fn one_more(lineup: Lineup, passed: [Int], item: Int, shares: Int, n: Int, capacity: Int) {
  spec total = lineup.total(item)
  spec after = room_among(lineup, passed.with_item_at(item, shares), n, capacity)

  require 0 <= item < passed.size, passed[item] == 0

  claim if item >= n { after == room_among(lineup, passed, n, capacity) }
  claim if item < n {
    total * after
      == (total - shares) * room_among(lineup, passed, n, capacity)
        + shares * room_among(lineup, passed, n, capacity - 1)
  }

  if n > 0 {
    one_more(lineup, passed, item, shares, n - 1, capacity)
    one_more(lineup, passed, item, shares, n - 1, capacity - 1)
  }
}

// To count none of an item's shares as passed is to leave it out, once for each of them.
proof fn room_without(lineup: Lineup, item: Int, position: Int, n: Int, capacity: Int) {
  require 0 <= item < lineup.totals.size, 0 <= n <= lineup.totals.size
  claim room_among(lineup, all_passed(lineup, position).with_item_at(item, 0), n, capacity)
    == lineup.with_room(n, item, position, capacity) * if item < n { lineup.total(item) } else { 1 }

  if n > 0 {
    room_without(lineup, item, position, n - 1, capacity)
    room_without(lineup, item, position, n - 1, capacity - 1)
  }
}

proof fn shares_in_order(lineup: Lineup, from: Int, to: Int) {
  require lineup.is_valid(), 0 <= from <= to <= lineup.spots.size
  claim every item in 0..lineup.totals.size {
    0 <= lineup.shares_before(from, item) <= lineup.shares_before(to, item) <= lineup.total(item)
  }
}

proof fn Estimate.starting(self, lineup: Lineup, from: Int, to: Int, crowd: Crowd, met: Set<Int>) {
  spec passed = passed_outside(met, lineup, from)

  require @is_at(from, lineup), from <= to <= lineup.spots.size, crowd.places == @places
  require every position in 0..to { met.has(lineup.spots[position].item) }
  require every capacity in 0..=@places {
    crowd.room_at(capacity) == if capacity > 0 { @scale.value() } else { 0 }
  }

  claim @is_ready(lineup, from, to, crowd, met)

  prove every item in 0..passed.size { passed[item] == 0 }
  prove every capacity in 0..=@places {
    @scale.value() * room_among(lineup, passed, lineup.totals.size, capacity)
      == crowd.room_at(capacity) * lineup.worlds()
  } by {
    all_room(lineup, passed, lineup.totals.size, capacity)
  }
}

proof fn adding(
  before: Crowd,
  after: Crowd,
  scale: Int,
  lineup: Lineup,
  passed: [Int],
  item: Int,
  shares: Int,
) {
  spec total = lineup.total(item)
  spec n = lineup.totals.size

  require lineup.is_valid(),
    passed.size == n,
    0 <= item < n,
    passed[item] == 0,
    0 <= shares <= total
  require covers(before, scale, lineup, passed), after.places == before.places
  require every capacity in 0..=after.places {
    after.room_at(capacity) * total >= before.room_with(capacity, shares, total)
  }

  claim covers(after, scale, lineup, passed.with_item_at(item, shares))

  leaving_out(lineup, n, nobody)
  no_room_among(lineup, passed, n, -1)
  prove every capacity in 0..=after.places {
    scale * room_among(lineup, passed.with_item_at(item, shares), n, capacity)
      <= after.room_at(capacity) * lineup.worlds()
  } by {
    one_more(lineup, passed, item, shares, n, capacity)
    spec if_left = scale * room_among(lineup, passed, n, capacity)
    spec if_passed = scale * room_among(lineup, passed, n, capacity - 1)
    spec room = scale * room_among(lineup, passed.with_item_at(item, shares), n, capacity)
    prove total * room == (total - shares) * if_left + shares * if_passed
    mixing(
      total,
      shares,
      shares,
      if_left,
      if_passed,
      before.room_at(capacity) * lineup.worlds(),
      before.room_at(capacity - 1) * lineup.worlds(),
    )
    prove total * room <= before.room_with(capacity, shares, total) * lineup.worlds()
    prove before.room_with(capacity, shares, total) * lineup.worlds()
      <= after.room_at(capacity) * total * lineup.worlds()
    prove total * room <= total * (after.room_at(capacity) * lineup.worlds())
  }
}

// A crowd that was right at one position is still right at a later one.
proof fn moving_on(
  crowd: Crowd,
  scale: Int,
  lineup: Lineup,
  from: Int,
  to: Int,
  left_out: Set<Int>,
) {
  spec before = passed_outside(left_out, lineup, from)
  spec after = passed_outside(left_out, lineup, to)

  require lineup.is_valid(), 0 <= from <= to <= lineup.spots.size, scale >= 0
  require covers(crowd, scale, lineup, before)

  claim covers(crowd, scale, lineup, after)

  still_covers(crowd, scale, lineup, before, after)
}

proof fn still_covers(crowd: Crowd, scale: Int, lineup: Lineup, fewer: [Int], more: [Int]) {
  spec n = lineup.totals.size

  require are_no_more(fewer, more, lineup), scale >= 0, covers(crowd, scale, lineup, fewer)

  claim covers(crowd, scale, lineup, more)
  claim scale * room_among(lineup, more, n, crowd.places)
    <= crowd.room_at(crowd.places) * lineup.worlds()

  prove every capacity in 0..=crowd.places {
    scale * room_among(lineup, more, n, capacity) <= crowd.room_at(capacity) * lineup.worlds()
  } by {
    less_room_among(lineup, fewer, more, n, capacity, capacity)
  }
}

// A crowd that lacks a stop's own item has at least as much room as that stop has.
proof fn room_at_stop(
  crowd: Crowd,
  scale: Int,
  lineup: Lineup,
  from: Int,
  position: Int,
  left_out: Set<Int>,
) {
  require lineup.is_valid(), 0 <= from <= position < lineup.spots.size, scale >= 0

  spec item = lineup.spots[position].item
  spec n = lineup.totals.size

  require left_out.has(item), covers(crowd, scale, lineup, passed_outside(left_out, lineup, from))

  claim is_bound(
    lineup,
    item,
    lineup.with_room(n, item, position, crowd.places),
    crowd.room_at(crowd.places),
    scale,
  )

  still_covers(
    crowd,
    scale,
    lineup,
    passed_outside(left_out, lineup, from),
    all_passed(lineup, position).with_item_at(item, 0),
  )
  room_without(lineup, item, position, n, crowd.places)
}

proof fn room_after_stretch(
  crowd: Crowd,
  scale: Int,
  lineup: Lineup,
  from: Int,
  to: Int,
  left_out: Set<Int>,
) {
  require lineup.is_valid(), 0 <= from <= to <= lineup.spots.size, scale >= 0
  require covers(crowd, scale, lineup, passed_outside(left_out, lineup, from))
  claim scale * room_among(lineup, all_passed(lineup, to), lineup.totals.size, crowd.places)
    <= crowd.room_at(crowd.places) * lineup.worlds()

  still_covers(crowd, scale, lineup, passed_outside(left_out, lineup, from), all_passed(lineup, to))
}

proof fn Estimate.passing(self, next: Estimate, lineup: Lineup, position: Int, room: Int) {
  require @is_at(position, lineup), position < lineup.spots.size

  spec spot = lineup.spots[position]
  spec item = spot.item

  require is_bound(
    lineup,
    item,
    lineup.with_room(lineup.totals.size, item, position, @places),
    room,
    @scale.value(),
  )
  require next.places == @places,
    next.scale == @scale,
    next.passed.size == @passed.size,
    next.wins.size == @wins.size
  require next.totals.size == @totals.size
  require next.totals == @totals.with_item_at(item, next.totals[item])
  require next.totals[item].value() == lineup.total(item)
  require next.passed == @passed.with_item_at(item, next.passed[item])
  require next.wins == @wins.with_item_at(item, next.wins[item])
  require next.passed[item].value() == @passed[item].value() + spot.shares
  require next.wins[item].value() == @wins[item].value() + spot.shares * room

  claim next.is_at(position + 1, lineup)

  adding_wins(
    lineup,
    item,
    lineup.wins_before(position, item, @places),
    @wins[item].value(),
    spot.shares,
    lineup.with_room(lineup.totals.size, item, position, @places),
    room,
    @scale.value(),
  )
}

proof fn adding_wins(
  lineup: Lineup,
  item: Int,
  wins: Int,
  most: Int,
  shares: Int,
  room: Int,
  most_room: Int,
  scale: Int,
) {
  require is_bound(lineup, item, wins, most, scale),
    is_bound(lineup, item, room, most_room, scale),
    shares >= 0
  claim is_bound(lineup, item, wins + shares * room, most + shares * most_room, scale)
}

// An item's later shares have no more room than there is at `from`.
proof fn later_wins(lineup: Lineup, item: Int, from: Int, to: Int, places: Int) {
  spec n = lineup.totals.size

  require lineup.is_valid(), 0 <= item < n, 0 <= from <= to <= lineup.spots.size

  claim lineup.wins_before(to, item, places) - lineup.wins_before(from, item, places)
    <= (lineup.shares_before(to, item) - lineup.shares_before(from, item))
      * lineup.with_room(n, item, from, places)

  if from < to {
    later_wins(lineup, item, from, to - 1, places)
    shares_in_order(lineup, from, to - 1)
    less_room_among(
      lineup,
      all_passed(lineup, from).with_item_at(item, 0),
      all_passed(lineup, to - 1).with_item_at(item, 0),
      n,
      places,
      places,
    )
    room_without(lineup, item, from, n, places)
    prove lineup.with_room(n, item, to - 1, places) <= lineup.with_room(n, item, from, places)
  }
}

// An item can only win after a position in a world that has room there.
proof fn wins_need_room(lineup: Lineup, item: Int, from: Int, to: Int, places: Int) {
  spec n = lineup.totals.size
  spec all = all_passed(lineup, from)

  require lineup.is_valid(), 0 <= item < n, 0 <= from <= to <= lineup.spots.size

  claim lineup.wins_before(to, item, places) - lineup.wins_before(from, item, places)
    <= room_among(lineup, all, n, places)

  spec others = all.with_item_at(item, 0)
  spec room = lineup.with_room(n, item, from, places)
  spec total = lineup.total(item)
  later_wins(lineup, item, from, to, places)
  shares_in_order(lineup, from, to)
  less_room_among(lineup, others, others, n, places - 1, places)
  room_without(lineup, item, from, n, places)
  one_more(lineup, others, item, all[item], n, places)
  prove room >= 0
  prove total * room_among(lineup, all, n, places) >= total * ((total - all[item]) * room)
  prove room_among(lineup, all, n, places) >= (total - all[item]) * room
  prove (lineup.shares_before(to, item) - all[item]) * room <= (total - all[item]) * room
}

// Either the horizon has been reached, or what's left of the room is negligible.
proof fn Estimate.finishing(self, lineup: Lineup, done: Int, horizon: Int, room: Int) {
  require @is_at(done, lineup), done <= horizon <= lineup.spots.size, 0 <= room < negligible.value()
  require done == horizon or @has_room_within(room, lineup, done)
  claim every item in 0..@wins.size {
    is_nearly_bound(
      lineup,
      item,
      lineup.wins_before(horizon, item, @places),
      @wins[item].value(),
      @scale.value(),
    )
  } by {
    leaving_out(lineup, lineup.totals.size, nobody)
    wins_need_room(lineup, item, done, horizon, @places)

    spec later =
      lineup.wins_before(horizon, item, @places) - lineup.wins_before(done, item, @places)

    // All that the item wins in the stops that were skipped fits in that room.
    prove @scale.value() * later <= room * lineup.worlds()
  }
}

proof fn too_few_wins(
  lineup: Lineup,
  item: Int,
  wins: Int,
  most: Int,
  needed: Int,
  scale: Int,
  bar: Fraction,
) {
  spec units = needed + negligible.value()

  require lineup.is_valid(), 0 <= item < lineup.totals.size, scale >= 0
  require is_nearly_bound(lineup, item, wins, most, scale), most <= needed * lineup.total(item)
  require units * bar.denominator.value() <= bar.numerator.value() * scale

  claim not bar.is_at_most(wins, lineup.worlds())

  leaving_out(lineup, lineup.totals.size, nobody)
  prove scale * wins * lineup.total(item) <= (units - 1) * lineup.total(item) * lineup.worlds()
}

proof fn too_seldom_within(lineup: Lineup, at: Int, places: Int, bar: Fraction) {
  spec n = lineup.totals.size
  spec shares = lineup.shares_before(lineup.within, at)

  require lineup.is_valid(), 0 <= at < n, not bar.is_at_most(shares, lineup.total(at))

  claim not bar.is_at_most(lineup.wins(at, places), lineup.worlds())

  spec others = lineup.worlds_of(n, at)
  leaving_out(lineup, n, at)
  later_wins(lineup, at, 0, lineup.within, places)
  shares_in_order(lineup, lineup.within, lineup.spots.size)
  room_without(lineup, at, 0, n, places)
  all_room(lineup, all_passed(lineup, 0).with_item_at(at, 0), n, places)
  prove lineup.with_room(n, at, 0, places) <= others
  prove lineup.wins(at, places) <= shares * others
  prove not bar.is_at_most(shares * others, lineup.total(at) * others)
}
