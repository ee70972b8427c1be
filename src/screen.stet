// Rules out the items whose chance is surely below a bar, without any long numbers. The rest are
// the *contenders*, and the exact sweep decides about them.
//
// A stop wins if there's room among the other items. Rounded numbers can't have an item divided out
// of them as the sweep's can. So the stops are cut in half again and again, and each stretch has a
// crowd of just the items that have no stop in it. Leaving items out can only make more room.

part screen_proofs

import big { Nat }
import ./budget { Budget }
import ./crowd { Crowd }
import ./fraction { Fraction }
import ./item { Item }
import ./judgment { Judgment }
import ./lineup { Lineup, leaving_out, lineup_of, no_more_wins, shares_add_up }
import ./order { Route, Stop, has_each_once }
import ./sweep { nobody }

// Chances are counted in units so small that the bar is about 2^96 of them, however low it is.
const bar_bits = 96

// This many units are about a trillionth of the bar. It only decides how hard the screen looks.
const negligible = Nat.from_u64(1 << 56)

// Returns whether each item is a contender. One that's below the bar is only a contender if it's
// very near it, or if it's quicker to leave it to the sweep.
pub fn find_contenders<Value: Owned>(
  items: [Item<Value>],
  route: Route,
  judgment: Judgment,
  bar: Fraction,
) -> List<Bool> {
  spec lineup = lineup_of(items, route)
  spec places = judgment.places

  proved require judgment.is_of(items, route)

  // No item is ruled out if its true chance reaches the bar.
  claim result.size == items.size
  claim if has_each_once(route.stops, items) {
    every at, is_contender in result {
      is_contender or not bar.is_at_most(lineup.wins(at, places), lineup.worlds())
    }
  }

  bits = bar_bits + bar.denominator.bit_length() - bar.numerator.bit_length()
  scale = Nat.from_u64(1).shl(bits)
  units = bar.numerator.mul(scale).div_rem(bar.denominator) else panic("a denominator is never 0")
  needed = units.quotient.checked_sub(negligible) else panic("the bar isn't negligible")

  // An item has to exist within the limit to win, which rules some out at once.
  may_qualify = within_at_least(items, route, bar)
  horizon = judgment.horizon(route, may_qualify)
  proof if has_each_once(route.stops, items) { shares_add_up(items, route) }
  prove every at in 0..items.size {
    if has_each_once(route.stops, items) and not may_qualify[at] {
      not bar.is_at_most(lineup.wins(at, places), lineup.worlds())
    }
  } by {
    too_seldom_within(lineup, at, places, bar)
  }

  // If the budget runs out, the sweep decides about all the others.
  wins = most_wins(items, route, judgment, horizon, may_qualify, scale) catch _ {
    return may_qualify
  }

  is_contender = List.filled_by(items.size, at => match judgment.verdicts[at] {
    :pruned => false
    :contested => may_qualify[at]
      and not wins[at].is_zero()
      and wins[at].compare(needed.mul(items[at].total_shares())) > 0
    :certain => true
  })

  prove every at in 0..items.size {
    if has_each_once(route.stops, items) and not is_contender[at] {
      not bar.is_at_most(lineup.wins(at, places), lineup.worlds())
    }
  } by {
    judgment.explaining(lineup, at)
    if may_qualify[at] and judgment.verdicts[at] is :contested {
      no_more_wins(lineup, at, horizon, judgment.bounds.hopeless_from, places)
      too_few_wins(
        lineup,
        at,
        lineup.wins(at, places),
        wins[at].value(),
        needed.value(),
        scale.value(),
        bar,
      )
    }
  }

  is_contender
}

// Returns whether each item's chance of existing within the limit is at least the bar.
fn within_at_least<Value: Owned>(items: [Item<Value>], route: Route, bar: Fraction) -> List<Bool> {
  spec lineup = lineup_of(items, route)

  claim result.size == items.size
  claim if has_each_once(route.stops, items) and bar.numerator.value() > 0 {
    every at, is_enough in result {
      is_enough == bar.is_at_most(lineup.shares_before(route.within, at), lineup.total(at))
    }
  }

  proof if has_each_once(route.stops, items) { shares_add_up(items, route) }

  // With nothing beyond the limit, there's no need to add up any shares.
  if route.within == route.stops.size { return items.map(item => item.exists_at_least(bar)) }

  var near = List.filled(items.size, Nat.zero())
  for position, stop in route.stops[..route.within] {
    invariant near.size == items.size
    invariant every at, shares in near { shares.value() == lineup.shares_before(position, at) }

    near[stop.item] = near[stop.item].add(items[stop.item].share(stop.alternative))
  }

  List.filled_by(items.size, at => {
    not near[at].is_zero()
      and near[at].mul(bar.denominator).compare(bar.numerator.mul(items[at].total_shares())) >= 0
  })
}

// Returns at least what each item's shares win before the horizon, in units, apart from a
// negligible chance. It's only close for the items that `may_qualify` for the list.
fn most_wins<Value: Owned>(
  items: [Item<Value>],
  route: Route,
  judgment: Judgment,
  horizon: Size,
  may_qualify: [Bool],
  scale: Nat,
) -> List<Nat> fails budget.Spent {
  spec lineup = lineup_of(items, route)

  require horizon <= route.stops.size

  claim if succeeds { result.size == items.size }
  claim if succeeds and has_each_once(route.stops, items) {
    every at, most in result {
      is_nearly_bound(
        lineup,
        at,
        lineup.wins_before(horizon, at, judgment.places),
        most.value(),
        scale.value(),
      )
    }
  }

  nothing = List.filled(items.size, Nat.zero())
  places = judgment.places
  var screen = Screen {
    items,
    route,
    may_qualify,
    budget: Budget(items, route, judgment, horizon),
    estimate: Estimate { places, scale, totals: nothing, passed: nothing, wins: nothing },
  }

  // The safe stops have room whatever the others do. They include all of the certain items' stops.
  nobody_yet = Crowd(places, scale)
  var done = min(judgment.bounds.safe_before, horizon)
  safe = items_at(route.stops[..done])
  proof if has_each_once(route.stops, items) {
    shares_add_up(items, route)
    screen.estimate.starting(lineup, 0, done, nobody_yet, safe)
  }

  var room = screen.estimate.pass_at_once(items, route, 0, done, nobody_yet, proof_only(safe))

  // Each later stretch is as long as all those before it, until there's hardly any room left.
  while done < horizon and room.compare(negligible) >= 0 {
    // The estimate is right for the stops so far, and `room` is at least what's left after them.
    invariant if has_each_once(route.stops, items) {
      screen.estimate.has_passed(done, room, lineup)
    }

    end = min(2 * done + 1, horizon)
    met = items_at(route.stops[..end])
    proof if has_each_once(route.stops, items) {
      screen.estimate.starting(lineup, done, end, nobody_yet, met)
    }

    room = screen.pass(done, end, nobody_yet, met)
    done = end
  }

  proof if has_each_once(route.stops, items) {
    screen.estimate.finishing(lineup, done, horizon, if done < horizon { room.value() } else { 0 })
  }

  screen.estimate.wins
}

// What all the stretches share, however finely they're cut.
type Screen<Value: Owned> {
  items: [Item<Value>],
  route: read Route,
  may_qualify: [Bool],
  budget: Budget,
  estimate: Estimate,
}

// Moves past the stretch of stops `from..to`, and returns at least the room that's left after it.
// The crowd lacks the items that are `left_out`, and those include all that have a stop there.
fn Screen.pass(edit self, from: Size, to: Size, crowd: Crowd, left_out: Set<Int>) -> Nat {
  spec lineup = lineup_of(old @items, old @route)
  spec is_ready = has_each_once(old @route.stops, old @items)
    and (old @estimate).is_ready(lineup, from, to, crowd, left_out)

  require from <= to <= @route.stops.size

  claim @is_like(old self)
  claim if succeeds and is_ready { @estimate.has_passed(to, result, lineup) }

  decreases to - from

  stops = @route.stops[from..to]
  if not stops.any(stop => @may_qualify[stop.item]) {
    return @estimate.pass_at_once(@items, @route, from, to, crowd, proof_only(left_out))
  }

  @budget.spend_on_stretch(stops.size, crowd)
  inside = items_at(stops)
  fuller =
    @estimate.filled(proof_only(lineup), proof_only(from), crowd, left_out, inside, edit @budget)
  prove if is_ready { @estimate.is_ready(lineup, from, to, fuller, inside) }
  if to - from <= 1 or not can_tighten(fuller, inside.size) {
    return @estimate.pass_at_once(@items, @route, from, to, fuller, proof_only(inside))
  }

  middle = from + (to - from) / 2
  _ = @pass(from, middle, fuller, inside)
  proof if is_ready {
    moving_on(fuller, @estimate.scale.value(), lineup, from, middle, inside)
  }

  @pass(middle, to, fuller, inside)
}

// For each item, the shares of its stops so far, and at least what those shares win, in units. Its
// total is added up once, at its first stop, since that takes a pass over all its alternatives.
type Estimate { places: Size, scale: Nat, totals: List<Nat>, passed: List<Nat>, wins: List<Nat> }

// Returns the crowd with the items that were left out, apart from those that are still `inside`.
fn Estimate.filled(
  self,
  lineup: ProofOnly<Lineup>,
  position: ProofOnly<Size>,
  crowd: Crowd,
  left_out: Set<Int>,
  inside: Set<Int>,
  edit allowance: Budget,
) -> Crowd {
  spec is_ready = @is_at(position, lineup)
    and left_out.has_all(inside)
    and covers(crowd, @scale.value(), lineup, passed_outside(left_out, lineup, position))

  claim if succeeds { result.places == crowd.places }
  claim if succeeds and is_ready {
    covers(result, @scale.value(), lineup, passed_outside(inside, lineup, position))
  }

  var fuller = crowd
  spec var counted = passed_outside(left_out, lineup, position)
  for at in left_out {
    invariant fuller.places == crowd.places
    invariant if is_ready {
      covers(fuller, @scale.value(), lineup, counted)
        and counted.size == lineup.totals.size
        and every item, shares in counted {
          shares
            == if inside.has(item) or _rest.has(item) {
              0
            } else {
              lineup.shares_before(position, item)
            }
        }
    }

    if inside.has(at) or @passed[at].is_zero() { continue }
    allowance.spend_on_adding(fuller, is_surely_passed: @passed[at] == @totals[at])
    spec before = fuller
    fuller.add(@passed[at], @totals[at])
    proof if is_ready {
      adding(before, fuller, @scale.value(), lineup, counted, at, @passed[at].value())
    }

    spec counted = if is_ready { counted.with_item_at(at, @passed[at].value()) } else { counted }
  }

  prove if is_ready { counted == passed_outside(inside, lineup, position) }
  fuller
}

// Gives every stop of the stretch the room that the crowd leaves, and returns that.
fn Estimate.pass_at_once<Value: Owned>(
  edit self,
  items: [Item<Value>],
  route: Route,
  from: Size,
  to: Size,
  crowd: Crowd,
  left_out: ProofOnly<Set<Int>>,
) -> Nat {
  spec lineup = lineup_of(items, route)
  spec is_ready = (old self).is_ready(lineup, from, to, crowd, left_out)

  require from <= to <= route.stops.size

  claim @places == old @places and @scale == old @scale and @wins.size == old @wins.size
  claim if is_ready { @has_passed(to, result, lineup) }

  room = crowd.room(crowd.places)
  for position in from..to {
    invariant if is_ready { @is_at(position, lineup) }

    spec before = self
    stop = route.stops[position]
    shares = items[stop.item].share(stop.alternative)
    if @passed[stop.item].is_zero() { @totals[stop.item] = items[stop.item].total_shares() }
    @passed[stop.item] = @passed[stop.item].add(shares)
    @wins[stop.item] = @wins[stop.item].add(shares.mul(room))
    proof if is_ready {
      room_at_stop(crowd, @scale.value(), lineup, from, position, left_out)
      before.passing(self, lineup, position, room.value())
    }
  }

  proof if is_ready {
    room_after_stretch(crowd, @scale.value(), lineup, from, to, left_out)
  }

  room
}

fn items_at(stops: [Stop]) -> Set<Int> {
  claim every item: Int { result.has(item) == stops.any(stop => stop.item == item) }

  Set.of(stops.map(stop => Int(stop.item)))
}

// Whether it could matter that the crowd lacks this many items. A stop's own item never does.
fn can_tighten(crowd: Crowd, lacking: Size) -> Bool {
  least = crowd.room(crowd.places - (lacking - 1))
  crowd.room(crowd.places).compare(least.add(negligible)) > 0
}
