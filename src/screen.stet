// Rules out the items whose chance is surely below a bar, without any long numbers. The rest are
// the *contenders*, and the exact sweep decides about them.
//
// A stop wins if there's room among the other items. Rounded numbers can't have an item divided out
// of them as the sweep's can. So the stops are cut in half again and again, and each stretch has a
// crowd of just the items that have no stop in it. Leaving items out can only make more room.

import big { Nat }
import ./crowd { Crowd }
import ./fraction { Fraction }
import ./item { Item }
import ./order { Stop }

// Chances are counted in units so small that the bar is about 2^96 of them, however low it is.
const bar_bits = 96

// This many units are about a trillionth of the bar. It only decides how hard the screen looks.
const negligible = Nat.from_u64(1 << 56)

// Returns whether each item is a contender. One that's below the bar is only a contender if it's
// very near it.
pub fn find_contenders<Value: Owned>(
  items: [Item<Value>],
  stops: [Stop],
  places: Size,
  bar: Fraction,
) -> List<Bool> {
  bits = bar_bits + bar.denominator.bit_length() - bar.numerator.bit_length()
  scale = Nat.from_u64(1).shl(bits)

  // An item has to exist to win, which rules some out at once.
  may_reach = items.map(item => item.exists_at_least(bar))
  horizon = stops.find_last_where(stop => may_reach[stop.item]).map(last => last + 1) else 0
  var progress = Progress {
    passed: List.filled(items.size, Nat.zero()),
    wins: List.filled(items.size, Nat.zero()),
  }

  // Each stretch is as long as all those before it, until there's hardly any room for the rest.
  var done = 0
  while done < horizon {
    end = min(2 * done + 1, horizon)
    met = items_at(stops[..end]).into_list()
    room = progress.pass(items, stops[done..end], may_reach, Crowd(places, scale), met)
    done = end
    if room.compare(negligible) <= 0 { break }
  }

  units = bar.numerator.mul(scale).div_rem(bar.denominator) else panic("a denominator is never 0")
  needed = units.quotient.checked_sub(negligible) else panic("the bar isn't negligible")
  List.filled_by(items.size, at => {
    may_reach[at]
      and not progress.wins[at].is_zero()
      and progress.wins[at].compare(needed.mul(items[at].total_shares())) >= 0
  })
}

// For each item, the shares of its stops so far, and at least what those shares win, in units.
type Progress { passed: List<Nat>, wins: List<Nat> }

// Moves past a stretch of stops, and returns at least the room that's left after it. The crowd
// lacks the items that are `left_out`, and those include every item that has a stop in the stretch.
fn Progress.pass<Value: Owned>(
  edit self,
  items: [Item<Value>],
  stretch: [Stop],
  may_reach: [Bool],
  take crowd: Crowd,
  left_out: [Size],
) -> Nat {
  decreases stretch.size

  if stretch.any(stop => may_reach[stop.item]) {
    inside = items_at(stretch)
    for at in left_out {
      if inside.has(at) or @passed[at].is_zero() { continue }
      crowd.add(@passed[at], items[at].total_shares())
    }

    if stretch.size > 1 and can_tighten(crowd, inside.size) {
      middle = stretch.size / 2
      still_out = inside.into_list()
      _ = @pass(items, stretch[..middle], may_reach, copy crowd, still_out)
      return @pass(items, stretch[middle..], may_reach, crowd, still_out)
    }
  }

  room = crowd.room(crowd.places)
  for stop in stretch {
    shares = items[stop.item].share(stop.alternative)
    @passed[stop.item] = @passed[stop.item].add(shares)
    @wins[stop.item] = @wins[stop.item].add(shares.mul(room))
  }

  room
}

fn items_at(stops: [Stop]) -> Set<Size> { Set.of(stops.map(stop => stop.item)) }

// Whether it could matter that the crowd lacks this many items. A stop's own item never does.
fn can_tighten(crowd: Crowd, lacking: Size) -> Bool {
  least = crowd.room(crowd.places - (lacking - 1))
  crowd.room(crowd.places).compare(least.add(negligible)) > 0
}
