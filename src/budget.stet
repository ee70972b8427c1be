// How much work the screen may do. It's only there to save an exact sweep, so it gives up once it
// has cost about what that sweep would. No answer depends on anything here.
//
// Work is counted in updates of one short number, which each take about 100 ns.

import ./crowd { Crowd }
import ./item { Item }
import ./judgment { Judgment }
import ./order { Route }

pub type Budget { left: F64 }

pub data Spent {}

// Nobody waits for this much, and what it rules out makes a check quicker too.
const unnoticed = 200_000.0

// An update takes as long again for each this many bits in its number.
const bits_per_update = 1280.0

// Allows for the work of a sweep of all the contested items, as far as the horizon.
pub fn Budget.new<Value: Owned>(
  items: [Item<Value>],
  route: Route,
  judgment: Judgment,
  horizon: Size,
) -> Budget {
  var entrants = 0, bits = 0.0, open_places = Int(judgment.places)
  for at, verdict in judgment.verdicts {
    if verdict is :certain { open_places -= 1 }
    if judgment.is_contested_before(horizon, at) {
      entrants += 1
      bits += items[at].total_bits()
    }
  }

  // Each step updates the room, and the counts from whichever end is nearer the last place.
  steps = route.stops[..horizon].count(stop => judgment.verdicts[stop.item] is :contested)
  counts = min(open_places, max(entrants - open_places + 1, 0))
  Budget { left: unnoticed + F64(steps) * F64(counts + 1) * (1.0 + bits / bits_per_update) }
}

// Pays for the screen to start on a stretch of this many stops. Making a set of their items and
// copying the crowd take about a quarter of an update for each entry.
pub fn Budget.spend_on_stretch(edit self, stops: Size, crowd: Crowd) fails Spent {
  @spend(4 + (stops + crowd.width()) / 4)
}

// Pays for one more item in the crowd. That updates each of its chances, unless the item is surely
// passed.
pub fn Budget.spend_on_adding(edit self, crowd: Crowd, is_surely_passed: Bool) fails Spent {
  @spend(if is_surely_passed { 1 } else { crowd.width() + 1 })
}

fn Budget.spend(edit self, updates: Size) fails Spent {
  @left -= F64(updates)
  if @left < 0.0 { fail Spent {} }
}
