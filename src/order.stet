// Puts every alternative of every item in order of its distance from the query. Nothing after this
// looks at a value or a distance.

import ./item { Item }

pub data Stop { item: Size, alternative: Size }

// The distance to one of this item's alternatives is a NaN, which is neither near nor far.
pub data InvalidDistance { item: Size }

pub InvalidDistance is Shown {
  fn text(self) -> Text { "a distance to item {@item} isn't a number" }
}

// Returns the alternatives, nearest first. At the same distance, an earlier item comes first.
pub fn outward<Value: Owned, Query, Distance: Ordered + Owned, E>(
  items: [Item<Value>],
  query: Query,
  distance: fn(Query, Value) -> Distance fails E,
) -> List<Stop> fails InvalidDistance | E {
  var measured = List<(Distance, Stop)>()
  for at, item in items {
    for alternative, possible in item.alternatives {
      away = distance(query, possible.value)
      if away != away { fail InvalidDistance { item: at } }
      measured.push((away, Stop { item: at, alternative }))
    }
  }

  // The sort is stable, which is what settles ties.
  measured.sort_with((a, b) => a.0 < b.0)
  measured.map(pair => pair.1)
}
