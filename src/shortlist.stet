// The standings of just those items whose chance reaches a bar.

part of nearish

// Every item is just one of listed, unlikely and pruned.
pub type Shortlist {
  // The items whose chance of being among the closest is at least the bar. They have the standings
  // that a ranking gives them, in the same order.
  pub readonly listed: List<Standing>,
  // The items whose chance is above 0 but below the bar, in the list's order.
  pub readonly unlikely: List<Size>,
  // The items that are among the closest whatever happens, in the list's order. They're listed too.
  pub readonly certain: List<Size>,
  // The items that can't be among the closest, in the list's order.
  pub readonly pruned: List<Size>,
  // The chance that an unlisted item is nearest, or that nothing exists. With the listed items'
  // `nearest`, it adds up to 1.
  pub readonly no_listed_nearest: Fraction,
  field: Field,
  // For each of the field's entrants, whether it's listed.
  listed_entrants: List<Bool>,
}

// The bar is 0, or is more than 1.
pub data InvalidBar { bar: Fraction }

pub InvalidBar is Shown {
  fn text(self) -> Text {
    "can't shortlist with a bar of {@bar}, as it must be above 0 and at most 1"
  }
}

// Lists the items whose chance of being among the `closest` to the query is at least the bar. The
// other arguments are as for `rank`.
pub fn shortlist<Value: Owned, Query, Distance: Ordered + Owned, E>(
  items: [Item<Value>],
  query: Query,
  distance: fn(Query, Value) -> Distance fails E,
  bar: Fraction,
  closest: Int = 1,
) -> Shortlist fails InvalidBar | InvalidRank | InvalidDistance | E {
  if bar.is_zero() or bar.compare(Fraction.one()) > 0 { fail InvalidBar { bar } }
  if closest < 1 { fail InvalidRank { closest } }
  stops = order.outward(items, query, distance)

  places = min(closest, max(items.size, 1))
  is_contender = screen.find_contenders(items, stops, places, bar)
  field = Field.around(items, stops, places, is_contender)
  is_listed = List.filled_by(items.size, at => is_contender[at] and field.reaches_bar(at, bar))
  nearest = if places == 1 { field } else { Field.around(items, stops, 1, is_listed) }

  all = List.filled_by(items.size, at => Size(at))
  listed = all.filter(at => is_listed[at])
  Shortlist {
    listed: standings(likeliest_first(listed, field, nearest), field, nearest),
    unlikely: all.filter(at => not is_listed[at] and field.verdicts[at] is not :pruned),
    certain: field.items_that_are(:certain),
    pruned: field.items_that_are(:pruned),
    no_listed_nearest: nearest.chance_of_none(listed),
    listed_entrants: field.entrants.map(at => is_listed[at]),
    field,
  }
}

// Returns the item that has the most to gain from checking, or the earliest of them if they tie. It
// needn't be listed itself. It's none exactly when no listed item is in doubt.
pub fn Shortlist.most_useful_check(self) -> Check? { best_check(@field, @listed_entrants) }

// Returns how much doubt an exact measurement of this item is expected to remove. Doubt is summed
// over the items that are listed now, whatever the measurement would do to the list.
pub fn Shortlist.gain_from_checking(self, item: Size) -> Fraction {
  require item < @field.verdicts.size

  gain_from(item, @field, @listed_entrants)
}
