import sim
import tasks
import ./order
import /tests/samples { as_is }

// Item 1 may be behind item 2, and items 0 and 4 are farther than both. Item 3 is certain.
fn five_items() -> List<Item<Int>> {
  half = Fraction(1, 2)
  [
    Item([(5, 1)], half),
    Item([(1, 1), (3, 1)], half),
    Item([(2, 1), (9, 1)], half),
    Item.known(0),
    Item([(4, 1)], half),
  ]
}

// Makes a field of those items, in which the items at these positions are wanted.
fn field_for(places: Size, wanted: [Int]) -> Field {
  items = five_items()
  route = order.outward(items, (), as_is)
  Field(items, route, Judgment(items, route, places), List.filled_by(5, at => wanted.has(at)))
}

test "a field sets aside the items that can't come ahead of a wanted one" {
  field = field_for(2, [1, 3])
  expect field.verdicts == [:contested, :contested, :contested, :certain, :contested]
  expect field.entrants == [1, 2]
  expect [0, 1, 2, 3, 4].filter(at => field.is_set_aside(at)) == [0, 4]
  expect field.chance(1) == Fraction(7, 16) and field.contest.steps.size == 3

  expect field_for(2, []).entrants.is_empty()
}

test "a field gives no chance for an item that it has set aside" {
  field = field_for(2, [1, 3])
  sim.allow_panics(1)
  expect tasks.isolated(() => field.chance(0)) fails tasks.StopReport { reason: :panic, .. }
}

test "a wanted item has the chance that it has in the whole field" {
  places = each(1..=5)
  wanted = each(0..5)
  expect field_for(places, [wanted]).chance(wanted)
    == field_for(places, [0, 1, 2, 3, 4]).chance(wanted)
}
