fn nats(numbers: [u64]) -> List<Nat> { numbers.map(number => Nat.from_u64(number)) }

// Item 0 is nearest or farthest, item 1 is between those or absent, and item 2 is just behind it.
fn three_items(places: Size) -> Contest {
  steps = [(0, 1), (1, 2), (2, 5), (0, 1)].map(((item, shares)) => {
    Step { item: Size(item), shares: Nat.from_u64(u64(shares)) }
  })

  Contest { totals: nats([2, 3, 5]), steps, places }
}

test "the tally counts the worlds in which each item wins a place" {
  expect three_items(1).tally().worlds == Nat.from_u64(30)
  expect three_items(0).tally().wins == nats([0, 0, 0])
  expect three_items(1).tally().wins == nats([15, 10, 5])
  expect three_items(2).tally().wins == nats([20, 20, 20])
  expect three_items(3).tally().wins == nats([30, 20, 30])
}

test "a place stays empty in the worlds that have too few items" {
  expect [0, 1, 2, 3, 4].map(places => three_items(Size(places)).tally().unfilled)
    == nats([0, 0, 0, 10, 30])
}

test "with no items, there's one world, and it's empty" {
  tally = Contest { totals: [], steps: [], places: 1 }.tally()
  expect tally == Tally { worlds: Nat.from_u64(1), wins: [], unfilled: Nat.from_u64(1) }
}

test "taking an item out undoes putting it in" (counts: List<u64>, passed: u64, left: u32) {
  split = Split { passed: Nat.from_u64(passed), left: Nat.from_u64(u64(left) + 1) }
  expect without_item(with_item(nats(counts), split), split) == nats(counts)
}
