fn chance_of(item: Item<Text>, alternative: Size) -> Fraction {
  Fraction.from_nats(item.share(alternative), item.total_shares())
}

test "the weights divide up the chance that the item exists" {
  item = Item<Text>.new([("dock", 3), ("yard", 1)], absent: Fraction(1, 5))
  expect chance_of(item, 0) == Fraction(3, 5) and chance_of(item, 1) == Fraction(1, 5)
  expect chance_of(Item<Text>.known("dock"), 0).is_one()
}

test "weights may add up to more than an Int holds" {
  item = Item<Text>.new(List.filled(3, ("dock", Int.max_value())))
  expect chance_of(item, 2) == Fraction(1, 3)
}

test "an alternative that can't happen isn't kept" {
  item = Item<Text>.new([("dock", 0), ("yard", 2)])
  expect item.alternatives.map(alternative => alternative.value) == ["yard"]
  expect Item<Text>.new([("dock", 1)], absent: Fraction.one()) == Item<Text>.missing()
  expect Item<Text>.new([], absent: Fraction.one()) == Item<Text>.missing()
}

test "an item whose chances make no sense is refused" {
  expect Item<Text>.new([("dock", 1), ("yard", -1)]) fails :negative_weight(1)
  expect Item<Text>.new([("dock", 1)], absent: Fraction(3, 2)) fails :absent_above_one
  expect Item<Text>.new([]) fails :no_alternatives
  expect Item<Text>.new([("dock", 0)], absent: Fraction(1, 2)) fails :no_alternatives
}
