import big { Nat }
import sim
import tasks
import ./tests/samples { gap, in_line }

fn at(weighted: [(Int, Int)], absent: Fraction = Fraction.zero()) -> Item<Int> {
  Item<Int>.new(weighted, absent) catch e { panic("{e}") }
}

fn chances(ranking: Ranking) -> Text {
  ranking.standings.map(each => "{each.item}: {each.among_closest}").join(", ")
}

test "an item isn't placed at the average of its alternatives" {
  ranking = rank([at([(-10, 1), (10, 1)]), at([(4, 1)])], 0, gap)
  expect chances(ranking) == "1: 1" and ranking.certain == [1] and ranking.pruned == [0]
}

test "the chances of being among the closest two, and of being nearest" {
  items = [at([(1, 1), (9, 1)]), at([(4, 1)], Fraction(1, 3)), at([(5, 1)]), at([(20, 1)])]
  ranking = rank(items, 0, gap, closest: 2)
  expect chances(ranking) == "0: 2/3, 1: 2/3, 2: 2/3"
  expect ranking.standings.map(each => "{each.nearest}") == ["1/2", "1/3", "1/6"]
  expect ranking.certain.is_empty() and ranking.pruned == [3] and ranking.nothing_exists.is_zero()
}

test "each of an item's alternatives counts with its own weight" {
  expect chances(rank([at([(9, 1), (8, 1), (7, 1), (1, 3)]), at([(5, 1)])], 0, gap))
    == "0: 1/2, 1: 1/2"

  // The weights are 1 to 1000, and those up to 700 are near enough.
  ramp = at(List.filled_by(1000, place => (place, place + 1)))
  expect chances(rank([at([(700, 1)]), ramp], 0, gap)) == "0: 729/1430, 1: 701/1430"
}

test "a tie goes to the earlier item" {
  expect chances(rank([at([(3, 1)]), at([(-3, 1)]), at([(3, 1)])], 0, gap, 2)) == "0: 1, 1: 1"

  twin = at([(1, 1), (2, 1)])
  expect chances(rank([twin, twin], 0, gap)) == "0: 3/4, 1: 1/4"
}

test "a tuple as the distance settles ties another way" {
  items = [at([(3, 1)]), at([(-3, 1)])]
  expect rank(items, 0, (query, value) => (gap(query, value), value)).certain == [1]
}

data Trip { hours: F64, changes: Int }

Trip is Ordered

test "a distance may be of a type that isn't proved, and a NaN inside it is still refused" {
  items = [2.0, 0.0, -0.0].map(value => Item<F64>.known(value))
  expect rank(items, (), (_, hours) => Trip { hours, changes: 0 }).certain == [1]
  expect rank(items, (), (_, value) => List.filled(2, value)).certain == [1]
  expect rank(items, (), (_, value) => F32(value)).certain == [1]
  expect rank(items, (), (_, value) => "{value.abs()}").certain == [1]
  expect rank(items, (), (_, value) => Trip {
    hours: value / value,
    changes: 0,
  }) fails InvalidDistance { item: 1 }
}

test "the distance is asked once for each alternative that can happen, and for no other" {
  items = [at([(1, 1), (2, 0), (3, 5)]), at([(4, 1)], Fraction.one()), at([(5, 1), (5, 1)])]
  var asked = List<Int>()
  _ = rank(items, 0, closest: 2, distance: (query, value) => {
    asked.push(value)
    gap(query, value)
  })

  expect asked == [1, 3, 5, 5]
}

test "a far item isn't pruned while the nearer ones may all be absent" {
  tiny = Fraction(1, Int.max_value())
  ranking = rank([at([(1, 1)], tiny), at([(2, 1)], tiny), at([(1_000_000, 1)])], 0, gap)
  expect ranking.pruned.is_empty() and ranking.certain.is_empty()
  expect "{ranking.standings[2].nearest}" == "1/85070591730234615847396907784232501249"
}

test "nothing exists if every item is absent" {
  items = [at([(1, 1)], Fraction(1, 2)), Item<Int>.missing(), at([(2, 1)], Fraction(1, 3))]
  ranking = rank(items, 0, gap, closest: each(1, 2, 3, 4))
  expect ranking.nothing_exists == Fraction(1, 6) and ranking.pruned == [1]

  empty = rank(List<Item<Int>>(), 0, gap, closest: each(1, 2))
  expect empty.nothing_exists.is_one() and empty.standings.is_empty()
}

test "with more places than items, each only has to exist" {
  items = [at([(1, 1)], Fraction(1, 4)), at([(2, 1), (7, 5)])]
  expect chances(rank(items, 0, gap, closest: each(2, 3, Int.max_value()))) == "1: 1, 0: 3/4"
}

test "a rank below 1 is refused" {
  expect rank([at([(1, 1)])], 0, gap, closest: each(0, -1, Int.min_value())) fails InvalidRank {
    ..,
  }
}

test "a refusal says what was wrong" {
  expect "{InvalidRank { closest: 0 }}" == "can't rank the closest 0 items, as it takes at least 1"
  expect "{InvalidDistance { item: 2 }}" == "a distance to item 2 isn't a number"
  expect "{InvalidItem.negative_weight(1)}" == "alternative 1 has a negative weight"
  expect "{InvalidItem.absent_above_one}" == "the chance of being absent is more than 1"
  expect "{InvalidItem.no_alternatives}"
    == "an item that may exist needs an alternative with a weight above 0"
  expect "{InvalidFraction { numerator: 1, denominator: 0 }}"
    == "1/0 needs a numerator of 0 or more, and a denominator of 1 or more"
}

test "checking an item that's already known gains nothing, though its place is in doubt" {
  ranking = rank([at([(5, 1)]), at([(1, 1), (9, 1)]), at([(20, 1), (30, 1)])], 0, gap)
  expect [0, 1, 2].map(item => "{ranking.gain_from_checking(item)}") == ["0", "1/2", "0"]
}

test "asking for the gain of a position that isn't in the list panics" {
  ranking = rank([at([(5, 1)]), at([(1, 1), (9, 1)]), at([(20, 1)])], 0, gap)
  outside = each(3, 4, 1_000_000)
  sim.allow_panics(1)
  expect tasks.isolated(() => ranking.gain_from_checking(outside)) fails tasks.StopReport {
    reason: :panic,
    ..,
  }
}

test "the most useful check needn't be the item whose own chance is the most doubtful" {
  ranking = rank([at([(5, 1)]), at([(1, 1), (9, 2)]), at([(2, 1), (8, 3)])], 0, gap)
  expect chances(ranking) == "0: 1/2, 1: 1/3, 2: 1/6"
  expect ranking.most_useful_check() == Check { item: 1, gain: Fraction(13, 36) }
}

test "the most useful check is found behind many items that are more doubtful" {
  set_time_limit(120s)

  // Each wanderer has a chance of 1/10. The known items around the last place have more doubt,
  // but it's only the wanderers that can settle it.
  wanderers = List.filled(400, at([(0, 1), (1000, 9)]))
  ranking = rank(wanderers + in_line(80, from: 1), 0, gap, 80)
  expect ranking.most_useful_check() == Check { item: 0, gain: ranking.gain_from_checking(0) }
  expect ranking.gain_from_checking(434).is_zero()
}

test "of two checks that are equally useful, the earlier item's is chosen" {
  items = [at([(2, 1)], Fraction(1, 2)), at([(1, 1)], Fraction(1, 2))]
  ranking = rank(items, 0, gap, closest: 2)
  expect ranking.gain_from_checking(0) == ranking.gain_from_checking(1)
  expect ranking.most_useful_check()?.item == 0
}

test "there's nothing to check once the closest few are settled, even if their order isn't" {
  items = [at([(1, 1), (3, 1)]), at([(2, 1)]), at([(7, 1), (8, 1)], Fraction(1, 2))]
  expect rank(items, 0, gap, closest: 2).most_useful_check() is none
}

test "chances stay exact along a long line of items that may be absent" {
  items = in_line(300, Fraction(1, 2))
  ranking = rank(items, 0, gap, closest: 2)
  for ahead, standing in ranking.standings {
    // It exists, and none of those ahead of it do, or else just one of them does.
    worlds = Nat.from_u64(2).pow(ahead + 1)
    expect standing.item == ahead
    expect standing.nearest == Fraction.from_nats(Nat.from_u64(1), worlds)
    expect standing.among_closest == Fraction.from_nats(Nat.from_u64(u64(1 + ahead)), worlds)
  }

  expect ranking.standings.size == 300
  expect ranking.nothing_exists == Fraction.from_nats(Nat.from_u64(1), Nat.from_u64(2).pow(300))
}

test "in a long list, only the items around the last place cost any arithmetic" {
  items = List.filled_by(20_000, place => at([(10 * place, 1), (10 * place + 15, 1)]))
  ranking = rank(items, 0, gap, closest: 10_000)
  expect ranking.certain.size == 9999 and ranking.pruned.size == 9999
  expect ranking.standings[9999..].map(each => "{each.item}: {each.among_closest}")
    == ["9999: 3/4", "10000: 1/4"]
  expect ranking.checker.field.entrants == [9999, 10_000]
  expect ranking.most_useful_check() == Check { item: 9999, gain: Fraction(1, 8) }
}
