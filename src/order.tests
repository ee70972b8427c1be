fn order_of(distances: [F64]) -> List<Size> {
  items = distances.map(distance => Item<F64>.known(distance))
  outward(items, (), (_, value) => value).stops.map(stop => stop.item)
}

test "alternatives are ordered by distance, and then by their item's position" {
  items = [Item<Int>.new([(14, 1), (9, 1)]), Item<Int>.missing(), Item<Int>.new([(10, 1), (6, 1)])]
  stops = outward(items, 10, (query, value) => (query - value).abs()).stops
  expect stops.map(stop => (stop.item, stop.alternative)) == [(2, 0), (0, 1), (0, 0), (2, 1)]
}

test "ties keep their order in a long list" {
  order = order_of(List.filled_by(1000, at => F64(at % 2)))
  expect order == List.filled_by(500, at => 2 * at) + List.filled_by(500, at => 2 * at + 1)
}

test "the two zeros tie, and infinite and negative distances have their place" {
  expect order_of([F64.infinity(), 0.0, -0.0, 0.0, -1.0]) == [4, 1, 2, 3, 0]
}

test "a distance that isn't a number is refused" {
  expect order_of([1.0, 0.0 / 0.0]) fails InvalidDistance { item: 1 }

  items = [Item<F64>.known(0.0 / 0.0)]
  expect outward(items, (), (_, value) => (1, value)) fails InvalidDistance { item: 0 }
}

test "the stops that are within a limit include all those that are just at it" {
  items = [3, -1, 3, 7].map(value => Item<Int>.known(value))
  limits: List<Int?> = [-2, -1, 2, 3, 7, none]
  expect limits.map(limit => outward(items, (), (_, value) => value, limit).within)
    == [0, 1, 1, 3, 4, 4]
}

data NoRoute {}

fn road_distance(from: Int, to: Int) -> Int {
  if from == to { 0 } else { fail NoRoute {} }
}

test "a failure of the distance reaches the caller" {
  expect outward([Item<Int>.known(1)], 0, road_distance) fails NoRoute {}
}
