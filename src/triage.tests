fn verdicts(spans: [(Int, Int)], end: Size, places: Size) -> List<Verdict> {
  reaches = spans.map(((first, last)) => Reach { first, last })
  judge(reaches, end, places).1
}

test "only the items that overlap the last place are contested" {
  spans = [(0, 1), (2, 4), (3, 5), (6, 6)]
  expect verdicts(spans, 7, 1) == [:certain, :pruned, :pruned, :pruned]
  expect verdicts(spans, 7, 2) == [:certain, :contested, :contested, :pruned]
  expect verdicts(spans, 7, 3) == [:certain, :certain, :certain, :pruned]
  expect verdicts(spans, 7, each(4, 5)) == [:certain, :certain, :certain, :certain]
}

test "an item that may be absent prunes nobody, and is never certain" {
  expect verdicts([(0, 2), (1, 1)], 2, 1) == [:contested, :contested]
  expect verdicts([(0, 2), (1, 1)], 2, each(2, 3)) == [:contested, :certain]
}

test "an item that's surely absent is pruned, however many places there are" {
  expect verdicts([(1, 1), (0, 0)], 1, each(1, 2, 3)) == [:pruned, :certain]
}

test "a position beyond the limit gets no place, even if one is left empty" {
  spans = [(0, 0), (1, 3), (2, 2)]
  expect verdicts(spans, 2, each(2, 3, 4)) == [:certain, :contested, :pruned]
  expect verdicts(spans, 0, each(1, 2, 3)) == [:pruned, :pruned, :pruned]
}
