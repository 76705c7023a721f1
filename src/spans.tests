fn merged(pairs: [(Int, Int)]) -> List<(Int, Int)> {
  merge(pairs.map(((start, end)) => Span { start, end })).map(span => (span.start, span.end))
}

test "spans that overlap or touch are joined, in any order" {
  expect merged([]) == []
  expect merged([(5, 9), (0, 5)]) == [(0, 9)]
  expect merged([(0, 9), (2, 3), (8, 12), (13, 13)]) == [(0, 12), (13, 13)]
}
