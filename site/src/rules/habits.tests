import ./helpers { drawn, graph_of, shares_equipment }

test "the habits for gaps 1, 5 and 6" {
  pattern = drawn([".##.....", ".#....#.", ".#.....#"])
  graph = graph_of(pattern)
  expect soonest(graph) == [2, 2, 7]
  expect steady(graph) == [4]
  expect one_at_a_time(pattern) == [7]
}

test "every habit is safe, and no shorter steady gap is" (pattern: Pattern) {
  graph = graph_of(pattern)
  for rhythm in [soonest(graph), steady(graph), one_at_a_time(pattern)] {
    expect not shares_equipment(pattern, rhythm)
  }

  for gap in 1..steady(graph)[0] { expect shares_equipment(pattern, [gap]) }
}
