import ./helpers { drawn, shares_equipment }

test "a rhythm is refused for a clash between batches that aren't neighbors" {
  expect Schedule(drawn(["#....#"]), [2, 3, 9]) fails Conflict { first: 0, second: 2, gap: 5 }
}

test "a rhythm is refused for a clash that only comes where it repeats" {
  expect Schedule(drawn(["#....#"]), [2, 9, 3]) fails Conflict { first: 2, second: 4, gap: 5 }
  expect Schedule(drawn(["#.............#"]), [1]) fails Conflict { first: 0, second: 14, gap: 14 }
}

test "a rhythm is accepted just when running it shares nothing" (pattern: Pattern, rhythm: Rhythm) {
  expect (find_conflict(pattern, rhythm) is not none) == shares_equipment(pattern, rhythm)
}

test "rhythms are compared by their average gap" {
  expect is_faster([1, 7], [5]) and not is_faster([5], [1, 7])
  expect not is_faster([2, 4], [3]) and not is_faster([3], [2, 4])
  expect average_gap([1, 1, 4, 4]) == 2.5
}
