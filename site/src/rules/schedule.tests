import ./helpers { drawn, shares_equipment }

test "a rhythm is refused for a clash between batches that aren't neighbors" {
  expect Schedule(drawn(["#....#"]), [2, 3, 9]) fails Refusal.conflict(Conflict {
    first: 0,
    second: 2,
    gap: 5,
  })
}

test "a rhythm is refused for a clash that only comes where it repeats" {
  expect Schedule(drawn(["#....#"]), [2, 9, 3]) fails Refusal.conflict(Conflict {
    first: 2,
    second: 4,
    gap: 5,
  })

  expect Schedule(drawn(["#.............#"]), [1]) fails Refusal.conflict(Conflict {
    first: 0,
    second: 14,
    gap: 14,
  })
}

test "a rhythm is accepted just when running it shares nothing" (pattern: Pattern, rhythm: Rhythm) {
  if shares_equipment(pattern, rhythm) {
    expect Schedule(pattern, rhythm) fails _
  } else {
    expect Schedule(pattern, rhythm).rhythm == rhythm
  }
}

test "rhythms are compared by their average gap" {
  expect is_faster([1, 7], [5]) and not is_faster([5], [1, 7])
  expect not is_faster([2, 4], [3]) and not is_faster([3], [2, 4])
  expect average_gap([1, 1, 4, 4]) == 2.5
}

test "an overfilled row is named before a forbidden gap" {
  pattern = drawn(["#......#", ".#####"], counts: [1, 2])
  expect Schedule(pattern, [1]) fails Refusal.overfill(Overfill {
    row: 1,
    time: 3,
    batches: [0, 1, 2],
  })

  expect Schedule(pattern, [2, 3]) fails Refusal.conflict(Conflict { first: 0, second: 3, gap: 7 })
}
