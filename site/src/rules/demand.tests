import ./helpers { drawn }

test "a row's visitors are listed step by step, from an empty plant" {
  expect visitors(drawn(["#.##"]), [1, 3], 0, 7) == [[0], [1], [0], [0, 1], [1, 2], [3], [2]]
}

test "an overfill names every batch that needs the row, and is the earliest in any row" {
  pattern = drawn([".#####", "#.#.#", "###"], counts: [2, 2, 3])
  expect find_overfill(pattern, [2]) == Overfill { row: 1, time: 4, batches: [0, 1, 2] }
  expect find_overfill(pattern, [1]) == Overfill { row: 0, time: 3, batches: [0, 1, 2] }
  expect find_overfill(pattern, [1, 4]) is none
  expect find_overfill(drawn(["##.#...#"], counts: [2]), [4, 2, 1, 20])?.batches == [0, 1, 2, 3]
}

test "an overfill is found though it only comes where the rhythm repeats" {
  expect find_overfill(drawn(["#.........#...#"], counts: [2]), [10, 30, 4])
    == Overfill { row: 0, time: 54, batches: [2, 3, 4] }
}
