import random
import ./habits { soonest }
import ./helpers { draw_pattern, drawn, fastest, graph_of, lettered }

test "a batch keeps its unit while an earlier letter falls free" {
  schedule = Schedule(drawn(["###"], counts: [2]), [2])
  expect roster(schedule, 0, 6) == [[0, none], [0, none], [0, 1], [none, 1], [2, 1], [2, none]]
}

test "on a tie the earlier batch is served first, and a later visit may get another unit" {
  steps = roster(Schedule(drawn(["#...#"], counts: [2]), [1]), 0, 9)
  expect steps[4] == [0, 4] and steps[8] == [4, 8]
}

test "the letters are those of a plain model that serves whole visits" (seed: u32) {
  var rng = random.new(seed)
  pattern = draw_pattern(edit rng)
  for rhythm in [fastest(pattern).rhythm, soonest(graph_of(pattern))] {
    for row, timed in pattern.rows {
      expect roster(Schedule(pattern, rhythm), row, 60) == lettered(timed, rhythm, 60)
    }
  }
}
