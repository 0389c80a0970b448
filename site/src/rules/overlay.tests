import ./fastest { fastest }
import ./helpers { drawn }
import ./pattern { Pattern }

test "each batch's cells are moved along to its start" {
  schedule = Schedule(drawn(["#.#", ".#."]), [1, 3])
  expect bookings(schedule, 3).map(it => (it.batch, it.unit, it.time)) == [
    (0, 0, 0), (0, 0, 2), (0, 1, 1), (1, 0, 1), (1, 0, 3), (1, 1, 2), (2, 0, 4), (2, 0, 6),
    (2, 1, 5),
  ]
}

test "a batch that starts at a step isn't before it" {
  expect [0, 1, 2, 4, 5].map(time => batches_before([1, 3], time)) == [0, 1, 2, 2, 3]
}

test "no cell is left out, even with a round wrapped onto itself" (pattern: Pattern) {
  schedule = fastest(pattern)
  places =
    bookings(schedule, schedule.rhythm.size).map(it => (it.unit, it.time % schedule.rhythm.sum()))
  painted = pattern.rows.sum(row => row.cells.count(is_used => is_used))
  expect places.size == painted * schedule.rhythm.size
  for place in places {
    expect places.count(other => other == place) <= pattern.rows[place.0].count
  }
}

test "the overlay keeps the first cells of a batch that runs past its end" {
  schedule = Schedule(drawn(["#.#", ".#."]), [1, 3])
  expect bookings_before(schedule, 5).map(it => (it.batch, it.unit, it.time))
    == [(0, 0, 0), (0, 0, 2), (0, 1, 1), (1, 0, 1), (1, 0, 3), (1, 1, 2), (2, 0, 4)]
  expect bookings_before(schedule, 0).is_empty()
}

test "a batch that's longer than the wheel wraps round it more than once" {
  schedule = Schedule(drawn(["#......#"]), [2])
  expect wrapped(schedule, 1).map(it => (it.batch, it.time)) == [(0, 0), (0, 1)]
  expect wrapped(schedule, 2).map(it => (it.batch, it.time)) == [(0, 0), (0, 3), (1, 2), (1, 1)]
}
