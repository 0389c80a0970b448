import random
import ./habits { soonest, steady }
import ./helpers { draw_pattern, drawn, fastest, graph_of, written }
import ./pattern { Pattern }

test "each batch's cells are moved along to its start" {
  schedule = Schedule(drawn(["#.#", ".#."]), [1, 3])
  expect bookings(schedule, 3).map(it => (it.batch, it.row, it.time)) == [
    (0, 0, 0), (0, 0, 2), (0, 1, 1), (1, 0, 1), (1, 0, 3), (1, 1, 2), (2, 0, 4), (2, 0, 6),
    (2, 1, 5),
  ]
}

test "a batch that starts at a step isn't before it" {
  expect [0, 1, 2, 4, 5].map(time => batches_before([1, 3], time)) == [0, 1, 2, 2, 3]
}

test "no cell is left out, even with a round wrapped onto itself" (pattern: Pattern) {
  schedule = fastest(pattern)
  places =
    bookings(schedule, schedule.rhythm.size).map(it => (it.row, it.time % schedule.rhythm.sum()))
  taken = pattern.rows.sum(row => row.cells.count(is_used => is_used))
  expect places.size == taken * schedule.rhythm.size
  for place in places {
    expect places.count(other => other == place) <= pattern.rows[place.0].count
  }
}

test "the overlay keeps the first cells of a batch that runs past its end" {
  schedule = Schedule(drawn(["#.#", ".#."]), [1, 3])
  expect bookings_before(schedule, 5).map(it => (it.batch, it.row, it.time))
    == [(0, 0, 0), (0, 0, 2), (0, 1, 1), (1, 0, 1), (1, 0, 3), (1, 1, 2), (2, 0, 4)]
  expect bookings_before(schedule, 0).is_empty()
}

test "a batch that's longer than the wheel wraps round it more than once" {
  schedule = Schedule(drawn(["#......#"]), [2])
  expect wrapped(schedule, 1).map(it => (it.batch, it.time)) == [(0, 0), (0, 1)]
  expect wrapped(schedule, 2).map(it => (it.batch, it.time)) == [(0, 0), (0, 3), (1, 2), (1, 1)]
}

test "letters may take several rounds to repeat" {
  expect rounds_of_letters(Schedule(drawn(["#####"], counts: [2]), [1, 4])) == 1
  expect rounds_of_letters(Schedule(drawn(["######"], counts: [2]), [3])) == 2
  expect rounds_of_letters(Schedule(drawn(["#####"], counts: [3]), [2])) == 3
  expect rounds_of_letters(Schedule(drawn(["#####", "###"], counts: [3, 2]), [2])) == 6
}

fn expect_whole_visits(schedule: Schedule) {
  rounds = rounds_of_letters(schedule)
  wheel = wrapped(schedule, rounds)
  expect Set.of(wheel.map(it => (it.row, it.letter, it.time))).size == wheel.size

  // The wheel has its cells in the same order as these.
  straight = bookings(schedule, rounds * schedule.rhythm.size)
  for at in 1..straight.size {
    (one, next) = (straight[at - 1], straight[at])
    if (one.batch, one.row, one.time + 1) == (next.batch, next.row, next.time) {
      expect wheel[at - 1].letter == wheel[at].letter
    }
  }
}

test "on the wheel, no place is taken twice and no visit changes rings" (seed: u32) {
  var rng = random.new(seed)
  pattern = draw_pattern(edit rng)
  graph = graph_of(pattern)
  for rhythm in [fastest(pattern).rhythm, soonest(graph), steady(graph)] {
    expect_whole_visits(Schedule(pattern, rhythm))
  }
}

test "that holds for every row of 10 steps, with each safe rhythm of two short gaps" {
  set_time_limit(1m)
  for set in 0..512 {
    row = "#" + written(List.filled_by(9, bit => (set >> bit) & 1 == 1))
    for code in 0..50 {
      pattern = drawn([row], counts: [2 + code / 25])
      expect_whole_visits(Schedule(pattern, [1 + code % 5, 1 + code / 5 % 5]) catch _ { continue })
    }
  }
}
