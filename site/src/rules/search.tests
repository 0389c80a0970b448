import ./helpers { drawn, forbidding, graph_of, written }

fn best(rows: [Str]) -> Rhythm { search(graph_of(drawn(rows))).rhythm }

test "the textbook's batch is best started every 3 steps" {
  expect best(["#....#.#", ".#.#....", "..#.#.#."]) == [3]
}

test "the best rhythm may pass up an early start" {
  // Gaps 1, 5 and 6 are forbidden. Starting as soon as possible gives 2, 2, 7.
  expect best(["##.....", "#....#.", "#.....#"]) == [3, 4]
}

test "of equally fast rhythms, the one with the fewest batches wins" {
  // Fourteen batches in a row and then a long wait would average 2 as well.
  expect best(["#.............#"]) == [1, 3]
  expect best(["#..#"]) == [2]
}

// Karp's formula for the least average of a cycle, which shares nothing with the search.
fn least_average(graph: Graph) -> F64 {
  size = graph.states.size
  var times: List<List<Int>> = [List.filled(size, 0)]
  for count in 0..size {
    times.push(
      graph.moves.map(moves => moves.map(move => move.gap + times[count][move.to]).min() else 0)
    )
  }

  averages = List.filled_by(size, state => {
    List
        .filled_by(size, count => F64(times[size][state] - times[count][state]) / F64(size - count))
        .max()
      else 0.0
  })

  averages.min() else 0.0
}

test "every set of forbidden gaps up to 7 gets the average that Karp's formula gives" {
  for set in 0..128 {
    graph = graph_of(forbidding(set))
    rhythm = search(graph).rhythm
    expect graph.route(rhythm) is not none
    expect F64(rhythm.sum()) / F64(rhythm.size) == least_average(graph)
  }
}

// The fewest steps in which exactly this many moves lead from some state back to itself.
fn quickest_cycle(graph: Graph, count: Int) -> Int? {
  var quickest = List<Int>()
  for origin in 0..graph.states.size {
    var times = List<Int?>.filled(graph.states.size, none)
    times[origin] = 0
    for _ in 0..count {
      times = graph.moves.map(
        moves => moves.filter_map(move => times[move.to].map(time => time + move.gap)).min()
      )
    }

    if times[origin] is some(time) { quickest.push(time) }
  }

  quickest.min()
}

test "with several units too, the average is Karp's, and no rhythm with fewer batches has it" {
  for set in 0..128 {
    row = "#" + written(List.filled_by(6, bit => (set >> bit) & 1 == 1))
    graph = graph_of(drawn([row], counts: [2 + set / 64]))
    rhythm = search(graph).rhythm
    expect F64(rhythm.sum()) / F64(rhythm.size) == least_average(graph)
    expect_fewest_batches(graph)
  }
}

test "for every set of forbidden gaps up to 8, no rhythm with fewer batches is as fast" {
  for set in 0..256 { expect_fewest_batches(graph_of(forbidding(set))) }
}

fn expect_fewest_batches(graph: Graph) {
  rhythm = search(graph).rhythm
  expect quickest_cycle(graph, rhythm.size) == rhythm.sum()
  for count in 1..rhythm.size {
    time = quickest_cycle(graph, count) else continue
    expect time * rhythm.size > rhythm.sum() * count
  }
}
