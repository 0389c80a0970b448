import ./helpers { fastest, recipe_of, stretched, written }

test "a pause that makes a forbidden gap odd lets a batch start every 2 steps" {
  // Unpaused, gaps 1 and 2 are forbidden. The pause turns the 2 into a 3.
  trials = try_pauses(recipe_of(["##.", "#.#"], [0, 1]))
  expect trials.unpaused.rhythm == [3]
  expect trials.proposal == Trial { pauses: [1], rhythm: [2] }
  expect trials.all.map(trial => trial.pauses) == [[1], []]
}

test "that pause isn't proposed if the material can't wait there" {
  expect try_pauses(recipe_of(["##.", "#.#"], [0, 0])).proposal is none

  // Waiting after the first step would keep the first unit full for longer.
  trials = try_pauses(recipe_of(["##.", "#.#"], [1, 0]))
  expect trials.proposal is none
  expect trials.all == [Trial { pauses: [], rhythm: [3] }, Trial { pauses: [0], rhythm: [4] }]
}

test "of pauses that are as good as each other, the shortest is proposed" {
  trials = try_pauses(recipe_of(["##.", "#.#"], [0, 3]))
  expect trials.all[1] == Trial { pauses: [1, 1, 1], rhythm: [2] }
  expect trials.proposal?.pauses == [1]
}

test "every permitted way of pausing is listed once" (waits: [Wait; 4]) {
  listed =
    permitted_pauses(waits).map(pauses => [0, 1, 2, 3].map(step => pauses.count(at => at == step)))
  var expected = List<List<Int>>()
  for code in 0..256 {
    counts: List<Int> = [code % 4, code / 4 % 4, code / 16 % 4, code / 64]
    if counts.sum() <= 3 and [0, 1, 2, 3].all(step => counts[step] <= waits[step]) {
      expected.push(counts)
    }
  }

  expect listed.sorted() == expected.sorted()
}

test "the trials are complete just when there's one for each choice of waits" (waits: [Wait; 3]) {
  trials = try_pauses(recipe_of(["#..#"], waits))
  choices = (waits[0] + 1) * (waits[1] + 1) * (waits[2] + 1)
  expect trials.is_complete == (trials.all.size == choices)
}

test "each trial has the rhythm that a search of its own finds" (
  cells: [[Bool; 6]; 3],
  waits: [Wait; 5],
  has_tanks: [Bool; 5],
) {
  in_unit = List.filled_by(5, step => Step(step)).filter(step => not has_tanks[step])
  rows = cells.map(row => written(row))
  recipe = recipe_of([rows[0], rows[1], rows[2]], waits, in_unit: in_unit)
  trials = try_pauses(recipe)
  best = trials.proposal else trials.unpaused
  for trial in trials.all {
    expect trial.rhythm == fastest(stretched(rows, trial.pauses, in_unit: in_unit)).rhythm
    expect not is_faster(trial.rhythm, best.rhythm)
  }
}

test "trials are ranked by their average gap, and then by how little they pause" {
  long = Trial { pauses: [0, 0], rhythm: [1, 3] }
  short = Trial { pauses: [1], rhythm: [2] }
  slow = Trial { pauses: [], rhythm: [1, 4] }
  expect ranked([slow, long, short]) == [short, long, slow]
}
