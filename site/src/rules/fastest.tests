import random
import ./helpers { draw_pattern, drawn, fastest, forbidding, shares_equipment }
import ./schedule { is_faster }

// The proof says that an answer is right. That there always is one rests on this test, which is
// complete for rows of one unit: the search then sees only the forbidden gaps, and these are all
// the sets of them.
test "the search passes the check for every set of forbidden gaps" {
  set_time_limit(2m)
  for set in 0..(1 << (max_span - 1)) { expect fastest(forbidding(set)).rhythm.size > 0 }
}

test "the fastest rhythm runs, and no rival that runs is faster" (pattern: Pattern, rival: Rhythm) {
  best = fastest(pattern).rhythm
  expect not shares_equipment(pattern, best)
  expect shares_equipment(pattern, rival) or not is_faster(rival, best)
}

test "the check refuses a rhythm that isn't the fastest" {
  blocking = Blocking(drawn(["#.#"]))
  states = Graph(blocking)
  answer = search(states)
  var leads = Leads()
  for at, state in states.states { leads[state] = answer.leads[at] }
  expect check_leads(blocking, [1, 3], leads)
  expect not check_leads(blocking, [2, 3], leads)
  expect not check_leads(blocking, [1, 3], Leads())
}

test "patterns share a search only if they forbid the same gaps" {
  var searches = Searches()
  expect searches.best_rhythm(drawn(["#.#."])) == [1, 3]
  expect searches.best_rhythm(drawn(["#...", ".#.#"])) == [1, 3] and searches.known.size == 1
  expect searches.best_rhythm(drawn(["#..#"])) == [2] and searches.known.size == 2
}

test "eight rows of two units have a rhythm of 11 batches" {
  rows = List.filled_by(8, at => "#{".".repeat(at)}#{".".repeat(9 - at)}#")
  best = fastest(drawn(rows.map(row => row[..]), counts: List.filled(8, 2))).rhythm
  expect best.size == 11 and best.sum() == 21
}

test "with several units, the search passes the check, and its rhythm runs" (seed: u32) {
  var rng = random.new(seed)
  pattern = draw_pattern(edit rng)
  expect not shares_equipment(pattern, fastest(pattern).rhythm)
}

test "one row of 3 units can have a best rhythm of 89 batches" {
  pattern = drawn(["##..........#.#"], counts: [3])
  best = fastest(pattern).rhythm
  expect best.size == 89 and best.sum() == 129 and not shares_equipment(pattern, best)
}
