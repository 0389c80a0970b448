import random
import ./helpers { draw_pattern, drawn }

test "only a row with one unit forbids a gap" {
  expect forbidden_gaps(drawn(["#......#", ".#####"], counts: [1, 2])) == [7]
}

test "a row of several units blocks a gap only together with earlier batches" {
  blocking = Blocking(drawn(["#......#", ".#####"], counts: [1, 2]))
  expect blocked_gaps(blocking.first()) == [7] and blocking.clearing == 8
  expect blocked_gaps(blocking.after(blocking.first(), 1)) == [1, 2, 3, 6, 7]
}

test "a row with a unit for each of its cells adds nothing" {
  expect Blocking(drawn(["#.#", "#.....#......#"], counts: [1, 3])) == Blocking(drawn(["#.#"]))
}

// A plain model, which counts the batches at each cell of one that starts at this time.
fn is_too_soon(pattern: Pattern, starts: [Int], time: Int) -> Bool {
  for row in pattern.rows {
    for step, is_used in row.cells {
      others = starts.count(other => row.cells.get(time + step - other) == true)
      if is_used and others >= row.count { return true }
    }
  }

  false
}

test "after any safe starts, just the gaps that would overfill a row are blocked" (seed: u32) {
  var rng = random.new(seed)
  pattern = draw_pattern(edit rng)
  blocking = Blocking(pattern)
  var state = blocking.first(), starts: List<Int> = [0], now = 0
  for _ in 0..30 {
    gaps = List.filled_by(20, at => Gap(at + 1))
    expect blocked_gaps(state) == gaps.filter(gap => is_too_soon(pattern, starts, now + gap))
    for gap in blocking.clearing..=20 {
      expect not blocks(state, gap) and blocking.after(state, gap) == blocking.first()
    }

    gap = gaps.filter(gap => not blocks(state, gap))[rng.below(3)]
    state = blocking.after(state, gap)
    now += gap
    starts.push(now)
  }
}
