import ./helpers { fastest, recipe_of, stretched, written }
import ./recipe { Step }

test "the greatest gain comes first, and a row that's blank or has 3 units is left out" {
  recipe = recipe_of(["#...", "....", "##..", "####", ".#..", "####"], [0, 0, 0], counts: [
    1, 1, 1, 1, 2, 3,
  ])
  additions = try_units(recipe)
  expect additions.map(it => (it.row, it.count)) == [(3, 2), (0, 2), (2, 2), (4, 3)]
  expect additions.map(it => it.rhythm) == [[2], [4], [4], [4]]
  expect proposal(additions, [4]) == additions[0]
  expect proposal(additions[1..], [4]) is none and proposal([], [4]) is none
}

test "saved paint that's beyond the last step doesn't get a row listed" {
  expect try_units(recipe_of(["...#"], [0])).is_empty()
}

test "each addition has the rhythm that a search of its own finds, with the pause in use" (
  cells: [[Bool; 6]; 3],
  counts: [Count; 3],
  has_tank: Bool,
) {
  in_unit: List<Step> = if has_tank { [] } else { [2] }
  rows = cells.map(row => written(row))
  var recipe =
    recipe_of([rows[0], rows[1], rows[2]], [0, 0, 2, 0, 0], in_unit: in_unit, counts: counts)
  recipe.use_pauses([2, 2])
  now = fastest(pattern_in_use(recipe)).rhythm
  for addition in try_units(recipe) {
    var more = copy counts
    more[addition.row] += 1
    expect addition.rhythm
      == fastest(stretched(rows, [2, 2], in_unit: in_unit, counts: more)).rhythm
    expect not is_faster(now, addition.rhythm)
  }
}
