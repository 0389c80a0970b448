import ./helpers { drawn, recipe_of, stretched, written }
import ./pattern { Count }
import ./recipe { max_pause, max_steps }

test "without pauses, the pattern is what was painted" {
  expect pattern_of(recipe_of(["##..", ".#.#"], [1, 1, 1]), []) == drawn(["##..", ".#.#"])
}

test "a pause puts off all that follows it" {
  recipe = recipe_of(["#.#", ".#."], [2, 1])
  expect columns(recipe, [0, 0, 1])
    == [:work(0), :pause(0), :pause(0), :work(1), :pause(1), :work(2)]
  expect pattern_of(recipe, [0, 0, 1]) == drawn(["#....#", "...#.."])
}

test "a unit that's needed on both sides of a pause stays taken through it" {
  expect pattern_of(recipe_of(["##.", "#..", ".##"], [2, 0]), [0, 0])
    == drawn(["####.", "#....", "...##"])
}

test "a batch that waits in its unit keeps every unit of the step before, and no other" {
  recipe = recipe_of(["##.", "#..", ".##"], [2, 1], in_unit: [0])
  expect pattern_of(recipe, [0, 0]) == drawn(["####.", "###..", "...##"])
  expect pattern_of(recipe, [0, 1]) == drawn(["###..", "##...", "..###"])
}

test "a batch that waits in its unit after a step with no paint takes nothing" {
  expect pattern_of(recipe_of(["#.#"], [0, 2], in_unit: [1]), [1, 1]) == drawn(["#...#"])
}

type Place = Int where 0 <= it < max_steps - 1
type Places = List<Place> where it.size <= max_pause

test "the widest grid is stretched as a plain model does it, by pauses in any order" (
  cells: [[Bool; max_steps]; 2],
  places: Places,
  has_tanks: [Bool; max_steps],
  counts: [Count; 2],
) {
  in_unit = List.filled_by(max_steps, step => Step(step)).filter(step => not has_tanks[step])
  rows = cells.map(row => written(row))
  recipe =
    recipe_of([rows[0], rows[1]], List.filled(max_steps - 1, 3), in_unit: in_unit, counts: counts)
  pauses = Pauses(places.map(place => Step(place)))
  expect pattern_of(recipe, pauses) == stretched(rows, pauses, in_unit: in_unit, counts: counts)
}

test "saved paint that's beyond the last step is left out" {
  var recipe = recipe_of(["#.#.#"], [0, 1])
  recipe.use_pauses([1])
  expect pattern_in_use(recipe) == drawn(["#..#"])
}
