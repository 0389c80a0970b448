import ./helpers { drawn, recipe_of }

test "without pauses, the pattern is what was painted" {
  expect pattern_of(recipe_of(["##..", ".#.#"], [1, 1, 1]), []) == drawn(["##..", ".#.#"])
}

test "a pause puts off all that follows it" {
  recipe = recipe_of(["#.#", ".#."], [2, 1])
  expect columns(recipe, [0, 0, 1])
    == [:work(0), :pause(0), :pause(0), :work(1), :pause(1), :work(2)]
  expect pattern_of(recipe, [0, 0, 1]) == drawn(["#....#", "...#.."])
}

test "a unit that's needed on both sides of a pause stays taken through it" {
  expect pattern_of(recipe_of(["##.", "#..", ".##"], [2, 0]), [0, 0])
    == drawn(["####.", "#....", "...##"])
}
