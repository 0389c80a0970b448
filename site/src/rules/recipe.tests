import ./helpers { recipe_of }

test "a block is painted from any corner, and the rest is left alone" {
  var recipe = recipe_of(["#...", "....", "...#"], [0, 0, 0])
  recipe.paint(Cell { unit: 1, step: 2 }, Cell { unit: 0, step: 1 }, true)
  expect recipe == recipe_of(["###.", ".##.", "...#"], [0, 0, 0])
  recipe.paint(Cell { unit: 0, step: 2 }, Cell { unit: 2, step: 3 }, false)
  expect recipe == recipe_of(["##..", ".#..", "...."], [0, 0, 0])
}

test "removing the last step takes its paint and the pause before it" {
  var recipe = recipe_of(["#.#"], [1, 2])
  recipe.use_pauses([0, 1])
  recipe.remove_step()
  expect recipe.pauses == [0]
  recipe.add_step()
  expect recipe.units[0].steps == [0] and recipe.waits == [1, 0]
}

test "a shorter wait cuts down the pause that's in use" {
  var recipe = recipe_of(["#.#"], [2, 1])
  recipe.use_pauses([0, 0, 1])
  recipe.set_wait(0, 1)
  expect recipe.pauses == [0, 1]
  recipe.use_pauses([0, 0])
  expect recipe.pauses == [0, 1]
}

test "the grid stays within its limits, and a new unit gets a name of its own" {
  var recipe = recipe_of(["#.", ".#"], [0])
  recipe.remove_step()
  recipe.remove_unit(0)
  recipe.remove_unit(0)
  recipe.add_unit()
  expect recipe.units.map(unit => unit.name) == ["Unit 2", "Unit 3"] and recipe.step_count() == 2
  for _ in 0..20 {
    recipe.add_unit()
    recipe.add_step()
  }

  expect recipe.units.size == 8 and recipe.step_count() == 12
}

test "saved text that pauses where the material can't wait isn't read" {
  permitted = `{"units":[{"name":"Pump"}],"waits":[0,1],"pauses":[1]}`
  expect json.try_decode<Recipe>(permitted) is not none
  expect json.try_decode<Recipe>(permitted.replace("[1]", "[0]")) is none
  expect json.try_decode<Recipe>(permitted.replace("[1]", "[1,1]")) is none
  expect json.try_decode<Recipe>(permitted.replace("[1]", "[2]")) is none
}

test "a tank stays while its wait is changed, and goes with its hourglass or its step" {
  var recipe = recipe_of(["#..#"], [1, 1, 1])
  recipe.set_wait(0, 3)
  recipe.set_wait(1, 0)
  recipe.set_holder(1, :tank)
  recipe.set_wait(1, 1)
  recipe.remove_step()
  recipe.add_step()
  recipe.set_wait(2, 1)
  expect recipe == recipe_of(["#..."], [3, 1, 1], in_unit: [1, 2])
}

test "older text has a tank wherever it can wait, and newer text only where it says" {
  older = `{"units":[{"name":"Unit 1","steps":[0]}],"waits":[2,0,1]}`
  expect json.try_decode<Recipe>(older)?.tanks == Set.of<Step>([0, 2])
  recipe = recipe_of(["#..."], [2, 0, 1], in_unit: each<List<Step>>([], [0], [0, 2]))
  expect json.try_decode<Recipe>(json.encode(recipe)) == recipe
}

test "saved text that has a tank where the material can't wait isn't read" {
  marked = `{"stet_version":2,"units":[{"name":"Pump"}],"waits":[0,1],"tanks":[1]}`
  expect json.try_decode<Recipe>(marked) is not none
  expect json.try_decode<Recipe>(marked.replace("[1]", each("[0]", "[2]"))) is none
}

test "saved text of either version is read with its rows told apart" {
  version = each("", `"stet_version":2,`)
  saved = `{` + version + `"units":[{"name":"Pump"},{"name":"pump"}],"waits":[0]}`
  expect json.decode<Recipe>(saved).units.map(unit => unit.name) == ["Pump", "pump 2"]
}

test "saved text is read just when its grid is within the limits" {
  (units, steps) = (each(0, 1, 8, 9), each(1, 2, 12, 13, 20))
  rows = List.filled(units, `{"name":"Pump"}`).join(",")
  saved = "\{\"units\":[{rows}],\"waits\":{json.encode(List.filled(steps - 1, 1))}}"
  expect (json.try_decode<Recipe>(saved) is not none) == (1 <= units <= 8 and 2 <= steps <= 12)
}

test are_permitted {
  [], [0]           => true
  [0, 0], [2, 0]    => true
  [0, 0, 0], [2, 3] => false
  [1, 0, 1], [1, 2] => true
  [1, 0, 1], [2, 1] => false
  [2], [3, 3]       => false
}

test "a row keeps its number of units through other edits, and a new row has one" {
  var recipe = recipe_of(["#.#", ".#.", "..#"], [1, 1])
  recipe.use_pauses([1])
  recipe.set_count(1, 3)
  recipe.set_count(2, 2)
  recipe.set_count(3, 2)
  expect recipe.pauses == [1]
  recipe.paint(Cell { unit: 0, step: 0 }, Cell { unit: 2, step: 2 }, false)
  recipe.remove_unit(0)
  recipe.add_unit()
  expect recipe.units.map(unit => unit.count) == [3, 2, 1]
  expect json.try_decode<Recipe>(json.encode(recipe)) == recipe
}

test "older text has one unit in each row, and newer text has from 1 to 3" {
  older = `{` + each("", `"stet_version":2,`) + `"units":[{"name":"Pump"}],"waits":[0]}`
  expect json.decode<Recipe>(older).units[0].count == 1
  for count in 0..=4 {
    newer = `{"stet_version":3,"units":[{"name":"Pump","count":` + "{count}" + `}],"waits":[0]}`
    expect json.try_decode<Recipe>(newer).map(it => it.units[0].count) == Count.of(count)
  }
}

test "a repeated step's wait, tank and pause come after its copy" {
  var recipe = recipe_of(["##..", ".#.#"], [1, 2, 3], in_unit: [2], counts: [1, 3])
  recipe.use_pauses([2, 0, 1])
  recipe.repeat_step(1)
  var expected = recipe_of(["###..", ".##.#"], [1, 0, 2, 3], in_unit: [3], counts: [1, 3])
  expected.use_pauses([3, 0, 2])
  expect recipe == expected
}

test "paint that saved text has beyond the last step doesn't surface when a step is repeated" {
  var recipe = json.decode<Recipe>(`{"units":[{"name":"Unit 1","steps":[11,3,0,2]}],"waits":[0,0]}`)
  recipe.repeat_step(0)
  expect recipe == recipe_of(["##.#"], [0, 0, 0])
}
