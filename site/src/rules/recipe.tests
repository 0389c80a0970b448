import random
import ./helpers { recipe_of, written }

test "a block is painted from any corner, and the rest is left alone" {
  var recipe = recipe_of(["#...", "....", "...#"], [0, 0, 0])
  recipe.paint(Cell { row: 1, step: 2 }, Cell { row: 0, step: 1 }, true)
  expect recipe == recipe_of(["###.", ".##.", "...#"], [0, 0, 0])
  recipe.paint(Cell { row: 0, step: 2 }, Cell { row: 2, step: 3 }, false)
  expect recipe == recipe_of(["##..", ".#..", "...."], [0, 0, 0])
}

test "removing the last step takes its paint and the pause before it" {
  var recipe = recipe_of(["#.#"], [1, 2])
  recipe.use_pauses([0, 1])
  recipe.remove_step(2)
  expect recipe.pauses == [0]
  recipe.add_step()
  expect recipe.rows[0].steps == [0] and recipe.waits == [1, 0]
}

test "a shorter wait cuts down the pause that's in use" {
  var recipe = recipe_of(["#.#"], [2, 1])
  recipe.use_pauses([0, 0, 1])
  recipe.set_wait(0, 1)
  expect recipe.pauses == [0, 1]
  recipe.use_pauses([0, 0])
  expect recipe.pauses == [0, 1]
}

test "the grid stays within its limits, and a new row gets a name of its own" {
  var recipe = recipe_of(["#.", ".#"], [0])
  recipe.remove_step(1)
  recipe.remove_row(0)
  recipe.remove_row(0)
  recipe.add_row()
  expect recipe.rows.map(row => row.name) == ["Unit 2", "Unit 3"] and recipe.step_count() == 2
  for _ in 0..20 {
    recipe.add_row()
    recipe.add_step()
  }

  expect recipe.rows.size == 8 and recipe.step_count() == 12
}

test "saved text that pauses where the material can't wait isn't read" {
  permitted = `{"units":[{"name":"Pump"}],"waits":[0,1],"pauses":[1]}`
  expect json.try_decode<Recipe>(permitted) is not none
  expect json.try_decode<Recipe>(permitted.replace("[1]", "[0]")) is none
  expect json.try_decode<Recipe>(permitted.replace("[1]", "[1,1]")) is none
  expect json.try_decode<Recipe>(permitted.replace("[1]", "[2]")) is none
}

test "a tank stays while its wait is changed, and goes with its hourglass or its step" {
  var recipe = recipe_of(["#..#"], [1, 1, 1])
  recipe.set_wait(0, 3)
  recipe.set_wait(1, 0)
  recipe.set_holder(1, :tank)
  recipe.set_wait(1, 1)
  recipe.remove_step(3)
  recipe.add_step()
  recipe.set_wait(2, 1)
  expect recipe == recipe_of(["#..."], [3, 1, 1], in_unit: [1, 2])
}

test "older text has a tank wherever it can wait, and newer text only where it says" {
  older = `{"units":[{"name":"Unit 1","steps":[0]}],"waits":[2,0,1]}`
  expect json.try_decode<Recipe>(older)?.tanks == Set.of<Step>([0, 2])
  recipe = recipe_of(["#..."], [2, 0, 1], in_unit: each<List<Step>>([], [0], [0, 2]))
  expect json.try_decode<Recipe>(json.encode(recipe)) == recipe
}

test "saved text that has a tank where the material can't wait isn't read" {
  marked = `{"stet_version":2,"units":[{"name":"Pump"}],"waits":[0,1],"tanks":[1]}`
  expect json.try_decode<Recipe>(marked) is not none
  expect json.try_decode<Recipe>(marked.replace("[1]", each("[0]", "[2]"))) is none
}

test "saved text of either version is read with its rows told apart" {
  version = each("", `"stet_version":2,`)
  saved = `{` + version + `"units":[{"name":"Pump"},{"name":"pump"}],"waits":[0]}`
  expect json.decode<Recipe>(saved).rows.map(row => row.name) == ["Pump", "pump 2"]
}

test "saved text is read just when its grid is within the limits" {
  (count, steps) = (each(0, 1, 8, 9), each(1, 2, 12, 13, 20))
  rows = List.filled(count, `{"name":"Pump"}`).join(",")
  saved = "\{\"units\":[{rows}],\"waits\":{json.encode(List.filled(steps - 1, 1))}}"
  expect (json.try_decode<Recipe>(saved) is not none) == (1 <= count <= 8 and 2 <= steps <= 12)
}

test "a row keeps its number of units through other edits, and a new row has one" {
  var recipe = recipe_of(["#.#", ".#.", "..#"], [1, 1])
  recipe.use_pauses([1])
  recipe.set_count(1, 3)
  recipe.set_count(2, 2)
  recipe.set_count(3, 2)
  expect recipe.pauses == [1]
  recipe.paint(Cell { row: 0, step: 0 }, Cell { row: 2, step: 2 }, false)
  recipe.remove_row(0)
  recipe.add_row()
  expect recipe.rows.map(row => row.count) == [3, 2, 1]
  expect json.try_decode<Recipe>(json.encode(recipe)) == recipe
}

test "older text has one unit in each row, and newer text has from 1 to 3" {
  older = `{` + each("", `"stet_version":2,`) + `"units":[{"name":"Pump"}],"waits":[0]}`
  expect json.decode<Recipe>(older).rows[0].count == 1
  for count in 0..=4 {
    newer = `{"stet_version":3,"units":[{"name":"Pump","count":` + "{count}" + `}],"waits":[0]}`
    expect json.try_decode<Recipe>(newer).map(it => it.rows[0].count) == Count.of(count)
  }
}

test "a repeated step's wait, tank and pause come after its copy" {
  var recipe = recipe_of(["##..", ".#.#"], [1, 2, 3], in_unit: [2], counts: [1, 3])
  recipe.use_pauses([2, 0, 1])
  recipe.repeat_step(1)
  var expected = recipe_of(["###..", ".##.#"], [1, 0, 2, 3], in_unit: [3], counts: [1, 3])
  expected.use_pauses([3, 0, 2])
  expect recipe == expected
}

test "paint that saved text has beyond the last step doesn't surface when a step is repeated" {
  var recipe = json.decode<Recipe>(`{"units":[{"name":"Unit 1","steps":[11,3,0,2]}],"waits":[0,0]}`)
  recipe.repeat_step(0)
  expect recipe == recipe_of(["##.#"], [0, 0, 0])
}

test "a removed step's wait, tank and pause go with it, and the step before keeps its own" {
  var recipe = recipe_of(["##...", ".#.##"], [1, 2, 3, 1], in_unit: [0, 3], counts: [1, 3])
  recipe.use_pauses([2, 0, 1])
  recipe.remove_step(1)
  var expected = recipe_of(["#...", "..##"], [1, 3, 1], in_unit: [0, 2], counts: [1, 3])
  expected.use_pauses([1, 0])
  expect recipe == expected
}

// A plain model of a batch, in which each step holds all that belongs to it, and has no number.
data Slice { paint: List<Bool>, wait: Wait = 0, has_tank: Bool = false, pause: Int = 0 }

fn slices_of(recipe: Recipe) -> List<Slice> {
  List.filled_by(recipe.step_count(), step => Slice {
    paint: recipe.rows.map(row => row.steps.has(step)),
    wait: recipe.waits.get(step) else 0,
    has_tank: recipe.tanks.has(step),
    pause: recipe.pauses.count(after => after == step),
  })
}

type StepEdit = repeat(Step) | remove(Step)

test "any run of repeats and removals agrees with the model, and can be saved" (
  seed: u32,
  edits: List<StepEdit>,
) {
  var rng = random.new(seed)
  steps = min_steps + rng.below(max_steps - 1)
  rows = List.filled_by(3, _ => written(List.filled_by(steps, _ => rng.below(2) == 0)))
  waits = List.filled_by(steps - 1, _ => Wait(rng.below(4)))
  var recipe = recipe_of(rows, waits, counts: [2, 1, 3])
  for _ in 0..4 { recipe.set_holder(rng.below(steps), :unit) }
  recipe.use_pauses(permitted_part(Pauses(List.filled_by(3, _ => Step(rng.below(steps)))), waits))
  recipe.set_step_minutes(45)

  var model = slices_of(recipe)
  for step_edit in edits {
    match step_edit {
      :repeat(step) => {
        recipe.repeat_step(step)
        if step < model.size < 12 { model.insert(step, Slice { paint: model[step].paint }) }
      }
      :remove(step) => {
        recipe.remove_step(step)
        if step < model.size and model.size > 2 { model.remove(step) }
        model[model.size - 1] = Slice { paint: model[model.size - 1].paint }
      }
    }

    expect slices_of(recipe) == model and recipe.step_minutes == 45
    expect recipe.rows.map(row => "{row.name}: {row.count}")
      == ["Unit 1: 2", "Unit 2: 1", "Unit 3: 3"]
    expect json.try_decode<Recipe>(json.encode(recipe)) == recipe
  }
}
