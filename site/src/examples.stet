// Batches to start from. They're made up, and aren't any real plant's timings.
import ./rules/recipe { Name, Recipe, Row, Step, with_spare_tanks }

pub table Example | title: Str {
  polyester       | "Polyester line"
  dye_house       | "Dye house"
  three_vessels   | "Three vessels"
  one_pump        | "One pump, used twice"
  blank           | "Blank grid"
}

pub fn Example.recipe(self) -> Recipe {
  recipe = match self {
    :polyester => polyester()
    :dye_house => dye_house()
    :three_vessels => three_vessels()
    :one_pump =>
      Recipe([row("Pump", "#...#"), row("Reactor", ".#.#."), row("Cooler", "..#..")], [0, 0, 1, 0])
    :blank => Recipe(
      [Row { name: "Unit 1" }, Row { name: "Unit 2" }, Row { name: "Unit 3" }],
      List.filled(7, 0),
    )
  }

  with_spare_tanks(recipe)
}

// The paste and the ester can stand for a while, but the melt would spoil.
fn polyester() -> Recipe {
  rows = [
    row("Paste mixer", "##........."),
    row("Glycol pump", "#......#..."),
    row("Transfer pump", "..#.....#.."),
    row("Esterifier", "...##......"),
    row("Ester filter", ".....#....."),
    row("Polycondenser", "......##..."),
    row("Pelletizer", ".........##"),
  ]

  Recipe(rows, [0, 2, 0, 0, 1, 0, 0, 0, 0, 0])
}

fn dye_house() -> Recipe {
  rows = [
    row("Hoist", "#.........#."),
    row("Scouring bath", ".#.......#.."),
    row("Rinse tank", "..#........#"),
    row("Dye jet", "...###......"),
    row("Steamer", "......###..."),
  ]

  Recipe(rows, [0, 0, 1, 0, 0, 1, 0, 0, 1, 0, 2], step_minutes: 20)
}

fn three_vessels() -> Recipe {
  rows = [
    row("Reactor", "#....#.#"),
    row("Still", ".#.#...."),
    row("Washer", "..#.#.#."),
  ]

  Recipe(rows, [0, 1, 0, 0, 0, 0, 0], step_minutes: 60)
}

fn row(name: Name, cells: Str) -> Row {
  steps = List.filled_by(cells.size, step => Step(step))
  Row { name, steps: steps.filter(step => cells[step] == '#') }
}
