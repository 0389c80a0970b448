// Batches to start from. They're made up, and aren't any real plant's timings.
import ./rules/recipe { Name, Recipe, Step, Unit, with_spare_tanks }

pub table Example | title: Str {
  polyester       | "Polyester line"
  dye_house       | "Dye house"
  three_vessels   | "Three vessels"
  one_pump        | "One pump, used twice"
  blank           | "Blank grid"
}

pub fn Example.recipe(self) -> Recipe {
  recipe = match self {
    :polyester => polyester()
    :dye_house => dye_house()
    :three_vessels => three_vessels()
    :one_pump => Recipe(
      [unit("Pump", "#...#"), unit("Reactor", ".#.#."), unit("Cooler", "..#..")],
      [0, 0, 1, 0],
    )
    :blank => Recipe(
      [Unit { name: "Unit 1" }, Unit { name: "Unit 2" }, Unit { name: "Unit 3" }],
      List.filled(7, 0),
    )
  }

  with_spare_tanks(recipe)
}

// The paste and the ester can stand for a while, but the melt would spoil.
fn polyester() -> Recipe {
  units = [
    unit("Paste mixer", "##........."),
    unit("Glycol pump", "#......#..."),
    unit("Transfer pump", "..#.....#.."),
    unit("Esterifier", "...##......"),
    unit("Ester filter", ".....#....."),
    unit("Polycondenser", "......##..."),
    unit("Pelletizer", ".........##"),
  ]

  Recipe(units, [0, 2, 0, 0, 1, 0, 0, 0, 0, 0])
}

fn dye_house() -> Recipe {
  units = [
    unit("Hoist", "#.........#."),
    unit("Scouring bath", ".#.......#.."),
    unit("Rinse tank", "..#........#"),
    unit("Dye jet", "...###......"),
    unit("Steamer", "......###..."),
  ]

  Recipe(units, [0, 0, 1, 0, 0, 1, 0, 0, 1, 0, 2], step_minutes: 20)
}

fn three_vessels() -> Recipe {
  units = [
    unit("Reactor", "#....#.#"),
    unit("Still", ".#.#...."),
    unit("Washer", "..#.#.#."),
  ]

  Recipe(units, [0, 1, 0, 0, 0, 0, 0], step_minutes: 60)
}

fn unit(name: Name, cells: Str) -> Unit {
  steps = List.filled_by(cells.size, step => Step(step))
  Unit { name, steps: steps.filter(step => cells[step] == '#') }
}
