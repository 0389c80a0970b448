import test_tabs { css, open_tab }
import ./page_helpers {
  best, best_rhythm, edit_step, forbidden, held_rows, open_example, store, tab_with,
  wait_for_worker,
}
import ./rules/helpers { recipe_of }
import ./rules/recipe { Recipe, Step }

with test_tabs

test "the worked example in README.md runs as shown" {
  tab = open_tab("/")
  open_example(tab, "Blank grid")
  for (row, step) in [(1, 1), (1, 5), (2, 2), (2, 4), (3, 3)] {
    tab.click("Unit {row}, step {step}")
  }

  expect forbidden(tab) == "2 4" and best(tab) == ["3", "16.0"]
  tab.click("Gap 2, forbidden")
  expect tab.has_text(
    css("#gap-reason"),
    "Unit 2 would be needed for step 4 of one batch and step 2 of the next",
  )
  expect tab.has_text(css("#unit-verdict"), "a second Unit 1 raises the best from 16.0 to 24.0")
  tab.click("Can wait after step 3")
  expect tab.has_text(css("#pause-verdict"), "Yes. Pausing 1 step after step 3 ")
  tab.click("Try it")
  expect best(tab) == ["2", "24.0"] and held_rows(tab) == [2]
}

// The most steps, the longest pause and one forbidden gap, which gives the most states.
fn largest() -> Recipe {
  recipe_of(["#..........#"], List.filled(11, 3), names: ["Pump"], pauses: [2, 2, 5])
}

test "the largest graph is searched, with every pause of up to 3 steps tested" {
  tab = tab_with(largest())
  expect best_rhythm(tab) == [1, 3]
  expect tab.has_text(css("#state-count"), "of 8,192 states")
  wait_for_worker()
  expect tab.has_text(css("#pause-verdict"), "None of the pauses that were tested beats")
}

// Only saved text can give its rows the same name.
test "the largest grid is searched with no tanks, and with one long name in every row" {
  row = `{"name":"Second polycondenser, A1","steps":[0,11]}`
  rows = List.filled(8, row).join(",")
  tab = open_tab("/")
  tab.store(
    :local,
    "recipe",
    `{"stet_version":2,"units":[` + rows + `],"waits":[3,3,3,3,3,3,3,3,3,3,3],"pauses":[0,0,0]}`,
  )
  expect tab.value("Name of unit 8") == "Second polycondenser, 8"
  expect tab.count(css(".held")) == 8 * 3
  expect forbidden(tab) == "1 2 3 11 12 13 14"
}

test "the page fits a phone, with the widest grid too" {
  tab = open_tab("/")
  tab.resize(360, 740)
  tab.click("My own")
  tab.type("Your gaps", "7")
  expect not tab.overflows_horizontally(css("html"))
  store(tab, largest())
  expect not tab.overflows_horizontally(css("html"))
  tab.type("Units of Pump", "3 units")
  expect not tab.overflows_horizontally(css("html"))
}

test "saved text that can't be read leaves the first example" {
  tab = open_tab("/")
  tab.store(:local, "recipe", `{"units":[],"waits":[]}`)
  tab.reload()
  expect tab.texts(css("#best-average")) == ["3.25"]
}

test "no run of clicks and keys makes the page panic" {
  set_time_limit(3m)
  open_tab("/").run_random_steps(120)
}

test "a step of the largest grid is removed and repeated, with the longest pause in use" {
  set_time_limit(2m)
  tab = tab_with(
    recipe_of(
      List.filled(8, "#.....#....#"),
      List.filled(11, 3),
      in_unit: List.filled_by(11, step => Step(step)),
      counts: List.filled(8, 2),
      pauses: [10, 10, 10],
    )
  )
  before = tab.texts(css(".answer"))
  edit_step(tab, 2, "Remove step")
  expect tab.texts(css(".answer")) != before
  edit_step(tab, 2, "Repeat step")

  // One blank step has gone and another has been doubled, so the timetable is as it was.
  expect tab.texts(css(".answer")) == before and tab.count(css(".paused")) == 3
}
