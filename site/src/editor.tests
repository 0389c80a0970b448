import test_tabs { BrowserTab, css, open_blank_tab, open_tab }
import ./page_helpers {
  best, best_daily, edit_step, forbidden, give_units, open_example, row_of, share_with_friend,
  store, tanks_shown,
}
import ./rules/helpers { recipe_of }

with test_tabs

test "a click paints a cell, another clears it, and the paint outlasts a reload" {
  tab = open_tab("/")
  expect row_of(tab, 0) == "##........."
  tab.click("Paste mixer, step 5")
  tab.click("Paste mixer, step 1")
  tab.reload()
  expect row_of(tab, 0) == ".#..#......"
}

test "a drag paints a block, and shrinks again if it's drawn back" {
  tab = open_tab("/")
  tab.hover("Paste mixer, step 4")
  tab.pointer_down()
  tab.hover("Glycol pump, step 10")
  expect row_of(tab, 1) == "#..#######."
  tab.hover("Paste mixer, step 6")
  tab.pointer_up()
  expect [row_of(tab, 0), row_of(tab, 1)] == ["##.###.....", "#......#..."]
}

test "a drag that's let go outside the grid ends there" {
  tab = open_tab("/")
  tab.hover("Paste mixer, step 4")
  tab.pointer_down()
  tab.hover(css("h1"))
  tab.pointer_up()
  tab.hover("Paste mixer, step 9")
  expect row_of(tab, 0) == "##.#......."
}

test "Escape abandons a drag" {
  tab = open_tab("/")
  tab.hover("Paste mixer, step 4")
  tab.pointer_down()
  tab.hover("Paste mixer, step 6")
  tab.press("escape")
  tab.pointer_up()
  expect row_of(tab, 0) == "##........."
}

test "Undo and Redo abandon a drag too" {
  tab = open_tab("/")
  tab.click("Paste mixer, step 11")
  for (keys, cells) in [("ctrl+z", "##........."), ("ctrl+y", "##........#")] {
    tab.hover("Paste mixer, step 4")
    tab.pointer_down()
    tab.hover("Paste mixer, step 6")
    tab.press(keys)
    tab.pointer_up()
    expect row_of(tab, 0) == cells
  }
}

test "the keys move round the grid, stop at its edge, and paint" {
  tab = open_tab("/")
  tab.focus("Paste mixer, step 1")
  for key in ["left", "up", "down", "right", "right", "space"] { tab.press(key) }
  expect tab.is_focused("Glycol pump, step 3") and row_of(tab, 1) == "#.#....#..."
}

test "rows can be added, renamed and removed, but not left without a name" {
  tab = open_tab("/")
  tab.click("Add a row")
  expect tab.is_disabled("Add a row")
  tab.type("Name of unit 8", " Dryer ")
  tab.press("enter")
  tab.click("Dryer, step 11")
  tab.type("Name of unit 8", "  ")
  tab.press("enter")
  tab.click("Remove Paste mixer")
  expect tab.value("Name of unit 7") == "Dryer" and row_of(tab, 6) == "..........#"
}

test "steps can be added and removed" {
  tab = open_tab("/")
  tab.click("Remove the last step")
  expect row_of(tab, 6) == ".........#"
  tab.click("Add a step")
  tab.click("Add a step")
  expect row_of(tab, 6) == ".........#.." and tab.is_disabled("Add a step")
}

test "paint that saved text has beyond the last step doesn't surface when a step is added" {
  tab = open_tab("/")
  tab.store(:local, "recipe", `{"units":[{"name":"Pump","steps":[0,2,3]}],"waits":[0,0]}`)
  expect row_of(tab, 0) == "#.#" and best_daily(tab) == "24.0"
  tab.click("Add a step")
  expect row_of(tab, 0) == "#.#." and forbidden(tab) == "2" and best_daily(tab) == "24.0"
}

test "a tap paints once, and a touch that turns into a scroll paints nothing" {
  tab = open_blank_tab()
  tab.add_touch_screen()
  tab.visit("/")
  tab.tap("Paste mixer, step 4")
  tab.finger_down("Paste mixer, step 6", 5.0, 5.0)
  tab.cancel_touch()
  expect row_of(tab, 0) == "##.#......."
}

test "a name that's still being typed outlasts a reload" {
  tab = open_tab("/")
  tab.type("Name of unit 1", "Slurry tank")
  tab.reload()
  expect tab.value("Name of unit 1") == "Slurry tank"
}

const minutes_message = "A step takes a whole number of minutes from 1 to 1,440."

test "minutes that aren't a whole number from 1 to 1,440 are refused, with the range" {
  tab = open_tab("/")
  tab.type("Minutes per step", each("0", "7.5", "1441", "abc", ""))
  tab.press(each("enter", "tab"))
  expect tab.is_visible(minutes_message) and not tab.screen().contains("isn't valid")
  expect tab.value("Minutes per step") == "30" and tab.is_disabled("Undo")
  expect best_daily(tab) == "14.8"
}

test "a step can take 1 minute, or 1,440" {
  tab = open_tab("/")
  for (minutes, daily) in [("1440", "0.31"), ("1", "443.1"), ("1,440", "0.31")] {
    tab.type("Minutes per step", minutes)
    tab.press("enter")
    expect best_daily(tab) == daily and not tab.is_visible(minutes_message)
  }
}

test "a row can't take another's name, but can respell its own" {
  tab = open_tab("/")
  tab.type("Name of unit 3", " glycol PUMP ")
  tab.press(each("enter", "tab"))
  expect tab.is_visible("The name “glycol PUMP” is taken. All of a unit's visits go in one row.")
  expect tab.value("Name of unit 3") == "Transfer pump"
  expect tab.is_disabled("Undo") and tab.stored(:local, "recipe") is none
  tab.type("Name of unit 2", "Glycol Pump")
  tab.press("enter")
  expect tab.is_visible("Glycol Pump, step 1") and not tab.screen().contains("“Glycol Pump”")
}

test "a new row doesn't get a name that's taken in other capitals" {
  tab = open_tab("/")
  open_example(tab, "Blank grid")
  tab.type("Name of unit 1", "unit 4")
  tab.click("Add a row")
  expect tab.value("Name of unit 4") == "Unit 5"
}

test "a row's number of units is one step of Undo, and leaves the pauses in use" {
  tab = open_tab("/")
  tab.click("Try it")
  give_units(tab, 3, ["Glycol pump"])
  expect tab.value("Units of Glycol pump") == "3" and tab.value("Units of Paste mixer") == "1"
  expect tab.count(css(".paused")) == 2 and forbidden(tab) == "1 7"
  tab.click("Undo")
  expect tab.value("Units of Glycol pump") == "1" and tab.count(css(".paused")) == 2
}

test "a row's number of units goes with it when the row above is removed, and a new row has one" {
  tab = open_tab("/")
  give_units(tab, 2, ["Glycol pump", "Pelletizer"])
  tab.click("Remove Paste mixer")
  tab.click("Add a row")
  expect ["Glycol pump", "Transfer pump", "Unit 7"].map(row => tab.value("Units of {row}"))
    == ["2", "1", "1"]
}

// The steps at which a row is painted, counted from 1.
fn painted(tab: BrowserTab, row: Int) -> List<Int> {
  cells = row_of(tab, row)
  List.filled_by(cells.size, at => at + 1).filter(step => cells[step - 1] == '#')
}

// The numbers of the steps whose menu has this choice available.
fn steps_offering(tab: BrowserTab, choice: Str) -> List<Text> {
  var numbers = List<Text>()
  for number in tab.texts(css(".heads button")) {
    tab.click("Step {number}")
    if not tab.is_disabled(choice) { numbers.push(number) }
    tab.press("escape")
  }

  numbers
}

test "repeating a step puts off the rest, up to 12 steps, and is one step of Undo" {
  set_time_limit(2m)
  tab = open_tab("/")
  expect steps_offering(tab, "Repeat step").size == 11
  edit_step(tab, 7, "Repeat step")
  expect [5, 1, 2, 6].map(row => painted(tab, row)) == [[7, 8, 9], [1, 9], [3, 10], [11, 12]]
  expect forbidden(tab) == "1 2 7 8" and best(tab) == ["3", "16.0"]
  expect tab.is_visible("12 steps") and steps_offering(tab, "Repeat step") == []
  tab.click("Undo")
  expect tab.is_visible("11 steps") and best_daily(tab) == "14.8" and tab.is_disabled("Undo")
}

test "the pauses in use move with their steps, and outlast a reload and travel in a link" {
  tab = open_tab("/")
  tab.click("Try it")
  edit_step(tab, 4, "Repeat step")
  expect_longer_esterifier(tab)
  expect_longer_esterifier(share_with_friend(tab))
  tab.reload()
  expect_longer_esterifier(tab)
}

fn expect_longer_esterifier(tab: BrowserTab) {
  expect painted(tab, 3) == [4, 5, 6] and tanks_shown(tab) == [2, 6]
  expect tab.is_visible(
    "These figures include a pause of 1 step after step 2 and 1 step after step 6. It counts on a spare tank after steps 2 and 6."
  )
  expect forbidden(tab) == "1 2 8 10" and best_daily(tab) == "16.0"

  // The two pauses have columns, but no menus.
  expect tab.count(css(".heads .paused")) == 2 and tab.count(css(".heads button")) == 12
}

test "repeating a step keeps a row's units and the typed gaps, which are judged again" {
  tab = open_tab("/")
  open_example(tab, "Blank grid")
  for at, name in ["Pump", "Reactor", "Filter"] {
    tab.type("Name of unit {at + 1}", name)
    tab.press("enter")
  }

  for cell in ["Pump, step 1", "Pump, step 8", "Filter, step 7"] { tab.click(cell) }
  tab.drag("Reactor, step 2", "Reactor, step 6")
  give_units(tab, 2, ["Reactor"])
  tab.click("My own")
  tab.type("Your gaps", "1, 4")
  expect tab.texts(css("#own-outcome")) == ["Safe, and as fast as the best."]
  edit_step(tab, 3, "Repeat step")
  expect tab.value("Units of Reactor") == "2"
    and forbidden(tab) == "8"
    and best_daily(tab) == "16.0"
  expect tab.value("Your gaps") == "1, 4"
  expect tab.texts(css("#own-outcome"))
    == ["Not safe. Batches 1, 2 and 3 would all need Reactor at step 7, and it has 2 units."]
}

test "the last step can be repeated" {
  tab = open_tab("/")
  open_example(tab, "One pump, used twice")
  edit_step(tab, 5, "Repeat step")
  expect painted(tab, 0) == [1, 5, 6] and forbidden(tab) == "1 2 4 5" and best(tab)[0] == "3"
}

test "a step is removed by the keyboard alone" {
  tab = open_tab("/")
  for _ in 0..20 {
    if not tab.is_focused("Step 7") { tab.press("tab") }
  }

  for key in [each("enter", "space"), "down", "enter"] { tab.press(key) }
  expect [5, 1, 2].map(row => painted(tab, row)) == [[7], [1, 7], [3, 8]]
  expect forbidden(tab) == "1 5 6" and best(tab) == ["3, 4", "13.7"]
  expect tab.has_text(
    css("#unit-verdict"),
    "a second Glycol pump raises the best from 13.7 to 24.0",
  )
  expect tab.is_focused("Step 7")
}

test "removing the first step brings the pauses in use, and their longest waits, a step earlier" {
  tab = open_tab("/")
  tab.click("Try it")
  edit_step(tab, 1, "Remove step")
  expect [painted(tab, 0), painted(tab, 1)] == [[1], [7]] and tanks_shown(tab) == [1, 4]
  expect tab.has_text(css(".answer"), "a pause of 1 step after step 1 and 1 step after step 4.")
  expect [1, 4].map(step => tab.value("Longest wait after step {step}")) == ["2", "1"]
  expect forbidden(tab) == "1 7" and best_daily(tab) == "24.0"
}

test "a removed step takes its pause along, and one Undo brings back exactly the batch from before" {
  tab = open_tab("/")
  tab.click("Try it")
  before = tab.stored(:local, "recipe")
  edit_step(tab, 2, "Remove step")
  expect tanks_shown(tab) == [4] and tab.count(css(".wait[aria-pressed=true]")) == 1
  expect tab.has_text(css(".answer"), "a pause of 1 step after step 4.")
  tab.press("ctrl+z")
  expect tab.stored(:local, "recipe") == before
}

test "removing the last step leaves the focus on the one before" {
  tab = open_tab("/")
  edit_step(tab, 11, "Remove step")
  expect row_of(tab, 6) == ".........#" and tab.is_focused("Step 10")
}

test "the last two steps can be repeated, but not removed" {
  tab = open_tab("/")
  open_example(tab, "Blank grid")
  for _ in 0..6 { edit_step(tab, 1, "Remove step") }
  expect tab.is_visible("2 steps") and steps_offering(tab, "Remove step") == []
  expect steps_offering(tab, "Repeat step") == ["1", "2"]
  tab.click("Add a row")
  expect tab.value("Name of unit 4") == "Unit 4" and tab.value("Units of Unit 4") == "1"
}

test "at 12 steps, the keys pass over the choice that's unavailable" {
  tab = open_tab("/")
  tab.click("Add a step")
  tab.press_in("Step 1", "enter")
  expect tab.is_focused("Remove step")
}

test "on a phone, the widest grid's numbers fit their buttons, and a tap opens a menu that fits" {
  tab = open_blank_tab()
  tab.add_touch_screen()
  tab.resize(360, 740)
  tab.visit("/")
  store(tab, recipe_of(["#..........#"], [3, 0, 0, 0, 0, 0, 0, 0, 0, 0, 0], pauses: [0, 0, 0]))
  expect not tab.overflows_horizontally("Step 12")
  tab.tap("Step 12")
  menu = tab.bounding_box(css("[role=menu]"))
  expect menu.x >= 0.0 and menu.x + menu.width <= 360.0
  tab.tap("Remove step")
  expect row_of(tab, 0) == "#.........."
}

test "a step that another tab has removed can't be repeated or removed" {
  tab = open_tab("/")
  theirs = `{"units":[{"name":"Pump","steps":[0,2]}],"waits":[0,0]}`
  tab.click("Step 4")
  tab.store(:local, "recipe", theirs, is_heard: false)
  tab.click(each("Repeat step", "Remove step"))
  expect tab.stored(:local, "recipe") == theirs and row_of(tab, 0) == "#.#"
}
