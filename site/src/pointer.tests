// A click changes only what was pressed, however the page moves under the pointer.
import test_tabs { BoundingBox, BrowserTab, css, open_blank_tab, wait }
import ./examples { Example }
import ./page_helpers { best_daily, row_of, store, wait_out_double_click }

with test_tabs

type Pointer = mouse | finger

fn tab_for(pointer: Pointer) -> BrowserTab {
  tab = open_blank_tab()
  if pointer == :finger { tab.add_touch_screen() }
  tab.resize(if pointer == :finger { 390 } else { 1400 }, 900)
  tab.visit("/")
  tab
}

// In pixels from the window's top left corner, once the target has been scrolled into sight.
fn middle_of(tab: BrowserTab, target: Str) -> Point {
  tab.hover(target)
  box = tab.bounding_box(target)
  Point { x: box.x + box.width / 2.0, y: box.y + box.height / 2.0 }
}

// Presses whatever is there by now.
fn press_at(tab: BrowserTab, pointer: Pointer, spot: Point) {
  frame = css(if tab.count(css("dialog")) > 0 { "dialog" } else { "html" })
  corner = tab.bounding_box(frame)
  match pointer {
    :mouse => {
      tab.point_at(frame, spot.x - corner.x, spot.y - corner.y)
      tab.pointer_down()
      tab.pointer_up()
    }
    :finger => {
      tab.finger_down(frame, spot.x - corner.x, spot.y - corner.y)
      tab.finger_up()
    }
  }
}

fn press_twice(tab: BrowserTab, pointer: Pointer, target: Str, apart: Duration = 150ms) {
  spot = middle_of(tab, target)
  press_at(tab, pointer, spot)
  wait(apart)
  press_at(tab, pointer, spot)
}

fn rows(tab: BrowserTab) -> Int { tab.count(css(".remove")) }

test "a double click or tap on a row's × removes that row alone, as one step of Undo" {
  pointer = each(Pointer.all)
  tab = tab_for(pointer)
  press_twice(tab, pointer, "Remove Glycol pump")
  expect rows(tab) == 6
    and tab.value("Name of unit 2") == "Transfer pump"
    and best_daily(tab) == "20.6"
  tab.click("Undo")
  expect rows(tab) == 7 and best_daily(tab) == "14.8" and tab.is_disabled("Undo")
}

test "two clicks or taps on a row's ×, a second apart, remove two rows" {
  pointer = each(Pointer.all)
  tab = tab_for(pointer)
  press_twice(tab, pointer, "Remove Glycol pump", apart: 1s)
  expect rows(tab) == 5 and best_daily(tab) == "24.0"
}

test "a double click or tap in a step's menu paints and clears nothing" {
  pointer = each(Pointer.all)
  tab = tab_for(pointer)
  tab.click("Step 1")
  press_twice(tab, pointer, "Remove step")
  expect [row_of(tab, 0), row_of(tab, 1)] == ["#.........", "......#..."]
    and best_daily(tab) == "20.6"
  tab.click("Undo")
  expect tab.is_visible("11 steps") and best_daily(tab) == "14.8" and tab.is_disabled("Undo")
  tab.click("Step 1")
  press_twice(tab, pointer, "Repeat step")
  expect [row_of(tab, 0), row_of(tab, 1)] == ["###.........", "##......#..."]
  expect best_daily(tab) == "10.7"
}

// Each kind of button that edits the batch or covers the grid, after the clicks that bring it up.
const buttons: List<(List<Text>, Text)> = [
  ([], "Remove Paste mixer"),
  ([], "Remove Pelletizer"),
  ([], "Transfer pump, step 5"),
  ([], "Can wait after step 2"),
  ([], "Add a row"),
  ([], "Add a step"),
  ([], "Remove the last step"),
  ([], "Stop pausing"),
  (["Stop pausing"], "Try it"),
  ([], "Use 1 step after step 5"),
  ([], "Add a second Glycol pump"),
  (["Step 4"], "Repeat step"),
  (["Step 9"], "Remove step"),
  (["Start from"], "Dye house"),
  (["Start from", "Dye house"], "Open it"),
  (["Start from", "Dye house"], "Cancel"),
]

// A pause is in use, so that a column can go from under the pointer.
fn start_over(tab: BrowserTab, clicks: [Text]) {
  var recipe = Example.polyester.recipe()
  recipe.use_pauses([1, 1])
  store(tab, recipe)
  tab.reload()
  for target in clicks { tab.click(target) }
  wait_out_double_click()
}

fn outcome(tab: BrowserTab) -> (Text?, Int) {
  (tab.stored(:local, "recipe"), tab.count(css("dialog, .editor :is(input, select):focus")))
}

// Keys press a button wherever it is, so they say what's right.
test "a double click or tap presses nothing but the button that it began on" {
  set_time_limit(6m)
  pointer = each(Pointer.all)
  tab = tab_for(pointer)
  for (clicks, button) in buttons {
    start_over(tab, clicks)
    spot = middle_of(tab, button)
    tab.press_in(button, "enter")
    wait_out_double_click()
    if tab.count(button) == 1 and tab.is_enabled(button) and is_at(tab, button, spot) {
      tab.press_in(button, "enter")
    }

    by_keys = outcome(tab)
    start_over(tab, clicks)
    press_twice(tab, pointer, button)
    wait_out_double_click()
    expect (button, outcome(tab)) == (button, by_keys)
  }
}

fn is_at(tab: BrowserTab, target: Str, spot: Point) -> Bool {
  tab.bounding_box(target).overlaps(BoundingBox { x: spot.x, y: spot.y, width: 0.1, height: 0.1 })
}

test "quick presses all count on Undo, Redo and the buttons for the last step" {
  pointer = each(Pointer.all)
  tab = tab_for(pointer)
  for (button, steps) in [
    ("Remove the last step", 9),
    ("Undo", 11),
    ("Redo", 9),
    ("Add a step", 11),
  ] {
    press_twice(tab, pointer, button)
    expect tab.is_visible("{steps} steps")
  }
}

test "quick presses on different cells all count, even side by side" {
  pointer = each(Pointer.all)
  tab = tab_for(pointer)
  cell = tab.bounding_box("Paste mixer, step 4")
  for x in [cell.x + cell.width - 2.0, cell.x + cell.width + 5.0, cell.x - 5.0] {
    press_at(tab, pointer, Point { x, y: cell.y + cell.height / 2.0 })
    wait(100ms)
  }

  expect row_of(tab, 0) == "#####......"
}

test "a quick press somewhere else counts, though the last one moved the grid" {
  pointer = each(Pointer.all)
  tab = tab_for(pointer)
  for button in ["Remove Glycol pump", "Remove Esterifier", "Paste mixer, step 4"] {
    press_at(tab, pointer, middle_of(tab, button))
    wait(100ms)
  }

  expect rows(tab) == 5 and row_of(tab, 0) == "##.#......."
}

test "a quick press counts on a cell that's been scrolled to where the last one was" {
  tab = tab_for(:mouse)
  spot = middle_of(tab, "Paste mixer, step 4")
  press_at(tab, :mouse, spot)
  wait(100ms)
  below = tab.bounding_box("Glycol pump, step 4")
  tab.scroll_by("Paste mixer, step 4", 0.0, below.y + below.height / 2.0 - spot.y)
  press_at(tab, :mouse, spot)
  expect [row_of(tab, 0), row_of(tab, 1)] == ["##.#.......", "#..#...#..."]
}

// Moves the pointer, whose button is down, to a point of the window.
fn move_to(tab: BrowserTab, spot: Point) {
  page = tab.bounding_box(css("html"))
  tab.point_at(css("html"), spot.x - page.x, spot.y - page.y)
}

type Upset = scrolled | narrowed | widened

fn upset_page(tab: BrowserTab, upset: Upset) {
  match upset {
    :scrolled => tab.scroll_by("Transfer pump, step 6", 0.0, 70.0)
    :narrowed => tab.resize(1150, 900)
    :widened => tab.resize(1700, 900)
  }

  wait(200ms)
}

fn painted_cells(tab: BrowserTab) -> Int { tab.count(css(".cell[aria-pressed=true]")) }

test "a click paints just the cell that was pressed, however the page moves and the hand shakes" {
  set_time_limit(2m)
  tab = tab_for(:mouse)
  spot = middle_of(tab, "Transfer pump, step 6")
  before = painted_cells(tab)
  tab.pointer_down()
  upset_page(tab, each(Upset.all))
  expect not is_at(tab, "Transfer pump, step 6", spot)
  move_to(tab, spot.plus(each(Point {}, Point { x: 2.0, y: -2.0 })))
  tab.pointer_up()
  expect row_of(tab, 2) == "..#..#..#.." and painted_cells(tab) == before + 1
}

test "a drag goes on to a cell that the page has moved under the pointer, once the pointer moves" {
  tab = tab_for(:mouse)
  spot = middle_of(tab, "Transfer pump, step 6")
  tab.pointer_down()
  upset_page(tab, :scrolled)
  move_to(tab, spot)
  expect is_at(tab, "Ester filter, step 6", spot) and row_of(tab, 3) == "...##......"
  move_to(tab, spot.plus(Point { x: 10.0 }))
  tab.pointer_up()
  expect [row_of(tab, 2), row_of(tab, 3)] == ["..#..#..#..", "...###....."]
}
