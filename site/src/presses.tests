// A click changes only what was pressed, however the page moves under the pointer.
import test_tabs { BrowserTab, css, open_blank_tab, wait }
import ./steps { row_of }

with test_tabs

type Pointer = mouse | finger

fn tab_for(pointer: Pointer) -> BrowserTab {
  tab = open_blank_tab()
  if pointer == :finger { tab.add_touch_screen() }
  tab.resize(if pointer == :finger { 390 } else { 1400 }, 900)
  tab.visit("/")
  tab
}

// A point, in pixels from the window's top left corner.
data Spot { x: F64, y: F64 }

// Scrolls to the target first, if it's out of sight.
fn middle_of(tab: BrowserTab, target: Str) -> Spot {
  tab.hover(target)
  box = tab.bounding_box(target)
  Spot { x: box.x + box.width / 2.0, y: box.y + box.height / 2.0 }
}

// Presses whatever is there by now.
fn press_at(tab: BrowserTab, pointer: Pointer, spot: Spot) {
  page = tab.bounding_box(css("html"))
  match pointer {
    :mouse => {
      tab.point_at(css("html"), spot.x - page.x, spot.y - page.y)
      tab.pointer_down()
      tab.pointer_up()
    }
    :finger => {
      tab.finger_down(css("html"), spot.x - page.x, spot.y - page.y)
      tab.finger_up()
    }
  }
}

fn press_twice(tab: BrowserTab, pointer: Pointer, target: Str, apart: Duration = 150ms) {
  spot = middle_of(tab, target)
  press_at(tab, pointer, spot)
  wait(apart)
  press_at(tab, pointer, spot)
}

fn rows(tab: BrowserTab) -> Int { tab.count(css(".remove")) }

fn daily(tab: BrowserTab) -> Text { tab.texts(css("#best-daily"))[0] }

test "a double click or tap on a row's × removes that row alone, as one step of Undo" {
  pointer = each(Pointer.all)
  tab = tab_for(pointer)
  press_twice(tab, pointer, "Remove Glycol pump")
  expect rows(tab) == 6 and tab.value("Name of unit 2") == "Transfer pump" and daily(tab) == "20.6"
  tab.click("Undo")
  expect rows(tab) == 7 and daily(tab) == "14.8" and tab.is_disabled("Undo")
}

test "two clicks or taps on a row's ×, a second apart, remove two rows" {
  pointer = each(Pointer.all)
  tab = tab_for(pointer)
  press_twice(tab, pointer, "Remove Glycol pump", apart: 1s)
  expect rows(tab) == 5 and daily(tab) == "24.0"
}

test "a double click or tap in a step's menu paints and clears nothing" {
  pointer = each(Pointer.all)
  tab = tab_for(pointer)
  tab.click("Step 1")
  press_twice(tab, pointer, "Remove step")
  expect [row_of(tab, 0), row_of(tab, 1)] == ["#.........", "......#..."] and daily(tab) == "20.6"
  tab.click("Undo")
  expect tab.is_visible("11 steps") and daily(tab) == "14.8" and tab.is_disabled("Undo")
  tab.click("Step 1")
  press_twice(tab, pointer, "Repeat step")
  expect [row_of(tab, 0), row_of(tab, 1)] == ["###.........", "##......#..."]
  expect daily(tab) == "10.7"
}
