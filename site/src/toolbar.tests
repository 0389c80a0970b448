import test_tabs { css, open_tab }
import ./page_helpers { best_daily, forbidden, open_example, row_of, tanks_shown }

with test_tabs

test "each example opens with its own gaps and rhythm" {
  tab = open_tab("/")
  for (title, gaps, average) in [
    ("Dye house", "1 2 8 9 10", "4.5"),
    ("Three vessels", "2 4 5 7", "3"),
    ("One pump, used twice", "2 4", "3"),
    ("Polyester line", "1 6 7", "3.25"),
  ] {
    open_example(tab, title)
    expect forbidden(tab) == gaps
    expect tab.texts(css("#best-average")) == [average]
  }
}

test "each example has a spare tank at every hourglass that's on" {
  tab = open_tab("/")
  for example in Example.all.reversed() {
    open_example(tab, example.title)
    expect tanks_shown(tab).size == tab.count(css(".wait[aria-pressed=true]"))
  }
}

test "a blank grid asks for paint, and one cell gives a rhythm" {
  tab = open_tab("/")
  open_example(tab, "Blank grid")
  expect tab.has_text(css(".answer"), "Paint a cell to begin.") and tab.count(css(".chart")) == 0
  tab.click("Unit 2, step 3")
  expect tab.texts(css(".figures dd")) == ["1", "1 batch every 1 step", "1", "48.0"]
  expect tab.count(css(".chart")) == 1
}

test "Undo takes back a whole drag, or an example, and Redo brings it back" {
  tab = open_tab("/")
  expect tab.is_disabled("Undo")
  tab.drag("Paste mixer, step 4", "Paste mixer, step 6")
  open_example(tab, "Blank grid")
  tab.click("Open it")
  tab.click("Undo")
  expect row_of(tab, 0) == "##.###....."
  tab.press("ctrl+z")
  expect row_of(tab, 0) == "##........." and tab.is_disabled("Undo")
  tab.press("ctrl+shift+z")
  expect row_of(tab, 0) == "##.###....."
  tab.click("Paste mixer, step 1")
  expect tab.is_disabled("Redo")
}

test "Ctrl+Y brings back what Ctrl+Z took back" {
  tab = open_tab("/")
  tab.click("Paste mixer, step 4")
  expect best_daily(tab) == "12.0"
  tab.press("ctrl+z")
  expect best_daily(tab) == "14.8"
  tab.press("ctrl+y")
  expect best_daily(tab) == "12.0"
}

test "two tabs keep each other's paint, and Undo can't erase the other's" {
  (one, other) = (open_tab("/"), open_tab("/"))
  one.click("Paste mixer, step 4")
  other.click("Paste mixer, step 6")
  expect row_of(one, 0) == "##.#.#....." and one.is_disabled("Undo")
}

test "painting goes on when the browser's storage is full" {
  tab = open_tab("/")
  if each(false, true) { tab.click("Add a row") }
  tab.set_storage_full(true)
  tab.click("Paste mixer, step 4")
  expect row_of(tab, 0) == "##.#......."

  // Each change starts by reading what's saved, which mustn't undo those that couldn't be.
  tab.click("Paste mixer, step 6")
  tab.click("Paste mixer, step 8")
  tab.click("Undo")
  expect row_of(tab, 0) == "##.#.#....."
  tab.click("My own")
  tab.type("Your gaps", "9")
  expect tab.has_text(css("#shown-rhythm"), "Every gap is 9 steps.")
}

test "an example asks before it replaces someone's own paint" {
  tab = open_tab("/")
  tab.click("Paste mixer, step 4")
  open_example(tab, "Dye house")
  tab.reload()
  expect row_of(tab, 0) == "##.#......."
}
