import test_tabs { css, open_tab }
import ./page_helpers { best, forbidden, give_units, open_example, tab_with, tab_with_reactors }
import ./rules/helpers { recipe_of }

with test_tabs

test "the forbidden gaps are listed, and follow the paint" {
  tab = open_tab("/")
  expect tab.texts(css(".gap")) == ["1", "2", "3", "4", "5", "6", "7", "8+"]
  expect forbidden(tab) == "1 6 7"
  tab.click("Ester filter, step 10")
  tab.click("Glycol pump, step 8")
  expect forbidden(tab) == "1 4 6"
}

test "a forbidden gap names its two cells, and joins them on the grid" {
  tab = open_tab("/")
  tab.click("Gap 6, forbidden")
  expect tab.texts(css("#gap-reason")) == [
    "A gap of 6 is forbidden. Transfer pump would be needed for step 9 of one batch and step 3 of the next at once.",
  ]
  expect tab.texts(css(".clash-link")) == ["6"]
  link = tab.bounding_box(css(".clash-link"))
  early = tab.bounding_box("Transfer pump, step 3")
  late = tab.bounding_box("Transfer pump, step 9")
  expect (link.x - (early.x + early.width / 2.0)).abs() < 1.0
  expect (link.x + link.width - (late.x + late.width / 2.0)).abs() < 1.0
  expect early.y < link.y < early.y + early.height
}

test "the picture shows both batches in the unit at the same step" {
  tab = open_tab("/")
  tab.click("Gap 6, forbidden")
  expect tab.count(css(".gaps .used")) == 4
  expect tab.count(css(".gaps .used.hit:nth-child(9)")) == 2
  expect tab.count(css(".gaps .batch-0 .used:nth-child(3), .gaps .batch-1 .used:nth-child(15)"))
    == 2
}

test "every pair behind a gap is joined, and none for a gap that's allowed" {
  tab = open_tab("/")
  tab.click("Gap 1, forbidden")
  expect tab.count(css(".clash-link")) == 4
  expect tab.has_text(css("#gap-reason"), "3 more pairs of cells clash too.")
  tab.click("Gap 3, allowed")
  expect tab.count(css(".clash-link")) == 0
  expect tab.has_text(css("#gap-reason"), "Two batches can start 3 steps apart.")
}

test "a gap stops being explained as forbidden once its cell is cleared" {
  tab = open_tab("/")
  tab.click("Gap 7, forbidden")
  tab.click("Glycol pump, step 8")
  expect tab.is_visible("A gap of 7 or more is always safe, whatever came before it.")
  expect tab.count(css(".clash-link")) == 0
}

test "a gap may point to a cell that's held through a pause, and then names the pause" {
  tab = tab_with(recipe_of([".##"], [0, 1], names: ["Tank"], pauses: [1]))
  tab.click("Gap 1, forbidden")
  expect tab.texts(css("#gap-reason")) == [
    "A gap of 1 is forbidden. Tank would be needed for the pause after step 2 of one batch and step 2 of the next at once. 1 more pair of cells clashes too.",
  ]

  // Each batch runs for 4 steps, and the second ends a step after the first.
  expect tab.count(css(".gaps .track i")) == 2 * 5 and tab.count(css(".gaps .running")) == 2 * 4
  expect tab.count(css(".gaps .used")) == 2 * 3
}

test "a gap points to two cells that were painted, and not to a held one, if it has such a pair" {
  tab = tab_with(recipe_of(["##..", "..##"], [1, 0, 0], names: ["Tank", "Pump"], pauses: [0]))
  tab.click("Gap 1, forbidden")
  expect tab.texts(css("#gap-reason")) == [
    "A gap of 1 is forbidden. Pump would be needed for step 4 of one batch and step 3 of the next at once. 2 more pairs of cells clash too.",
  ]
  tab.click("My own")
  tab.type("Your gaps", "1")
  expect tab.has_text(css("#own-outcome"), "both need Pump")
  expect tab.count(css(`.picture[aria-label$="use of Pump"]`)) == 2
}

test "a row of several units forbids no gap, and is named if it can still block a start" {
  rule = "Only a row with one unit forbids a gap."
  tab = tab_with_reactors(1)
  expect tab.count(css("#crowding")) == 0
  give_units(tab, 2, ["Reactor"])
  expect forbidden(tab) == "7"
  expect tab.is_visible(
    "{rule} Reactor can still block a start, because of several earlier batches together."
  )

  // Two pumps are enough for two cells.
  give_units(tab, 1, ["Reactor"])
  give_units(tab, 2, ["Pump"])
  expect tab.texts(css("#crowding")) == [rule]
}

test "with two of each of the three vessels no gap is forbidden, but not every rhythm is safe" {
  tab = open_tab("/")
  open_example(tab, "Three vessels")
  give_units(tab, 2, ["Reactor", "Still", "Washer"])
  expect tab.count(css(".gap.forbidden")) == 0 and not tab.screen().contains("painted twice")
  expect tab.has_text(css("#gap-reason"), "No gap is forbidden.")
  expect tab.has_text(css("#crowding"), "gap. Reactor and Washer can still block a start")
  expect best(tab) == ["1, 2", "16.0"]
  tab.click("My own")
  tab.type("Your gaps", "1")
  expect tab.has_text(css("#own-outcome"), "Batches 1, 3 and 5 would all need Washer at step 7")
}

test "the page says so when no unit is painted twice" {
  tab = open_tab("/")
  open_example(tab, "Blank grid")
  tab.click("Unit 1, step 1")
  expect tab.is_visible("No unit is painted twice, so no gap is forbidden.")
}
