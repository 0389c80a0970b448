import test_tabs { BrowserTab, css, open_tab }
import ./page_helpers { lane_of, tab_with_reactors, visit }

with test_tabs

fn tab_trying(gaps: Str) -> BrowserTab {
  tab = open_tab("/")
  tab.click("My own")
  tab.type("Your gaps", gaps)
  tab
}

test "a safe rhythm is overlaid, and compared with the best" {
  tab = tab_trying("3 5")
  expect tab.is_visible("Safe. Its output is −19% against the best.")
  expect lane_of(tab, 4)[..4] == ["6:1", "9:2", "14:3", "17:4"]
  expect tab.count(css(".arrow.cycle")) == 2
  tab.type("Your gaps", "5, 3, 2, 3")
  expect tab.is_visible("Safe, and as fast as the best.")
}

test "a rhythm that clashes is explained, and isn't run" {
  tab = tab_trying("2, 4, 9")
  expect tab.is_visible(
    "Not safe. Batches 1 and 3 would start 6 steps apart, and both need Transfer pump."
  )
  expect tab.has_text(
    css("#shown-rhythm"),
    "The best rhythm stands in until yours is safe. Gaps of 2, 3, 5, 3,",
  )
  expect tab.texts(css(".own .picture > span")) == ["Batch 1", "Batch 3"]
}

test "a clash that only comes where the rhythm repeats is found" {
  tab = tab_trying("2, 9, 5")
  expect tab.is_visible(
    "Not safe. Batches 3 and 5 would start 7 steps apart as the rhythm repeats, and both need Glycol pump."
  )
}

test "a rhythm that was safe is refused once new paint rules it out" {
  tab = tab_trying("4")
  expect tab.count(css(".standing-in")) == 0
  tab.click("Ester filter, step 10")
  expect tab.has_text(css("#own-outcome"), "both need Ester filter")
  expect tab.count(css(".standing-in")) == 1
}

test "text that isn't a rhythm gets a hint, and stays to be mended" {
  tab = tab_trying("4, x")
  expect tab.is_visible("Type up to 16 whole numbers from 1 to 48, such as 3, 5.")
  expect tab.value("Your gaps") == "4, x"
}

test "a rhythm that overfills a row is refused with the row, the step and the batches" {
  tab = tab_with_reactors(2)
  tab.click("My own")
  tab.type("Your gaps", "2")
  expect tab.is_visible(
    "Not safe. Batches 1, 2 and 3 would all need Reactor at step 6, and it has 2 units."
  )
  expect tab.count(css(".standing-in")) == 1
  tab.type("Your gaps", "2, 3")
  expect tab.has_text(css("#own-outcome"), "both need Pump")
  tab.type("Your gaps", "1, 4")
  expect tab.is_visible("Safe, and as fast as the best.")
  expect lane_of(tab, 1, letter: 0)[..10] == visit(1, 2, 6) + visit(3, 7, 11)
  expect lane_of(tab, 1, letter: 1)[..10] == visit(2, 3, 7) + visit(4, 8, 12)
}
