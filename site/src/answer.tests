import test_tabs { css, open_tab }
import ./page_helpers { best, best_daily, give_units, open_example, tab_with_reactors }

with test_tabs

// With gaps 1, 6 and 7 forbidden, starts at 0, 2, 5 and 10 repeat every 13 steps. A day has 48.
test "the best rhythm is shown with what it yields" {
  tab = open_tab("/")
  expect tab.texts(css(".figures dd")) == ["2, 3, 5, 3", "4 batches every 13 steps", "3.25", "14.8"]
}

test "the plainer ways are compared with it, and with the busiest row's limit" {
  tab = open_tab("/")
  expect tab.texts(css(".bars b")) == ["14.8", "12.0", "12.0", "4.4"]

  // Without this cell, gaps 1 and 6 are forbidden. Starts 2, 2, 3 apart are safe, and so is a
  // steady 4.
  tab.click("Glycol pump, step 8")
  expect tab.texts(css(".bars span:first-child"))
    == ["Best rhythm", "As soon as safe", "One steady gap", "One at a time"]
  expect tab.texts(css(".bars b")) == ["20.6", "20.6", "12.0", "4.4"]
  expect tab.attribute(css(".bars li:nth-child(3) i"), "style") == "width: 50%;"
  expect tab.is_visible("A full bar is 24.0 a day, at which Paste mixer would never be idle.")
}

test "the length of a step changes the daily figure, unless it makes no sense" {
  tab = open_tab("/")
  for minutes in ["60", "0", "soon", ""] {
    tab.type("Minutes per step", minutes)
    tab.press("enter")
    expect best_daily(tab) == "7.4"
  }
}

test "more reactors raise the best, the plainer rhythms and the full bar" {
  tab = tab_with_reactors(1)
  expect best_daily(tab) == "9.6"
  give_units(tab, 2, ["Reactor"])
  expect best(tab) == ["1, 4", "19.2"]
  expect tab.texts(css(".bars b")) == ["19.2", "19.2", "16.0", "6.0"]
  expect tab.attribute(css(".bars .best i"), "style") == "width: 100%;"
  expect tab.is_visible("A full bar is 19.2 a day, at which Reactor would never be idle.")
  give_units(tab, 3, ["Reactor"])
  expect best_daily(tab) == "24.0"
  expect tab.is_visible("A full bar is 24.0 a day, at which Pump would never be idle.")
}

test "a full bar is a start in every step, once every row could take more" {
  tab = open_tab("/")
  open_example(tab, "One pump, used twice")
  give_units(tab, 3, ["Pump", "Reactor"])
  expect tab.is_visible("A full bar is 48.0 a day, at which Cooler would never be idle.")
  give_units(tab, 2, ["Cooler"])
  expect tab.is_visible("A full bar is 48.0 a day, at which a batch would start in every step.")
  expect tab.attribute(css(".bars .best i"), "style") == "width: 100%;"
}
