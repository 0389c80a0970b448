import test_tabs { BrowserTab, css, open_tab }
import ./page_helpers {
  additions_shown, best, best_daily, forbidden, give_units, open_example, tab_with_reactors,
  wait_out_double_click,
}

with test_tabs

fn verdict_shown(tab: BrowserTab) -> Text { tab.texts(css("#unit-verdict"))[0] }

test "a second transfer pump is proposed, and once it's added no single unit helps" {
  tab = open_tab("/")
  others = ["Paste mixer", "Esterifier", "Ester filter", "Polycondenser", "Pelletizer"]
  expect additions_shown(tab)
    == ["Transfer pump 24.0 +63%", "Glycol pump 20.6 +39%"]
      + others.map(name => "{name} 14.8 no change")
  expect tab.texts(css(".units .gain")) == ["+63%", "+39%"]
  expect verdict_shown(tab)
    == "Yes. Adding a second Transfer pump raises the best from 14.8 to 24.0 a day. Output: +63%."

  tab.click("Add a second Transfer pump")
  expect tab.value("Units of Transfer pump") == "2" and forbidden(tab) == "1 7"
  expect best(tab) == ["2", "24.0"]
  expect tab.texts(css(".busy span"))[3] == "50%"
  expect verdict_shown(tab)
    == "No single unit helps. Paste mixer, Glycol pump, Esterifier, Polycondenser and Pelletizer are never idle in the best rhythm."
  tab.click("Undo")
  expect best_daily(tab) == "14.8" and tab.is_disabled("Undo")
}

test "a row leaves the table once it has 3 units" {
  tab = tab_with_reactors(2)
  expect additions_shown(tab)[0] == "Reactor 24.0 +25%"
  tab.click("Add a third Reactor")
  expect additions_shown(tab) == ["Pump 28.8 +20%", "Filter 24.0 no change"]
  expect verdict_shown(tab)
    == "Yes. Adding a second Pump raises the best from 24.0 to 28.8 a day. Output: +20%."
}

test "a unit is tested with the pause that's in use, and with the length of a step" {
  tab = tab_with_reactors(2)
  tab.click("Can wait after step 6")
  tab.click("Use 1 step after step 6")
  expect additions_shown(tab)[0] == "Reactor 21.8 +36%"
  tab.type("Minutes per step", "60")
  tab.press("enter")
  expect additions_shown(tab)[0] == "Reactor 10.9 +36%"

  // "Add" is scrolled to where "Use" was.
  wait_out_double_click()
  tab.click("Add a third Reactor")
  expect tab.count(css(".paused")) == 1 and best_daily(tab) == "10.9"
}

test "each figure in the table is what its Add then gives" {
  tab = open_tab("/")
  open_example(tab, each("Polyester line", "Dye house"))
  (names, figures) = (tab.texts(css(".units .name")), tab.texts(css(".units .figure")))
  expect names.size >= 5
  for at, name in names {
    tab.click("Add a second {name}")
    expect best_daily(tab) == figures[at]
    tab.click("Undo")
  }
}

test "the verdict names the rows that are never idle, or says why none is listed" {
  tab = open_tab("/")
  open_example(tab, "Three vessels")
  expect verdict_shown(tab)
    == "No single unit helps. Reactor and Washer are never idle in the best rhythm."
  give_units(tab, 3, ["Reactor", "Still", "Washer"])
  tab.click("Add a row")
  expect best_daily(tab) == "24.0" and additions_shown(tab) == []
  expect verdict_shown(tab)
    == "Every painted row already has 3 units, which is the most that a row can have."

  open_example(tab, "Blank grid")
  tab.click("Open it")
  expect verdict_shown(tab) == "No row is painted yet, so there's none to test."
  tab.click("Unit 2, step 1")
  expect verdict_shown(tab) == "No single unit helps. Unit 2 is never idle in the best rhythm."
  give_units(tab, 2, ["Unit 2"])
  expect verdict_shown(tab) == "No single unit helps."
}

test "the dye house is offered a pause and a unit, and needs no unit once it pauses" {
  tab = open_tab("/")
  open_example(tab, "Dye house")
  expect best(tab) == ["3, 4, 7, 4", "16.0"]
  expect tab.has_text(
    css("#pause-verdict"),
    "Yes. Pausing 1 step after step 11 cuts the average gap from 4.5 to 3. Output: +50%. It counts on a spare tank after step 11.",
  )
  expect verdict_shown(tab)
    == "Yes. Adding a second Rinse tank raises the best from 16.0 to 24.0 a day. Output: +50%."
  tab.click("Try it")
  expect best(tab) == ["3", "24.0"]
  expect verdict_shown(tab)
    == "No single unit helps. Dye jet and Steamer are never idle in the best rhythm."
}
