// The page never counts on more spare tanks than it says.
import test_tabs { BrowserTab, css, open_tab }

with test_tabs

// Gaps 3, 4 and 5 are forbidden, and a pause after step 3 puts them off.
fn tab_with_late_clashes() -> BrowserTab {
  tab = open_tab("/")
  tab.store(
    :local,
    "recipe",
    `{"stet_version":3,"units":[{"name":"Pump","steps":[2,5]},{"name":"Still","steps":[1,5]},{"name":"Kettle","steps":[0,5]}],"waits":[0,0,3,0,0],"tanks":[2]}`,
  )
  tab
}

const note = ".answer .pause-note"

// What this part of the page says that it counts on, or "" if it names no tank.
fn counted_on(tab: BrowserTab, part: Str) -> Text {
  rest = tab.texts(css(part))[0].cut_text("It counts on ").1 else return ""
  rest.cut('.').0
}

fn best(tab: BrowserTab) -> List<Text> { tab.texts(css("#best-gaps, #best-daily")) }

test "a proposal and the pause in use each say how many tanks their best rhythm needs" {
  tab = tab_with_late_clashes()
  expect tab.is_visible(
    "A permitted pause would raise the best to 20.6 a day. It counts on 3 spare tanks after step 3."
  )
  expect counted_on(tab, "#pause-verdict") == "3 spare tanks after step 3"
  expect counted_on(tab, "#shown-rhythm") == ""
  tab.click("Try it")
  expect best(tab) == ["1, 1, 1, 1, 1, 9", "20.6"]
  expect counted_on(tab, note) == "3 spare tanks after step 3"
  tab.click("Use 2 steps after step 3")
  expect best(tab) == ["1, 1, 1, 1, 8", "20.0"]
  expect counted_on(tab, note) == "2 spare tanks after step 3"
  expect counted_on(tab, "#pause-verdict") == "3 spare tanks after step 3"
  tab.click("Use 1 step after step 3")
  expect best(tab)[1] == "19.2" and counted_on(tab, note) == "a spare tank after step 3"
}

test "the overlay says how many tanks the rhythm that it shows needs" {
  tab = tab_with_late_clashes()
  tab.click("Try it")
  expect counted_on(tab, "#shown-rhythm") == "3 spare tanks after step 3"
  tab.click("One at a time")
  expect counted_on(tab, "#shown-rhythm") == "a spare tank after step 3"
  tab.click("My own")
  for (gaps, tanks) in [
    ("3, 9", "a spare tank"),
    ("2, 9", "2 spare tanks"),
    ("1, 9, 1", "3 spare tanks"),
  ] {
    tab.type("Your gaps", gaps)
    expect tab.has_text(css("#own-outcome"), "Safe")
    expect counted_on(tab, "#shown-rhythm") == "{tanks} after step 3"
  }

  // This one clashes, so the best stands in for it.
  tab.type("Your gaps", "6")
  expect counted_on(tab, "#shown-rhythm") == "3 spare tanks after step 3"
}

test "each place has its own tanks" {
  tab = tab_with_late_clashes()
  tab.click("Can wait after step 4")
  tab.type("Where it waits after step 4", "In a spare tank")
  tab.click("Use 2 steps after step 3 and 1 step after step 4")
  expect best(tab)[1] == "20.6"
  expect counted_on(tab, note) == "2 spare tanks after step 3 and one after step 4"
}
