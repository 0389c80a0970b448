import test_tabs { BrowserTab, css, open_tab }
import ./steps { lane_of }

with test_tabs

test "the best permitted pause is proposed, and every other is listed" {
  tab = open_tab("/")

  // These two pauses make the pumps' gaps 7 and 9, so no even gap is forbidden.
  expect tab.has_text(
    css("#pause-verdict"),
    "Yes. Pausing 1 step after step 2 and 1 step after step 5 cuts the average gap from 3.25 to 2.",
  )
  expect tab.texts(css(".pauses .pause")) == [
    "1 step after step 2 and 1 step after step 5",
    "1 step after step 2",
    "2 steps after step 2",
    "2 steps after step 2 and 1 step after step 5",
    "1 step after step 5",
    "No pause",
  ]

  // A separate program worked these out, by Karp's formula.
  expect tab.texts(css(".average")) == ["2", "2.33", "2.5", "2.75", "3", "3.25"]
  expect tab.texts(css(".output")) == ["+63%", "+39%", "+30%", "+18%", "+8%", "no change"]
}

test "a pause that's put to use changes the grid, the gaps, the rhythm and the overlay" {
  tab = open_tab("/")
  expect tab.is_visible("A permitted pause would raise the best to 24.0 a day.")
  tab.click("Try it")
  expect tab.count(css(".paused")) == 2
  expect tab.texts(css(".gap.forbidden")) == ["1", "7", "9"]
  expect tab.texts(css(".figures dd")) == ["2", "1 batch every 2 steps", "2", "24.0"]
  expect lane_of(tab, 1)[..4] == ["1:1", "10:1", "3:2", "12:2"]
  expect tab.has_text(css("#gap-reason"), "step 8 of one batch and step 1 of the next")
  tab.click("Stop pausing")
  expect tab.count(css(".paused")) == 0 and tab.texts(css("#best-average")) == ["3.25"]
}

test "taking back a permission takes away its pause, and nothing more is proposed there" {
  tab = open_tab("/")
  tab.click("Try it")
  tab.click("Can wait after step 5")
  expect tab.is_visible("These figures include a pause of 1 step after step 2.")
  expect not tab.has_text(css(".pauses"), "after step 5")
  tab.click("Can wait after step 2")
  expect tab.count(css(".paused")) == 0 and not tab.is_visible("Try it")
  expect tab.has_text(css("#pause-verdict"), "The material can't wait anywhere yet.")
}

test "a pause inside a unit keeps it taken, and is reported as no help" {
  tab = open_tab("/")
  for step in [2, 5, 10] { tab.click("Can wait after step {step}") }
  expect tab.has_text(css("#pause-verdict"), "No. None of the permitted pauses")
  tab.type("Longest wait after step 10", "up to 2 steps")
  expect tab.count(css(".use")) == 3
  tab.click("Use 1 step after step 10")
  expect tab.count(css(".held")) == 1
  expect tab.texts(css(".gap.forbidden")) == ["1", "2", "6", "7"]
}

test "the table sorts by output, and marks the pause that's in use" {
  tab = open_tab("/")
  tab.click("Use 2 steps after step 2")
  tab.click(css("th button", text: "Output"))
  expect tab.texts(css(".average")) == ["3.25", "3", "2.75", "2.5", "2.33", "2"]
  expect tab.texts(css(".use")) == ["Use", "Use", "Use", "In use", "Use", "Use"]
}

test "saved pauses are marked as in use, in whatever order they're written" {
  tab = open_tab("/")
  tab.store(
    :local,
    "recipe",
    `{"units":[{"name":"Pump","steps":[0,2]}],"waits":[1,1],"pauses":[1,0]}`,
  )
  expect tab.texts(css(".use[aria-pressed=true]")) == ["In use"]
  expect tab.attribute("Use 1 step after step 1 and 1 step after step 2", "aria-pressed") == "true"
}

fn pressed_hourglasses(tab: BrowserTab) -> List<Int> {
  List
    .filled_by(10, at => at + 1)
    .filter(step => tab.attribute("Can wait after step {step}", "aria-pressed") == "true")
}

test "an hourglass permits one step at its own place, and the page shows just what's permitted" {
  tab = open_tab("/")
  expect pressed_hourglasses(tab) == [2, 5]
  tab.click("Can wait after step 2")
  tab.click("Can wait after step 5")
  tab.click("Can wait after step 7")
  expect pressed_hourglasses(tab) == [7]
  expect tab.texts(css(".limits label > span")) == ["After step 7"]
  expect tab.value("Longest wait after step 7") == "1"
  expect tab.texts(css(".pauses .pause")).sorted() == ["1 step after step 7", "No pause"]
}

test "the longest wait that's chosen is the longest that's listed" {
  tab = open_tab("/")
  tab.click("Can wait after step 2")
  for most, label in ["1 step", "2 steps", "3 steps"] {
    tab.type("Longest wait after step 5", "up to {label}")
    tab.reload()
    expect tab.value("Longest wait after step 5") == "{most + 1}"
    expect tab.count(css(".use")) == most + 2 and tab.is_visible("Use {label} after step 5")
  }
}

test "pauses are still compared with no pause, while one of them is in use" {
  tab = open_tab("/")
  tab.click("Use 1 step after step 2")
  expect tab.texts(css("#pause-verdict")) == [
    "Yes. Pausing 1 step after step 2 and 1 step after step 5 cuts the average gap from 3.25 to 2. Output: +63%.",
  ]
  expect tab.texts(css(".output")) == ["+63%", "+39%", "+30%", "+18%", "+8%", "no change"]
  expect tab.texts(css(".output.better")) == ["+63%", "+39%", "+30%", "+18%", "+8%"]
}

// Pausing 2 steps at each place would cut the average gap from 4 to 3, but that's 4 steps in all.
test "the page doesn't rule out a permitted pause that's too long for it to test" {
  tab = open_tab("/")
  tab.store(
    :local,
    "recipe",
    `{"units":[{"name":"Pump","steps":[0,3,5]},{"name":"Still","steps":[0,3,6]}],"waits":[2,0,0,0,0,2]}`,
  )
  expect tab.texts(css("#pause-verdict")) == [
    "None of the pauses that were tested beats the average gap of 4 without one. You've also permitted more than 3 steps in all, which wasn't tested.",
  ]
}
