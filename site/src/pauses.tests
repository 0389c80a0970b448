import test_tabs { BrowserTab, css, open_tab }
import ./page_helpers {
  best_daily, forbidden, held_rows, lane_of, open_example, tab_with, tanks_shown, wait_in_unit,
}
import ./rules/helpers { recipe_of }

with test_tabs

test "the best permitted pause is proposed, and every other is listed" {
  tab = open_tab("/")

  // These two pauses make the pumps' gaps 7 and 9, so no even gap is forbidden.
  expect tab.has_text(
    css("#pause-verdict"),
    "Yes. Pausing 1 step after step 2 and 1 step after step 5 cuts the average gap from 3.25 to 2.",
  )
  expect tab.texts(css(".pauses .name")) == [
    "1 step after step 2 and 1 step after step 5",
    "1 step after step 2",
    "2 steps after step 2",
    "2 steps after step 2 and 1 step after step 5",
    "1 step after step 5",
    "No pause",
  ]

  // A separate program worked these out, by Karp's formula.
  expect tab.texts(css(".pauses .figure")) == ["2", "2.33", "2.5", "2.75", "3", "3.25"]
  expect tab.texts(css(".pauses .output")) == ["+63%", "+39%", "+30%", "+18%", "+8%", "no change"]
}

test "a pause that's put to use changes the grid, the gaps, the rhythm and the overlay" {
  tab = open_tab("/")
  expect tab.is_visible(
    "A permitted pause would raise the best to 24.0 a day. It counts on a spare tank after steps 2 and 5."
  )
  tab.click("Try it")
  expect tab.count(css(".paused")) == 2
  expect forbidden(tab) == "1 7 9"
  expect tab.texts(css(".figures dd")) == ["2", "1 batch every 2 steps", "2", "24.0"]
  expect lane_of(tab, 1)[..4] == ["1:1", "10:1", "3:2", "12:2"]
  expect tab.has_text(css("#gap-reason"), "step 8 of one batch and step 1 of the next")
  tab.click("Stop pausing")
  expect tab.count(css(".paused")) == 0 and tab.texts(css("#best-average")) == ["3.25"]
}

test "taking back a permission takes away its pause, and nothing more is proposed there" {
  tab = open_tab("/")
  tab.click("Try it")
  tab.click("Can wait after step 5")
  expect tab.is_visible(
    "These figures include a pause of 1 step after step 2. It counts on a spare tank after step 2."
  )
  expect not tab.has_text(css(".pauses"), "after step 5")
  tab.click("Can wait after step 2")
  expect tab.count(css(".paused")) == 0 and not tab.is_visible("Try it")
  expect tab.has_text(css("#pause-verdict"), "The material can't wait anywhere yet.")
}

test "a pause inside a unit keeps it taken, and is reported as no help" {
  tab = open_tab("/")
  for step in [2, 5, 10] { tab.click("Can wait after step {step}") }
  expect tab.has_text(css("#pause-verdict"), "No. None of the permitted pauses")
  tab.type("Longest wait after step 10", "up to 2 steps")
  expect tab.count(css(".use")) == 3
  tab.click("Use 1 step after step 10")
  expect tab.count(css(".held")) == 1
  expect forbidden(tab) == "1 2 6 7"
}

test "the table sorts by output, and marks the pause that's in use" {
  tab = open_tab("/")
  tab.click("Use 2 steps after step 2")
  tab.click(css("th button", text: "Output"))
  expect tab.texts(css(".pauses .figure")) == ["3.25", "3", "2.75", "2.5", "2.33", "2"]
  expect tab.texts(css(".use")) == ["Use", "Use", "Use", "In use", "Use", "Use"]
}

test "saved pauses are marked as in use, in whatever order they're written" {
  tab = open_tab("/")
  tab.store(
    :local,
    "recipe",
    `{"units":[{"name":"Pump","steps":[0,2]}],"waits":[1,1],"pauses":[1,0]}`,
  )
  expect tab.texts(css(".use[aria-pressed=true]")) == ["In use"]
  expect tab.attribute("Use 1 step after step 1 and 1 step after step 2", "aria-pressed") == "true"
}

fn pressed_hourglasses(tab: BrowserTab) -> List<Int> {
  List
    .filled_by(10, at => at + 1)
    .filter(step => tab.attribute("Can wait after step {step}", "aria-pressed") == "true")
}

test "an hourglass permits one step at its own place, and the page shows just what's permitted" {
  tab = open_tab("/")
  expect pressed_hourglasses(tab) == [2, 5]
  tab.click("Can wait after step 2")
  tab.click("Can wait after step 5")
  tab.click("Can wait after step 7")
  expect pressed_hourglasses(tab) == [7]
  expect tab.texts(css(".limits label > span")) == ["After step 7"]
  expect tab.value("Longest wait after step 7") == "1"
  expect tab.texts(css(".pauses .name")).sorted() == ["1 step after step 7", "No pause"]
}

test "the longest wait that's chosen is the longest that's listed" {
  tab = open_tab("/")
  tab.click("Can wait after step 2")
  for most, label in ["1 step", "2 steps", "3 steps"] {
    tab.type("Longest wait after step 5", "up to {label}")
    tab.reload()
    expect tab.value("Longest wait after step 5") == "{most + 1}"
    expect tab.count(css(".use")) == most + 2 and tab.is_visible("Use {label} after step 5")
  }
}

test "pauses are still compared with no pause, while one of them is in use" {
  tab = open_tab("/")
  tab.click("Use 1 step after step 2")
  expect tab.texts(css("#pause-verdict")) == [
    "Yes. Pausing 1 step after step 2 and 1 step after step 5 cuts the average gap from 3.25 to 2. Output: +63%. It counts on a spare tank after steps 2 and 5.",
  ]
  expect tab.texts(css(".pauses .output")) == ["+63%", "+39%", "+30%", "+18%", "+8%", "no change"]
  expect tab.texts(css(".pauses .output.gain")) == ["+63%", "+39%", "+30%", "+18%", "+8%"]
}

// Pausing 2 steps at each place would cut the average gap from 4 to 3, but that's 4 steps in all.
test "the page doesn't rule out a permitted pause that's too long for it to test" {
  tab = tab_with(recipe_of(["#..#.#.", "#..#..#"], [2, 0, 0, 0, 0, 2], names: ["Pump", "Still"]))
  expect tab.texts(css("#pause-verdict")) == [
    "None of the pauses that were tested beats the average gap of 4 without one. You've also permitted more than 3 steps in all, which wasn't tested.",
  ]
}

test "with no spare tanks, the pauses are tested again, and the one in use holds its unit" {
  tab = open_tab("/")
  expect tanks_shown(tab) == [2, 5] and tab.value("Where it waits after step 5") == "tank"
  wait_in_unit(tab, [2, 5])
  expect tanks_shown(tab) == []
  expect tab.texts(css("#pause-verdict"))
    == ["Yes. Pausing 1 step after step 5 cuts the average gap from 3.25 to 3. Output: +8%."]
  expect tab.is_visible("A permitted pause would raise the best to 16.0 a day.")
  expect tab.texts(css(".pauses .name")) == [
    "1 step after step 5",
    "No pause",
    "1 step after step 2",
    "1 step after step 2 and 1 step after step 5",
    "2 steps after step 2",
    "2 steps after step 2 and 1 step after step 5",
  ]
  expect tab.texts(css(".pauses .figure")) == ["3", "3.25", "3.5", "3.67", "4", "4"]
  tab.click("Try it")
  expect held_rows(tab) == [3] and forbidden(tab) == "1 2 7 8"
}

test "taking the tanks away leaves the pauses in use, and each is one step of Undo" {
  tab = open_tab("/")
  tab.click("Try it")
  wait_in_unit(tab, [2, 5])
  expect tab.count(css(".paused")) == 2 and held_rows(tab) == [0, 3]
  expect forbidden(tab) == "1 2 7 9"
  expect tab.has_text(css("#state-count"), "6 states in all")
  tab.click("Gap 2, forbidden")
  expect tab.has_text(
    css("#gap-reason"),
    "Paste mixer would be needed for the pause after step 2 of one batch and step 1 of the next",
  )
  expect tab.texts(css("#best-average, #best-daily")) == ["3.67", "13.1"]
  tab.click("My own")
  tab.type("Your gaps", "2")
  expect tab.is_visible(
    "Not safe. Batches 1 and 2 would start 2 steps apart as the rhythm repeats, and both need Paste mixer."
  )
  tab.click("Undo")
  expect tanks_shown(tab) == [5] and tab.value("Where it waits after step 5") == "tank"
  tab.click("Undo")
  expect tanks_shown(tab) == [2, 5] and best_daily(tab) == "24.0"
}

test "an hourglass begins with the batch in its unit, each time that it's switched on" {
  tab = open_tab("/")
  open_example(tab, "Blank grid")
  for cell in ["Unit 1, step 1", "Unit 2, step 1", "Unit 3, step 2"] { tab.click(cell) }
  tab.click("Can wait after step 1")
  expect tab.value("Where it waits after step 1") == "unit" and tanks_shown(tab) == []
  tab.click("Use 1 step after step 1")
  expect held_rows(tab) == [0, 1] and forbidden(tab) == "1"
  tab.type("Where it waits after step 1", "In a spare tank")
  expect held_rows(tab) == [] and tab.count(css(".gap.forbidden")) == 0
  tab.type("Longest wait after step 1", "up to 3 steps")
  expect tanks_shown(tab) == [1] and tab.count(css(".paused")) == 1
  tab.click("Can wait after step 1")
  tab.click("Can wait after step 1")
  expect tab.value("Where it waits after step 1") == "unit" and tanks_shown(tab) == []
}

test "a proposal names only the tanks that it uses" {
  tab = open_tab("/")
  wait_in_unit(tab, [2])
  tab.click("Can wait after step 10")
  tab.type("Where it waits after step 10", "In a spare tank")
  expect tanks_shown(tab) == [5, 10]
  expect tab.texts(css("#pause-verdict")) == [
    "Yes. Pausing 1 step after step 5 cuts the average gap from 3.25 to 3. Output: +8%. It counts on a spare tank after step 5. You've also permitted more than 3 steps in all, which wasn't tested.",
  ]
}

test "the note on the pauses in use names just the tanks that they count on" {
  note = "These figures include a pause of 1 step after step 2 and 1 step after step 5."
  tab = open_tab("/")
  tab.click("Try it")
  expect tab.is_visible("{note} It counts on a spare tank after steps 2 and 5.")
  wait_in_unit(tab, [2])
  expect tab.is_visible("{note} It counts on a spare tank after step 5.")
  wait_in_unit(tab, [5])
  expect tab.is_visible(note)
}
