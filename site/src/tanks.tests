// The page never counts on more spare tanks than it says.
import random
import test_tabs { BrowserTab, css }
import ./page_helpers {
  best, best_daily, numbers, rhythm_in, saved, store, tab_with, wait_out_double_click,
}
import ./rules/helpers { most_waiting, recipe_of, written }
import ./rules/recipe { Pauses, Step, Wait }
import ./rules/schedule { Rhythm }
import ./study { Method }

with test_tabs

// Gaps 3, 4 and 5 are forbidden, and a pause after step 3 puts them off.
fn tab_with_late_clashes() -> BrowserTab {
  tab_with(recipe_of(["..#..#", ".#...#", "#....#"], [0, 0, 3, 0, 0]))
}

const note = ".answer .pause-note"

// What this part of the page says that it counts on, or "" if it names no tank.
fn counted_on(tab: BrowserTab, part: Str) -> Text {
  rest = tab.texts(css(part))[0].cut_text("It counts on ").1 else return ""
  rest.cut('.').0
}

test "a proposal and the pause in use each say how many tanks their best rhythm needs" {
  tab = tab_with_late_clashes()
  expect tab.is_visible(
    "A permitted pause would raise the best to 20.6 a day. It counts on 3 spare tanks after step 3."
  )
  expect counted_on(tab, "#pause-verdict") == "3 spare tanks after step 3"
  expect counted_on(tab, "#shown-rhythm") == ""
  tab.click("Try it")
  expect best(tab) == ["1, 1, 1, 1, 1, 9", "20.6"]
  expect counted_on(tab, note) == "3 spare tanks after step 3"
  tab.click("Use 2 steps after step 3")
  expect best(tab) == ["1, 1, 1, 1, 8", "20.0"]
  expect counted_on(tab, note) == "2 spare tanks after step 3"
  expect counted_on(tab, "#pause-verdict") == "3 spare tanks after step 3"
  wait_out_double_click()
  tab.click("Use 1 step after step 3")
  expect best_daily(tab) == "19.2" and counted_on(tab, note) == "a spare tank after step 3"
}

test "the overlay says how many tanks the rhythm that it shows needs" {
  tab = tab_with_late_clashes()
  tab.click("Try it")
  expect counted_on(tab, "#shown-rhythm") == "3 spare tanks after step 3"
  tab.click("One at a time")
  expect counted_on(tab, "#shown-rhythm") == "a spare tank after step 3"
  tab.click("My own")
  for (gaps, tanks) in [
    ("3, 9", "a spare tank"),
    ("2, 9", "2 spare tanks"),
    ("1, 9, 1", "3 spare tanks"),
  ] {
    tab.type("Your gaps", gaps)
    expect tab.has_text(css("#own-outcome"), "Safe")
    expect counted_on(tab, "#shown-rhythm") == "{tanks} after step 3"
  }

  // This one clashes, so the best stands in for it.
  tab.type("Your gaps", "6")
  expect counted_on(tab, "#shown-rhythm") == "3 spare tanks after step 3"
}

test "a plainer rhythm may need more tanks than the best, which only the overlay says" {
  tab = tab_with(recipe_of(["#.#..", ".#..#"], [3, 0, 0, 0], names: ["Pump", "Still"]))
  tab.click("Use 3 steps after step 1")
  expect best(tab) == ["2", "24.0"] and counted_on(tab, note) == "2 spare tanks after step 1"
  expect tab.texts(css(".bars li:nth-child(2) :is(span:first-child, b)"))
    == ["As soon as safe", "18.0"]
  tab.click("As soon as safe")
  expect overlaid_rhythm(tab) == [1, 1, 6]
  expect counted_on(tab, "#shown-rhythm") == "3 spare tanks after step 1"
  expect counted_on(tab, note) == "2 spare tanks after step 1"
}

test "each place has its own tanks" {
  tab = tab_with_late_clashes()
  tab.click("Can wait after step 4")
  tab.type("Where it waits after step 4", "In a spare tank")
  tab.click("Use 2 steps after step 3 and 1 step after step 4")
  expect best_daily(tab) == "20.6"
  expect counted_on(tab, note) == "2 spare tanks after step 3 and one after step 4"
}

// The number of tanks that this part of the page names after each step, counted from 0.
fn tanks_said(tab: BrowserTab, part: Str) -> Map<Int, Int> {
  var said = Map<Int, Int>(), count = 0
  for phrase in counted_on(tab, part).replace(" and ", ",").split(',') {
    words = phrase.words().list()
    step = words.last() else continue
    if words.size > 1 {
      count = if words[0] is "a" | "one" { 1 } else { numbers(words[0])[0] }
    }

    said[numbers(step)[0] - 1] = count
  }

  said
}

fn tanks_booked(pauses: Pauses, in_unit: [Step], rhythm: Rhythm) -> Map<Int, Int> {
  places = pauses.filter(step => not in_unit.has(step))
  Map.of(places, step => (Int(step), most_waiting(pauses, step, rhythm)))
}

// Reads "Every gap is 2 steps." or "Gaps of 1, 4, repeating".
fn overlaid_rhythm(tab: BrowserTab) -> Rhythm {
  gaps =
    tab.texts(css("#shown-rhythm"))[0].replace("Every gap is ", "Gaps of ").cut_text("Gaps of ").1
  listed = (gaps else "").replace(" step", ", repeating").cut_text(", repeating").0
  rhythm_in(listed)
}

// Each row is needed near both ends of the batch, which favors bursts of starts.
fn rows_used_at_both_ends(edit rng: random.Rng, steps: Size) -> List<Text> {
  var rows = List<Text>()
  for _ in 0..3 {
    var cells = List.filled(steps, false)
    cells[rng.below(3)] = true
    cells[steps - 1 - rng.below(2)] = true
    rows.push(written(cells))
  }

  rows
}

// A run in Chromium takes a second or two, so the batches come from a few seeds.
test "wherever the page counts on tanks, it names as many as a plain model fills" {
  set_time_limit(2m)
  seed = each(0..8)
  var rng = random.new(seed)
  steps = 6 + seed % 3
  pauses = Pauses(List.filled_by(3, _ => Step(2 + rng.below(2))).sorted())
  waits = List.filled_by(steps - 1, step => Wait(pauses.count(after => after == step)))
  in_unit: List<Step> = if seed % 4 == 3 { [3] } else { [] }
  var recipe = recipe_of(rows_used_at_both_ends(edit rng, steps), waits, in_unit: in_unit)
  tab = tab_with(recipe)

  if tab.is_visible("Try it") {
    offered = tanks_said(tab, note)
    expect tanks_said(tab, "#pause-verdict") == offered
    tab.click("Try it")
    proposed = saved(tab)?.pauses else panic("nothing was saved")
    expect offered == tanks_booked(proposed, in_unit, overlaid_rhythm(tab))
  }

  recipe.use_pauses(pauses)
  store(tab, recipe)
  expect tanks_said(tab, note) == tanks_booked(pauses, in_unit, overlaid_rhythm(tab))
  for method in Method.all {
    tab.click(method.label)
    if method == :own {
      tab.type("Your gaps", "{1 + rng.below(2)}, 12, {1 + rng.below(2)}")
    }

    expect tanks_said(tab, "#shown-rhythm") == tanks_booked(pauses, in_unit, overlaid_rhythm(tab))
  }
}

test "a proposed unit says how many tanks it counts on, if that isn't what the best needs now" {
  tab = tab_with(recipe_of(["##.", "..#"], [0, 2], names: ["Pump", "Still"], pauses: [1, 1]))
  expect counted_on(tab, note) == "a spare tank after step 2"
  expect tab.texts(css("#unit-verdict")) == [
    "Yes. Adding a second Pump raises the best from 24.0 to 48.0 a day. Output: +100%. It counts on 2 spare tanks after step 2.",
  ]
  tab.click("Use 1 step after step 2")
  expect tab.texts(css("#unit-verdict"))
    == ["Yes. Adding a second Pump raises the best from 24.0 to 48.0 a day. Output: +100%."]
}
