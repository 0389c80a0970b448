import test_tabs { BrowserTab, css, open_tab }
import ./examples { Example }
import ./page_helpers {
  additions_shown, best_daily, edit_step, give_units, open_example, tab_with, wait_for_worker,
}
import ./rules/helpers { recipe_of }
import ./rules/recipe { Wait }

with test_tabs

const on_pauses = "Working on the tests of pauses…"
const on_units = "Working on the tests of units…"

// Eight rows of two units, each painted at both ends and at one step of its own.
fn tab_with_pairs(waits: [Wait]) -> BrowserTab {
  rows = List.filled_by(8, at => "#{".".repeat(at)}#{".".repeat(9 - at)}#")
  tab_with(recipe_of(rows.map(row => row[..]), waits, counts: List.filled(8, 2)))
}

test "slow tests of units arrive later, and the best rhythm doesn't wait for them" {
  tab = tab_with_pairs(List.filled(11, 0))
  expect tab.texts(css(".figures dd"))[1..] == ["11 batches every 21 steps", "1.91", "25.1"]
  expect tab.is_visible(on_units) and additions_shown(tab) == []
  expect tab.has_text(css("#pause-verdict"), "The material can't wait anywhere yet.")
  wait_for_worker()
  expect not tab.is_visible(on_units)
  expect additions_shown(tab)
    == ["Unit 1 26.4 +5%", "Unit 2 25.3 +0.5%"]
      + List.filled_by(6, at => "Unit {at + 3} 25.1 no change")
}

fn expect_no_figures(tab: BrowserTab) {
  expect tab.texts(css("#pause-verdict, #unit-verdict")) == [on_pauses, on_units]
  expect tab.count(css(".figure, .use")) == 0
}

test "no figure outlasts the paint that it was for, even in the middle of a drag" {
  set_time_limit(1m)
  tab = tab_with_pairs([3, 0, 0, 0, 0, 0, 0, 0, 0, 0, 0])
  expect_no_figures(tab)
  wait_for_worker()
  before = additions_shown(tab)
  expect tab.count(css(".pauses .figure")) == 4 and before.size == 8

  tab.hover("Unit 1, step 3")
  tab.pointer_down()
  expect_no_figures(tab)
  tab.hover("Unit 1, step 6")
  tab.pointer_up()
  expect_no_figures(tab)
  wait_for_worker()
  expect tab.count(css(".pauses .figure")) == 4 and additions_shown(tab) != before

  tab.click("Undo")
  expect_no_figures(tab)
  wait_for_worker()
  expect additions_shown(tab) == before
}

test "using a pause keeps the trials, and tests the units again" {
  set_time_limit(1m)
  tab = tab_with_pairs([1, 0, 0, 0, 0, 0, 0, 0, 0, 0, 3])
  wait_for_worker()
  tab.click("Use 1 step after step 1")
  expect tab.is_focused("Use 1 step after step 1") and tab.is_visible(on_units)
  wait_for_worker()
  (name, figure) = (tab.texts(css(".units .name"))[0], tab.texts(css(".units .figure"))[0])
  tab.click("Add a third {name}")
  expect best_daily(tab) == figure
}

test "with every hourglass on, a cell is painted without waiting for the tests" {
  tab = tab_with_pairs(List.filled(11, 3))
  tab.click("Unit 1, step 6")
  expect tab.attribute("Unit 1, step 6", "aria-pressed") == "true"
  expect_no_figures(tab)
}

test "a pause isn't offered beside the best rhythm while the trials are awaited" {
  tab = open_tab("/")
  open_example(tab, "Dye house")
  give_units(tab, 2, ["Dye jet"])
  wait_for_worker()
  expect tab.is_visible("Try it")
  tab.type("Longest wait after step 3", "up to 2 steps")
  expect tab.is_visible(on_pauses) and not tab.is_visible("Try it")
  wait_for_worker()
  expect tab.is_visible("Try it")
}

test "the examples' tests are quick, so they're never awaited" {
  tab = open_tab("/")
  for example in Example.all {
    open_example(tab, example.title)
    expect not tab.is_visible(on_pauses) and not tab.is_visible(on_units)
  }
}

test "no figure outlasts the steps that it was for" {
  set_time_limit(1m)
  tab = tab_with_pairs([3, 0, 0, 0, 0, 0, 0, 0, 0, 0, 0])
  wait_for_worker()
  for choice in ["Remove step", "Repeat step"] {
    before = additions_shown(tab)
    edit_step(tab, 5, choice)

    // A page that never had the old batch has nothing stale to show, either now or later.
    fresh = open_tab("/")
    expect tab.is_visible(on_pauses) and figures(tab) == figures(fresh)
    wait_for_worker()
    expect tab.count(css(".pauses .figure")) == 4 and additions_shown(tab) != before
    expect figures(tab) == figures(fresh)
    fresh.close()
  }
}

fn figures(tab: BrowserTab) -> List<Text> { tab.texts(css(".panel")) }
