// Nothing that someone makes in the page should be lost.
import codec
import json
import test_tabs { BrowserTab, css, open_tab }
import ./page_helpers { best_daily, open_example, saved, store, tab_with, wait_in_unit }

with test_tabs

// There's one of these for each kind of change that a button can make to the batch.
const changes: List<Text> = [
  "Paste mixer, step 4",
  "Remove Glycol pump",
  "Add a row",
  "Add a step",
  "Remove the last step",
  "Can wait after step 7",
  "Try it",
  "Add a second Transfer pump",
]

type Way = menu | link

fn ask_for(tab: BrowserTab, example: Example, way: Way) {
  match way {
    :menu => open_example(tab, example.title)
    :link => tab.visit("/#batch={codec.base64_url(json.encode(example.recipe()))}")
  }
}

test "any work is kept until its maker agrees to replace it, whichever way another batch comes" {
  set_time_limit(2m)
  tab = open_tab("/")
  for change in changes {
    tab.click(change)
    own = saved(tab)
    for way in Way.all {
      ask_for(tab, :blank, way)
      expect saved(tab) == own
      tab.click("Cancel")
      expect saved(tab) == own
      ask_for(tab, :blank, way)
      tab.click("Open it")
      expect saved(tab) == Example.blank.recipe()
      tab.click("Undo")
      expect saved(tab) == own
    }

    tab.click("Undo")
    expect saved(tab) == Example.polyester.recipe()
  }
}

test "an example that hasn't been changed is replaced without a question" {
  tab = open_tab("/")
  way = each(Way.all)
  for example in Example.all.reversed() {
    ask_for(tab, example, way)
    expect saved(tab) == example.recipe()
  }
}

test "taking a tank away counts as work, until it's put back" {
  tab = open_tab("/")
  wait_in_unit(tab, [2])
  open_example(tab, "Blank grid")
  tab.click("Cancel")
  tab.type("Where it waits after step 2", "In a spare tank")
  open_example(tab, "Blank grid")
  expect saved(tab) == Example.blank.recipe()
}

test "a tank can't be given to an hourglass that another tab has switched off" {
  tab = open_tab("/")
  wait_in_unit(tab, [2])
  var theirs = Example.polyester.recipe()
  theirs.set_wait(1, 0)
  store(tab, theirs, is_heard: false)
  tab.type("Where it waits after step 2", "In a spare tank")
  expect saved(tab) == theirs
}

const entries: List<(Text, Text)> = [
  ("Name of unit 1", "Slurry tank"),
  ("Name of unit 2", "Kiln"),
  ("Name of unit 3", "Dryer"),
  ("Minutes per step", "45"),
  ("Your gaps", "2, 9, 5"),
]

test "what's typed in any field is there next time, however the page is left" {
  set_time_limit(2m)
  var tab = tab_with(Example.three_vessels.recipe())
  tab.click("My own")
  expect tab.count(css("input:not([type=range]), textarea")) == entries.size
  leaving = each("reload", "close", "hide")
  for (field, text) in entries {
    tab.type(field, text)
    match leaving {
      "reload" => tab.reload()
      "close" => tab.close()
      // A phone may discard a hidden tab without telling it.
      else => tab.hide()
    }

    if leaving != "reload" { tab = open_tab("/") }
    tab.click("My own")
    expect tab.value(field) == text
  }
}

test "a tab that hasn't yet heard of another's save doesn't erase it" {
  tab = open_tab("/")
  tab.click("Paste mixer, step 4")
  tab.click("Paste mixer, step 5")
  tab.click("Undo")
  var theirs = Example.dye_house.recipe()
  store(tab, theirs, is_heard: false)
  button = each("Add a row", "Undo", "Redo")
  tab.click(button)
  if button == "Add a row" { theirs.add_row() }
  expect saved(tab) == theirs

  // Undo can go back as far as their batch, and no further.
  for _ in 0..3 { tab.press("ctrl+z") }
  expect saved(tab) == Example.dye_house.recipe()
}

test "a tab that hasn't yet heard of another's work still asks before replacing it" {
  tab = open_tab("/")
  var theirs = Example.dye_house.recipe()
  theirs.add_row()
  store(tab, theirs, is_heard: false)
  open_example(tab, "Blank grid")
  expect saved(tab) == theirs and tab.is_visible("Open it")
}

test "a tab that hasn't yet heard of another's name can't give it to a second row" {
  tab = open_tab("/")
  var theirs = Example.polyester.recipe()
  expect theirs.rename_row(0, "Kiln")
  tab.type("Name of unit 2", "Kiln")
  store(tab, theirs, is_heard: false)
  tab.press("enter")
  expect saved(tab) == theirs and tab.value("Name of unit 2") == "Glycol pump"
}

test "the page says when a saved batch can't be read, and keeps its text" {
  notice = "Your saved batch couldn't be read, so this is an example."
  damaged = `{"units":[{"name":"Pump"}],"waits":[0],"pauses":[0]}`
  tab = open_tab("/")
  expect not tab.is_visible(notice)
  tab.store(:local, "recipe", damaged)
  tab.reload()
  expect tab.is_visible(notice)
  tab.click("Add a row")
  expect not tab.is_visible(notice) and tab.stored(:local, "recipe.unread") == damaged
}

test "a batch is saved with the keys that it has always had" {
  tab = open_tab("/")
  open_example(tab, "One pump, used twice")
  tab.click("Try it")
  tab.click("Add a second Pump")
  expect best_daily(tab) == "24.0"
  expect tab.stored(:local, "recipe")
    == `{"stet_version":3,"units":[{"name":"Pump","steps":[0,4],"count":2},{"name":"Reactor","steps":[1,3],"count":1},{"name":"Cooler","steps":[2],"count":1}],"waits":[0,0,1,0],"tanks":[2],"pauses":[2],"step_minutes":30}`
}
