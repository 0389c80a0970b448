import test_tabs { BrowserTab, css, open_tab }
import ./examples { Example }
import ./page_helpers {
  best_daily, forbidden, give_units, row_of, share_with_friend, tanks_shown, wait_in_unit,
}

with test_tabs

fn link_to(example: Example) -> Text { "/#{fragment_for(example.recipe())}" }

test "a copied link opens the same batch elsewhere, and only once" {
  tab = open_tab("/")
  tab.click("Try it")
  tab.click("Paste mixer, step 4")
  tab.type("Name of unit 1", "Rührkessel ??>")
  friend = share_with_friend(tab)
  expect row_of(friend, 0) == "##.#......." and friend.count(css(".paused")) == 2
  friend.click("Rührkessel ??>, step 1")
  friend.reload()
  expect row_of(friend, 0) == ".#.#......." and not friend.is_visible("Open it")
}

test "a link asks before it replaces someone's own paint" {
  tab = open_tab("/")
  tab.click("Paste mixer, step 4")
  tab.visit(link_to(:three_vessels))
  tab.click("Cancel")
  expect row_of(tab, 0) == "##.#......."
  tab.visit(link_to(:three_vessels))
  tab.click("Open it")
  expect row_of(tab, 0) == "#....#.#"
}

test "a link that's cut short, or that pauses without permission, opens nothing" {
  forged = codec.base64_url(`{"units":[{"name":"Pump"}],"waits":[0],"pauses":[0]}`)
  for link in [link_to(:dye_house).first_bytes(60), "/#batch={forged}"] {
    tab = open_tab(link)
    expect tab.is_visible("That link is damaged, so nothing was opened.")
    expect row_of(tab, 0) == "##........."
  }
}

test "where the batch waits outlasts a reload, and travels in a link" {
  tab = open_tab("/")
  wait_in_unit(tab, [5])
  friend = share_with_friend(tab)
  expect_one_tank(tab)
  expect_one_tank(friend)
  tab.reload()
  expect_one_tank(tab)
}

fn expect_one_tank(tab: BrowserTab) {
  expect tanks_shown(tab) == [2]
  expect tab.is_visible(
    "A permitted pause would raise the best to 20.6 a day. It counts on a spare tank after step 2."
  )
  expect tab.texts(css("#pause-verdict")) == [
    "Yes. Pausing 1 step after step 2 cuts the average gap from 3.25 to 2.33. Output: +39%. It counts on a spare tank after step 2.",
  ]
}

test "a link with no tanks isn't taken for one from before there was a choice" {
  tab = open_tab("/")
  wait_in_unit(tab, [2, 5])
  friend = share_with_friend(tab)
  expect tanks_shown(friend) == []
  expect friend.is_visible("A permitted pause would raise the best to 16.0 a day.")
}

test "an older batch or link opens with its rows told apart, its tanks and its answers" {
  older = `{"units":[{"name":"Pump","steps":[0]},{"name":"Reactor","steps":[1]},{"name":"Pump","steps":[2]}],"waits":[1,0],"pauses":[],"step_minutes":30}`
  tab = open_tab("/")
  if each(false, true) {
    tab.visit("/#batch={codec.base64_url(older)}")
  } else {
    tab.store(:local, "recipe", older)
  }

  tab.reload()
  expect [1, 2, 3].map(row => tab.value("Name of unit {row}")) == ["Pump", "Reactor", "Pump 2"]
  expect tanks_shown(tab) == [1] and tab.count(css(".gap.forbidden")) == 0
  tab.click("Use 1 step after step 1")
  expect tab.count(css(".held")) == 0 and best_daily(tab) == "48.0"
}

test "a second glycol pump outlasts a reload, and travels in a link with its pause" {
  tab = open_tab("/")
  give_units(tab, 2, ["Glycol pump"])
  expect forbidden(tab) == "1 6" and tab.texts(css("#best-average")) == ["2.33"]
  expect tab.has_text(
    css("#pause-verdict"),
    "Pausing 1 step after step 5 cuts the average gap from 2.33 to 2.",
  )
  tab.click("Try it")
  friend = share_with_friend(tab)
  expect_second_pump(tab)
  expect_second_pump(friend)
  tab.reload()
  expect_second_pump(tab)
}

fn expect_second_pump(tab: BrowserTab) {
  expect tab.value("Units of Glycol pump") == "2" and tab.texts(css("#best-average")) == ["2"]
  expect tab.is_visible(
    "These figures include a pause of 1 step after step 5. It counts on a spare tank after step 5."
  )
}

test "a batch or link from before there were several units has one in each row" {
  older = `{"stet_version":2,"units":[{"name":"Pump","steps":[0,2]},{"name":"Still","steps":[1]}],"waits":[1,0],"tanks":[],"pauses":[0],"step_minutes":30}`
  tab = open_tab("/")
  if each(false, true) {
    tab.visit("/#batch={codec.base64_url(older)}")
  } else {
    tab.store(:local, "recipe", older)
  }

  expect tab.value("Units of Pump") == "1" and tab.value("Units of Still") == "1"
  expect forbidden(tab) == "1 2 3" and tanks_shown(tab) == []
}
