import test_tabs { css, open_tab, wait }

with test_tabs

test "playing steps through the overlay and round the graph, and can be held" {
  tab = open_tab("/")
  tab.click("Play")
  expect tab.is_visible("Step 1: batch 1 starts, which puts the plant in state A.")
  wait(1s)
  expect tab.is_visible("Step 3: batch 2 starts, which puts the plant in state B.")
  expect tab.texts(css(".dial.current")) == ["B"]
  tab.click("Hold")
  wait(5s)
  expect tab.value("Step to show") == "3"
  expect tab.texts(css("#lane-0 .booked:not(.faded)")) == ["1", "1", "2"]
}

test "playing ends with everything shown again" {
  tab = open_tab("/")
  tab.type("Step to show", "38")
  tab.click("Play")
  wait(3s)
  expect tab.is_visible("Play") and tab.count(css(".faded, .playhead, .current")) == 0
}

test "scrubbing says when the next batch is due, and survives a shorter overlay" {
  tab = open_tab("/")
  tab.type("Step to show", "8")
  expect tab.is_visible("Step 8: batch 4 starts in 3 steps.")
  tab.click("My own")
  tab.type("Your gaps", "40")
  tab.type("Step to show", "81")
  tab.click("Best rhythm")
  expect tab.is_visible("Step 40: batch 13 starts, which puts the plant in state C.")
  tab.click("Stop")
  expect tab.count(css(".faded")) == 0
}

test "pointing at a cell picks out its batch" {
  tab = open_tab("/")
  tab.hover(css("#lane-4 .booked:nth-child(3)"))
  expect tab.texts(css(".booked:not(.faded)")) == List<Text>.filled(13, "3")
  tab.hover(css("h1"))
  expect tab.count(css(".faded")) == 0
}

test "on a phone, the overlay scrolls to keep the playhead in sight" {
  tab = open_tab("/")
  tab.resize(390, 800)
  tab.type("Step to show", "30")
  wait(1s)
  frame = tab.bounding_box(css("#overlay"))
  expect frame.x < tab.bounding_box(css("#lane-0 .booked:nth-child(20)")).x < frame.x + frame.width
}

test "the overlay isn't left faded when the cell that's pointed at goes away" {
  tab = open_tab("/")
  tab.focus("Best rhythm")
  tab.hover(css("#lane-4 .booked:nth-child(3)"))
  tab.press("right")
  tab.hover(css("h1"))
  expect tab.count(css(".faded")) == 0
}

test "however the overlay changes under the pointer, nothing is faded once the pointer has left" {
  set_time_limit(2m)
  tab = open_tab("/")
  (control, key) = each(
    ("Best rhythm", "right"),
    ("Best rhythm", "end"),
    ("Ester filter, step 6", "space"),
    ("Remove Paste mixer", "enter"),
  )

  for cell in 1..=4 {
    tab.focus(control)
    tab.hover(css("#lane-4 .booked:nth-child({cell})"))
    expect tab.count(css(".faded")) > 0
    tab.press(key)
    tab.hover(css("h1"))
    expect tab.count(css(".faded")) == 0
    if control == "Best rhythm" { tab.click(control) } else { tab.click("Undo") }
  }
}

test "the keys can pick out a batch too" {
  tab = open_tab("/")
  tab.focus(css("#overlay"))
  for key in ["down", "down", "down"] { tab.press(key) }
  expect tab.texts(css(".booked:not(.faded)")) == List<Text>.filled(13, "3")
  tab.press("tab")
  expect tab.count(css(".faded")) == 0
}

test "the keys reach each batch that the pointer can, both ways, and stop at the ends" {
  set_time_limit(2m)
  tab = open_tab("/")
  tab.click(each("Best rhythm", "One at a time"))

  // Each batch begins in the paste mixer, for two steps.
  var pointed_at = List<List<Text>>()
  for batch in 0..tab.count(css(".starts span")) {
    tab.hover(css("#lane-0 .booked:nth-child({2 * batch + 1})"))
    pointed_at.push(tab.texts(css(".booked:not(.faded)")))
  }

  tab.hover(css("h1"))
  tab.focus(css("#overlay"))
  for (key, batches) in [("down", pointed_at), ("up", pointed_at.reversed()[1..].list())] {
    for cells in batches + [batches[batches.size - 1]] {
      tab.press(key)
      expect tab.texts(css(".booked:not(.faded)")) == cells
    }
  }
}
