import test_tabs { BrowserTab, css, open_tab, wait }
import ./page_helpers {
  best, best_daily, best_rhythm, forbidden, give_units, lane_of, open_example, tab_with_long_rhythm,
  tab_with_reactors, visit,
}

with test_tabs

test "the overlay puts each batch's cells after its start" {
  tab = open_tab("/")

  // Batches start at steps 1, 3, 6, 11 and 14, and need the glycol pump again 7 steps later.
  expect lane_of(tab, 1)[..10]
    == ["1:1", "8:1", "3:2", "10:2", "6:3", "13:3", "11:4", "18:4", "14:5", "21:5"]
  expect tab.texts(css(".starts span"))
    == ["2", "3", "5", "3", "2", "3", "5", "3", "2", "3", "5", "3", "2"]
  expect tab.count(css(".repeat")) == 3
  expect tab.texts(css(".busy span")) == ["Busy", "62%", "62%", "62%", "62%", "31%", "62%", "62%"]
}

test "another way of starting can be overlaid" {
  tab = open_tab("/")
  tab.click("As soon as safe")
  expect tab.has_text(css("#shown-rhythm"), "Gaps of 2, 2, 8, repeating, which average 4.")
  expect lane_of(tab, 4)[..4] == ["6:1", "8:2", "10:3", "18:4"]
  tab.click("One at a time")
  expect tab.has_text(css("#shown-rhythm"), "Every gap is 11 steps.")
  expect lane_of(tab, 4) == ["6:1", "17:2", "28:3", "39:4"]
}

test "the chart's cells line up with its steps" {
  tab = open_tab("/")
  cell = tab.bounding_box(css("#lane-3 .booked:nth-child(2)"))
  expect (cell.x - tab.bounding_box(css(".axis span", text: "5")).x).abs() < 1.0
}

test "the ruler marks each start, and the dashes each new round" {
  tab = open_tab("/")
  fourth_batch = tab.bounding_box(css("#lane-0 .booked:nth-child(7)"))
  fifth_batch = tab.bounding_box(css("#lane-0 .booked:nth-child(9)"))
  mark = tab.bounding_box(css(".starts span:nth-child(4)"))
  expect (mark.x - fourth_batch.x).abs() < 1.0
  expect (mark.x + mark.width - fifth_batch.x).abs() < 1.0
  expect (tab.bounding_box(css(".axis + .repeat")).x - fifth_batch.x).abs() < 3.0
}

test "a row of several units has a lettered lane for each, and one figure for how busy it is" {
  tab = tab_with_reactors(2)
  expect tab.texts(css(".row-name span")) == ["Pump", "Reactor", "A", "B", "Filter"]
  expect lane_of(tab, 1, letter: 0)[..10] == visit(1, 2, 6) + visit(3, 7, 11)
  expect lane_of(tab, 1, letter: 1)[..10] == visit(2, 3, 7) + visit(4, 8, 12)
  expect tab.texts(css(".busy span")) == ["Busy", "80%", "100%", "40%"]
}

test "the names, letters and figures line up with their lanes" {
  tab = tab_with_reactors(3)
  for (label, lane) in [
    (css(".letters span", text: "C"), css("#lane-1 .lane:nth-child(3)")),
    (css(".row-name span", text: "Filter"), css("#lane-2 .lane")),
    (css(".busy span:last-child"), css("#lane-2 .lane")),
  ] {
    expect (tab.bounding_box(label).y - tab.bounding_box(lane).y).abs() < 1.0
  }
}

test "a batch may get the other pump on its next visit" {
  tab = open_tab("/")
  open_example(tab, "One pump, used twice")
  give_units(tab, 2, ["Pump", "Reactor"])
  expect best(tab) == ["1", "48.0"]
  (a, b) = (lane_of(tab, 0, letter: 0), lane_of(tab, 0, letter: 1))
  expect a.has("5:1") and b.has("5:5") and a.has("9:5") and b.has("9:9")
}

test "a batch that pauses in its reactor keeps the same one" {
  tab = tab_with_reactors(2)
  tab.click("Can wait after step 6")
  tab.click("Use 1 step after step 6")
  expect forbidden(tab) == "8"
  expect best(tab) == ["3", "16.0"]
  expect lane_of(tab, 1, letter: 0)[..6] == visit(1, 2, 7)
  expect lane_of(tab, 1, letter: 1)[..6] == visit(2, 5, 10)
  tab.type("Where it waits after step 6", "In a spare tank")
  expect best_daily(tab) == "19.2"
}

test "a long chart has the cells of whichever steps are scrolled to" {
  tab = tab_with_long_rhythm()
  expect tab.texts(css(".figures dd"))[1] == "101 batches every 302 steps"
  expect tab.count(css(".booked[style='--at: 0;']")) == 2 and tab.count(css(".booked")) < 600
  for step in [300, 605, 40] {
    tab.type("Step to show", "{step}")
    wait(100ms)
    for time in [step - 20, step - 1] {
      cells = units_taken(tab, time)
      expect tab.count(css(".booked[style='--at: {time};']")) == cells and cells > 0
    }
  }
}

// How many units are taken at this time, by the gaps that the page shows.
fn units_taken(tab: BrowserTab, time: Int) -> Int {
  gaps = best_rhythm(tab)
  cells = [0, 1, 6, 9, 11, 7, 8, 11, 14, 0, 1, 9, 13, 14]
  var start = 0, taken = 0
  for batch in 0..=time {
    taken += cells.count(step => start + step == time)
    start += gaps[batch % gaps.size]
  }

  taken
}
