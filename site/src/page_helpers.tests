// What the page tests share: batches to open, things to do, and ways to read the page.
import json
import test_tabs { BrowserTab, css, open_tab, wait }
import ./rules/helpers { recipe_of }
import ./rules/pattern { Count }
import ./rules/recipe { Recipe }
import ./rules/schedule { Gap, Rhythm }

// The page hears of it as another tab's save, or else doesn't hear of it yet.
pub fn store(tab: BrowserTab, recipe: Recipe, is_heard: Bool = true) {
  tab.store(:local, "recipe", json.encode(recipe), is_heard: is_heard)
}

pub fn saved(tab: BrowserTab) -> Recipe? {
  json.try_decode<Recipe>(try tab.stored(:local, "recipe"))
}

pub fn tab_with(recipe: Recipe) -> BrowserTab {
  tab = open_tab("/")
  store(tab, recipe)
  tab
}

// A pump that's needed at both ends of a long stay in one of so many reactors.
pub fn tab_with_reactors(count: Count) -> BrowserTab {
  rows = ["#......#", ".#####..", "......#."]
  names = ["Pump", "Reactor", "Filter"]
  tab_with(recipe_of(rows, List.filled(7, 0), counts: [1, count], names: names))
}

// With its pause, this has a best rhythm of 101 batches in 302 steps.
pub fn tab_with_long_rhythm() -> BrowserTab {
  tab_with(
    recipe_of(
      ["##.#..#.#...", "....##..#..#", "##....#...##"],
      [0, 3, 0, 0, 0, 0, 0, 0, 0, 0, 0],
      counts: [3, 3, 2],
      names: ["Pump", "Still", "Kettle"],
      pauses: [1, 1, 1],
    )
  )
}

pub fn open_example(tab: BrowserTab, title: Str) {
  tab.click("Start from")
  tab.click(title)
}

pub fn edit_step(tab: BrowserTab, number: Int, choice: Str) {
  tab.click("Step {number}")
  tab.click(choice)
}

pub fn give_units(tab: BrowserTab, count: Int, rows: [Str]) {
  for row in rows { tab.type("Units of {row}", count.with_noun("unit", "units")) }
}

pub fn wait_in_unit(tab: BrowserTab, steps: [Int]) {
  for step in steps { tab.type("Where it waits after step {step}", "In its unit") }
}

// Copies the link, and opens it in another browser.
pub fn share_with_friend(tab: BrowserTab) -> BrowserTab {
  tab.click("Copy link")
  link = tab.copied() else panic("nothing was copied")
  open_tab("/#{link.cut('#').1 else ""}", browser: "friend")
}

// Lets any slow tests of pauses or units arrive.
pub fn wait_for_worker() { wait(1s) }

// Clicks in a test take no time, so two on one spot are a double click unless this is between them.
pub fn wait_out_double_click() { wait(1s) }

// The best rhythm's gaps and its batches a day, as in ["1, 4", "19.2"].
pub fn best(tab: BrowserTab) -> List<Text> { tab.texts(css("#best-gaps, #best-daily")) }

pub fn best_daily(tab: BrowserTab) -> Text {
  [_, daily] = best(tab) else panic("the best rhythm isn't shown once")
  daily
}

pub fn best_rhythm(tab: BrowserTab) -> Rhythm { rhythm_in(best(tab)[0]) }

// The forbidden gaps, as in "1 6 7".
pub fn forbidden(tab: BrowserTab) -> Text { tab.texts(css(".gap.forbidden")).join(" ") }

// Which cells of a row are painted, as in "#..#".
pub fn row_of(tab: BrowserTab, row: Int) -> Text {
  steps = tab.count(css("button[id^=cell-0-]"))
  List
    .filled_by(steps, step => {
      if tab.attribute(css("#cell-{row}-{step}"), "aria-pressed") == "true" { "#" } else { "." }
    })
    .join("")
}

// The rows that have held cells, counted from 0, once for each such cell.
pub fn held_rows(tab: BrowserTab) -> List<Int> {
  var rows = List<Int>()
  for row in 0..8 {
    rows.grow_by(tab.count(css(".sheet .line:nth-child({row + 2}) .held")), row)
  }

  rows
}

// The steps whose hourglass is marked as having a tank, counted from 1.
pub fn tanks_shown(tab: BrowserTab) -> List<Int> {
  List
    .filled_by(11, at => at + 1)
    .filter(step => tab.texts(css("[aria-label='Can wait after step {step}'] + .tank")) == ["tank"])
}

// Where the overlay draws a unit's cells, as "step:batch", with both counted from 1.
pub fn lane_of(tab: BrowserTab, row: Int, letter: Int = 0) -> List<Text> {
  cells = "#lane-{row} .lane:nth-child({letter + 1}) .booked"
  batches = tab.texts(css(cells))
  List.filled_by(batches.size, at => {
    style = tab.attribute(css("{cells}:nth-child({at + 1})"), "style") else ""
    time = style.replace("--at: ", "").replace(";", "").to_int() else panic("no time in {style}")
    "{time + 1}:{batches[at]}"
  })
}

// One batch's cells from the first of these steps to the last, as `lane_of` gives them.
pub fn visit(batch: Int, first: Int, last: Int) -> List<Text> {
  List.filled_by(last - first + 1, at => "{first + at}:{batch}")
}

// The table of units, with a line for each row, as in "Pump 28.8 +20%".
pub fn additions_shown(tab: BrowserTab) -> List<Text> {
  cells = tab.texts(css(".units :is(.name, .figure, .output)"))
  List.filled_by(cells.size / 3, row => cells[3 * row..3 * row + 3].join(" "))
}

pub fn numbers(text: Str) -> List<Int> {
  text.split(',').list().map(part => part.trim().to_int() else panic("{text} isn't numbers"))
}

pub fn rhythm_in(text: Str) -> Rhythm { Rhythm(numbers(text).map(gap => Gap(gap))) }
