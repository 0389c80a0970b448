// Steps and questions that the page tests share.
import test_tabs { BrowserTab, css }

// Which cells of a unit's row are painted, as in "#..#".
pub fn row_of(tab: BrowserTab, unit: Int) -> Text {
  steps = tab.count(css("button[id^=cell-0-]"))
  List
    .filled_by(steps, step => {
      if tab.attribute(css("#cell-{unit}-{step}"), "aria-pressed") == "true" { "#" } else { "." }
    })
    .join("")
}
