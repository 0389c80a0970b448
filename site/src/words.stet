// How the page words its numbers and lists.
import ./rules/columns { Column }

pub fn steps(count: Int) -> Text { count.with_noun("step", "steps") }

// Joins items as in "1, 6 and 7".
pub fn listed(items: [Text]) -> Text {
  last = items.last() else return ""
  if items.size == 1 { last } else { "{items[..items.size - 1].join(", ")} and {last}" }
}

pub fn column_name(column: Column) -> Text {
  match column {
    :work(step) => "step {step + 1}"
    :pause(after) => "the pause after step {after + 1}"
  }
}

expect listed([]) == "" and listed(["1"]) == "1" and listed(["1", "6", "7"]) == "1, 6 and 7"
