// How the page words its numbers and lists.
import ./rules/columns { Column }
import ./rules/letters { Letter }
import ./rules/recipe { Pauses }
import ./rules/schedule { Gap, Rhythm, average_gap }
import ./rules/tanks { Tanks }
import ./rules/timetable { pause_after }

pub fn steps(count: Int) -> Text { count.with_noun("step", "steps") }

pub fn units(count: Int) -> Text { count.with_noun("unit", "units") }

// Joins items as in "1, 6 and 7".
pub fn listed(items: [Text]) -> Text {
  last = items.last() else return ""
  if items.size == 1 { last } else { "{items[..items.size - 1].join(", ")} and {last}" }
}

// The clearing gap stands for all longer ones too, and is marked "+".
pub fn gap_label(gap: Gap, clearing: Gap) -> Text {
  if gap == clearing { "{gap}+" } else { "{gap}" }
}

pub fn gaps(rhythm: Rhythm) -> Text { rhythm.map(gap => "{gap}").join(", ") }

// Rounds to two places, and leaves out zeros at the end.
pub fn average(rhythm: Rhythm) -> Text {
  fixed = average_gap(rhythm).to_fixed(2)
  fixed.strip_suffix(".00") else (fixed.strip_suffix("0") else fixed)
}

pub fn batches_a_day(gap: F64, step_minutes: Int) -> Text {
  batches = 24.0 * 60.0 / (gap * F64(step_minutes))
  batches.to_fixed(if batches < 1.0 { 2 } else { 1 })
}

// How much more, or less, one rhythm makes than another, as in "+23%".
pub fn change_in_output(rhythm: Rhythm, before: Rhythm) -> Text {
  percent = (average_gap(before) / average_gap(rhythm) - 1.0) * 100.0
  if percent == 0.0 { return "no change" }
  size = percent.abs().to_fixed(if percent.abs() < 1.0 { 1 } else { 0 })
  if percent > 0.0 { "+{size}%" } else { "−{size}%" }
}

// States are lettered as a spreadsheet's columns are, since a number could be taken for a gap.
pub fn state_name(state: Size) -> Text {
  last = Char(u8('A') + u8(state % 26))
  if state < 26 { "{last}" } else { "{state_name(state / 26 - 1)}{last}" }
}

pub fn letter(at: Letter) -> Text { "{Char(u8('A') + u8(at))}" }

pub fn pauses(planned: Pauses) -> Text {
  var parts = List<Text>()
  for step in Set.of(planned) {
    parts.push("{steps(pause_after(planned, step))} after step {step + 1}")
  }

  listed(parts)
}

// Follows a sentence about a pause with the spare tanks that it counts on, if there are any.
pub fn with_tanks(sentence: Str, places: [Tanks]) -> Text {
  if places.is_empty() { sentence } else { "{sentence} It counts on {spare_tanks(places)}." }
}

fn spare_tanks(places: [Tanks]) -> Text {
  if places.size > 1 and places.all(place => place.count == 1) {
    return "a spare tank after steps {listed(places.map(place => "{place.after + 1}"))}"
  }

  var parts = List<Text>()
  for place in places {
    one = if parts.is_empty() { "a spare tank" } else { "one" }
    tanks = if place.count == 1 { one } else { "{place.count} spare tanks" }
    parts.push("{tanks} after step {place.after + 1}")
  }

  listed(parts)
}

pub fn column_name(column: Column) -> Text {
  match column {
    :work(step) => "step {step + 1}"
    :pause(after) => "the pause after step {after + 1}"
  }
}

expect listed([]) == "" and listed(["1"]) == "1" and listed(["1", "6", "7"]) == "1, 6 and 7"
expect average([10]) == "10" and average([3, 4]) == "3.5" and average([2, 2, 7]) == "3.67"
expect change_in_output([4], [5]) == "+25%" and change_in_output([5], [4]) == "−20%"
expect change_in_output([2, 4], [3]) == "no change"
expect [0, 25, 26, 701, 702].map(state => state_name(state)) == ["A", "Z", "AA", "ZZ", "AAA"]
expect pauses([1, 1, 4]) == "2 steps after step 2 and 1 step after step 5"

expect spare_tanks([Tanks { after: 0, count: 1 }, Tanks { after: 4, count: 2 }])
  == "a spare tank after step 1 and 2 spare tanks after step 5"
