// How the tests of pauses and of units show what they've found.
import fields
import extra/data_table
import ./rules/schedule { Rhythm, average_gap, is_faster }
import ./words

// Stands where a slow test's verdict will be.
pub view Working(what: Str) {
  <span class="row">
    <span class="spinner" aria-hidden="true"></span>"Working on the tests of {what}…"
  </span>
}

// One thing that was tested, the figure to show for it, and the best rhythms with and without it.
pub data Finding { name: Text, figure: Text, rhythm: Rhythm, before: Rhythm }

pub data Headings { name: Text, figure: Text, action: Text }

// `at` is a position among the findings, and the numbers are what their columns sort by.
data Line is fields.Fields { at: Size, name: Text, gap: F64, output: F64 }

fn line_for(findings: [Finding], at: Size) -> Line {
  gap = average_gap(findings[at].rhythm)
  Line { at, name: findings[at].name, gap, output: 1.0 / gap }
}

// It stays, with no rows, while the findings are awaited. That keeps its order, and keeps the page
// from jumping. `button` is given a position among the findings.
pub view FindingTable(
  findings: List<Finding>?,
  label: Str,
  headings: Headings,
  is_sortable: Bool,
  button: view(Size),
  ...div,
) {
  live lines = findings.map(all => List.filled_by(all.size, at => line_for(all, at)))
  live columns = [
    data_table.column("name", headings.name, sortable: false),
    data_table.column("gap", headings.figure, sortable: is_sortable, width: 124, numeric: true),
    data_table.column("output", "Output", sortable: is_sortable, width: 104, numeric: true),
    data_table.actions_column(headings.action, width: 84),
  ]

  live table = data_table.table(@lines, line => line.name, @columns, is_paged: false)

  <data_table.Table table={@table} label={label} ...>
    view cell(line, field) {
      Finding { name, figure, rhythm, before } = findings?.get(line.at) else return
      match field {
        "name" => <span class="name">{name}</span>
        "gap" => <span class="figure">{figure}</span>
        "output" => <span class="output" class.gain={is_faster(rhythm, before)}>
          {words.change_in_output(rhythm, before)}
        </span>
        else => button(line.at)
      }
    }
  </data_table.Table>
}
