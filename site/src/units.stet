// Whether one more unit would raise the output, with the test of each row.
import fields
import extra/data_table
import ./plant
import ./rules/additions { Addition, proposal }
import ./rules/pattern { max_units }
import ./rules/schedule { is_faster, is_never_idle }
import ./study
import ./what_if
import ./words
import ./working { Working }

pub view UnitTests() {
  <section class="panel units" aria-labelledby="units-title">
    <hgroup>
      <h2 id="units-title">"Would another unit help?"</h2>
      <p>
        "Each painted row is tested with one more unit, up to {max_units}. "
        "Everything else stays as it is, including the pauses in use."
      </p>
    </hgroup>
    <div class="findings">
      <p id="unit-verdict" aria-busy={what_if.additions is none}>
        if what_if.additions is some(additions) {
          {verdict(additions)}
        } else {
          <Working what="units"/>
        }
      </p>
      if what_if.additions?.size != 0 { <AdditionTable/> }
    </div>
  </section>
}

// As in "a second Pump".
fn describe(addition: Addition) -> Text {
  "a {if addition.count == 2 { "second" } else { "third" }} {study.row_name(addition.row)}"
}

fn verdict(additions: [Addition]) -> Text {
  if study.is_blank { return "No row is painted yet, so there's none to test." }
  if additions.is_empty() {
    return "Every painted row already has {max_units} units, which is the most that a row can have."
  }

  best = study.best.rhythm
  if proposal(additions, best) is some(first) {
    gain = words.change_in_output(first.rhythm, best)
    yes = "Yes. Adding {describe(first)} raises the best from {study.daily(best)} to {study.daily(first.rhythm)} a day. Output: {gain}."

    // The note on the pauses in use has the tanks for the best as it is, and this may need more.
    tanks = study.tanks_for(first.rhythm)
    return if tanks == study.tanks_for(best) { yes } else { words.with_tanks(yes, tanks) }
  }

  full = study.names_where(row => is_never_idle(row, best))
  if full.is_empty() { return "No single unit helps." }
  "No single unit helps. {words.listed(full)} {if full.size == 1 { "is" } else { "are" }} never idle in the best rhythm."
}

// `addition` is a position among the additions.
data AdditionRow is fields.Fields { addition: Size, name: Text, daily: Text, change: Text }

fn row_for(additions: [Addition], at: Size) -> AdditionRow {
  Addition { row, rhythm, .. } = additions[at]
  AdditionRow {
    addition: at,
    name: study.row_name(row),
    daily: study.daily(rhythm),
    change: words.change_in_output(rhythm, study.best.rhythm),
  }
}

// It keeps its place while the tests are awaited, or the page would jump after "Add".
view AdditionTable() {
  live rows =
    what_if.additions.map(additions => List.filled_by(additions.size, at => row_for(additions, at)))
  live columns = [
    data_table.column("name", "One more", sortable: false),
    data_table.column("daily", "Batches a day", sortable: false, width: 124, numeric: true),
    data_table.column("change", "Output", sortable: false, width: 104, numeric: true),
    data_table.actions_column("Add", width: 84),
  ]

  live table = data_table.table(@rows, row => row.name, @columns, is_paged: false)

  <data_table.Table table={@table} label="Units that were tested">
    view cell(row, field) {
      if what_if.additions?.get(row.addition) is some(addition) {
        <AdditionCell addition={addition} row={row} field={field}/>
      }
    }
  </data_table.Table>
}

view AdditionCell(addition: Addition, row: AdditionRow, field: Str) {
  match field {
    "name" => <span class="name">{row.name}</span>
    "daily" => <span class="daily">{row.daily}</span>
    "change" => <span class="change" class.gain={is_faster(addition.rhythm, study.best.rhythm)}>
      {row.change}
    </span>
    else => <button
      class="small"
      aria-label="Add {describe(addition)}"
      on.click={plant.change(it => it.set_count(addition.row, addition.count))}
    >
      "Add"
    </button>
  }
}
