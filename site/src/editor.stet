// The grid on which one batch is painted.
import icons { Icon }
import widgets/menus
import widgets/toasts
import ./plant
import ./pointer
import ./rules/minutes { read_minutes }
import ./rules/pattern { Clash, max_units }
import ./rules/recipe { Cell, Name, Row, Step, max_name_size, max_rows, max_steps, min_steps }
import ./study
import ./words

// The one cell that Tab stops at. The arrow keys move it.
var cursor = Cell { row: 0, step: 0 }
live tab_stop = nearest_cell(@cursor.row, @cursor.step)

fn nearest_cell(row: Int, step: Int) -> Cell {
  Cell {
    row: row.clamp(0, study.recipe.rows.size - 1),
    step: step.clamp(0, study.recipe.step_count() - 1),
  }
}

fn move_cursor(from: Cell, down: Int, across: Int) {
  @cursor = nearest_cell(from.row + down, from.step + across)
  Window.focus("cell-{@cursor.row}-{@cursor.step}")
}

// A field is saved when it's left, and a browser doesn't count leaving the page as that.
task save_typing {
  loop {
    await Window.wait_for(["pagehide", "visibilitychange"])
    for (id, _) in Window.find(".editor input:focus", "id") { Window.report_change(id) }
  }
}

fn rename(row: Size, typed: Str) {
  name = Name.of(typed.trim()) else return
  var is_accepted = true
  plant.change(it => is_accepted = it.rename_row(row, name))
  if not is_accepted {
    toasts.show("The name “{name}” is taken. All of a unit's visits go in one row.", kind: :error)
  }
}

// The field holds text, since one that holds a number only ever says "This isn't valid."
fn set_minutes(typed: Str) {
  minutes = read_minutes(typed) else {
    toasts.show("A step takes a whole number of minutes from 1 to 1,440.", kind: :error)
    return
  }

  plant.change(it => it.set_step_minutes(minutes))
}

// The last step's number goes when it does, so the focus is given to the nearest that's left.
fn remove_step(step: Step) {
  plant.change(it => it.remove_step(step))
  Window.focus("step-{min(step, study.recipe.step_count() - 1)}")
}

pub view Editor() {
  <section class="editor" aria-labelledby="paint-title">
    <hgroup>
      <h2 id="paint-title">"Paint one batch"</h2>
      <p>
        "Click or drag over the steps in which the batch needs each unit. Click a name to change it, "
        "or a step's number to repeat or remove that step."
      </p>
    </hgroup>
    <div class="sheet" style.--rows="{study.recipe.rows.size}">
      <div class="line heads">
        <span>"Step"</span>
        <div class="cells">
          for at, column in study.laid_out key at {
            match column {
              :work(step) => <StepMenu step={step}/>
              :pause(_) => <span class="paused"><Icon name={icons.pause}/></span>
            }
          }
        </div>
      </div>
      for index, row in study.recipe.rows key index { <GridRow index={index} row={row}/> }
      <WaitRow/>
    </div>
    <SizeButtons/>
  </section>
}

view StepMenu(step: Step) {
  live steps = study.recipe.step_count()

  <menus.Menu id="step-{step}" class="step" aria-label="Step {step + 1}">
    view label() { "{step + 1}" <Icon name={icons.chevron_down}/> }
    <menus.MenuItem
      disabled={@steps == max_steps}
      on.click={plant.change(it => it.repeat_step(step))}
    >
      <Icon name={icons.copy_plus}/>"Repeat step"
    </menus.MenuItem>
    <menus.MenuItem disabled={@steps == min_steps} on.click={remove_step(step)}>
      <Icon name={icons.trash_2}/>"Remove step"
    </menus.MenuItem>
  </menus.Menu>
}

view GridRow(index: Size, row: Row) {
  <div class="line">
    <input
      id="name-{index}"
      aria-label="Name of unit {index + 1}"
      maxlength={max_name_size}
      value={row.name}
      on.change={rename(index, value)}
    />
    <select
      class.several={row.count > 1}
      aria-label="Units of {row.name}"
      value={row.count}
      on.change={plant.change(it => it.set_count(index, value))}
    >
      for count in 1..=max_units { <option value="{count}">{words.units(count)}</option> }
    </select>
    <div class="cells">
      for at, column in study.laid_out key at {
        match column {
          :work(step) => <PaintCell cell={Cell { row: index, step }} row={row}/>
          :pause(_) => <span class="cell pause" class.held={study.pattern.uses(index, at)}></span>
        }
      }
      for clash in study.clashes.filter(clash => clash.row == index) key clash.early {
        <ClashLink clash={clash}/>
      }
    </div>
    <button
      class="ghost icon small remove"
      aria-label="Remove {row.name}"
      disabled={study.recipe.rows.size == 1}
      on.click={plant.change(it => it.remove_row(index))}
    >
      <Icon name={icons.x}/>
    </button>
  </div>
}

view PaintCell(cell: Cell, row: Row) {
  <button
    id="cell-{cell.row}-{cell.step}"
    class="plain cell"
    aria-label="{row.name}, step {cell.step + 1}"
    aria-pressed={row.steps.has(cell.step)}
    tabindex={if cell == @tab_stop { 0 } else { -1 }}
    on.focus={@cursor = cell}
    on.pointerdown={pointer.begin_drag(cell, event)}
    on.pointerenter={pointer.extend_drag(cell, event)}
    // An `on.pointermove` here would keep the pointer's events from every other cell.
    on.mousemove={pointer.extend_drag(cell, event)}
    on.pointerup={pointer.end_drag()}
    on.pointercancel={pointer.cancel_drag()}
    // A pointer's click has already been painted as a drag. A key's has no count.
    on.click={if event.click_count == 0 { plant.toggle(cell) }}
    on.keydown.left.prevent={move_cursor(cell, 0, -1)}
    on.keydown.right.prevent={move_cursor(cell, 0, 1)}
    on.keydown.up.prevent={move_cursor(cell, -1, 0)}
    on.keydown.down.prevent={move_cursor(cell, 1, 0)}
    on.keydown.escape={pointer.cancel_drag()}
  ></button>
}

// Each switch sits on the line between a step and the next.
view WaitRow() {
  <div class="line waits">
    <span>"Can wait here"</span>
    <div class="cells">
      for at, column in study.laid_out key at {
        <span>
          if column is :work(step) and study.recipe.waits.get(step) is some(wait) {
            <Hourglass step={step} can_wait={wait > 0}/>
          }
        </span>
      }
    </div>
  </div>
}

view Hourglass(step: Step, can_wait: Bool) {
  live has_tank = study.recipe.holder(step) == :tank
  live tip = if can_wait {
    "The material can wait after step {step + 1}, {study.recipe.holder(step).label.lower_ascii()}"
  } else {
    "The material can't wait after step {step + 1}"
  }

  <button
    class="plain wait"
    aria-label="Can wait after step {step + 1}"
    aria-pressed={can_wait}
    data-tip={@tip}
    on.click={plant.change(it => it.set_wait(step, if can_wait { 0 } else { 1 }))}
  >
    <Icon name={icons.hourglass}/>
  </button>
  if @has_tank { <small class="tank">"tank"</small> }
}

// Joins the middles of two cells that would collide.
view ClashLink(clash: Clash) {
  live cell_width = 100.0 / F64(study.laid_out.size)

  <span
    class="clash-link"
    aria-hidden="true"
    style.left="{(F64(clash.early) + 0.5) * @cell_width}%"
    style.width="{F64(clash.late - clash.early) * @cell_width}%"
  >
    <b>"{clash.late - clash.early}"</b>
  </span>
}

view SizeButtons() {
  live steps = study.recipe.step_count()

  <div class="row tools">
    <button
      class="small"
      disabled={study.recipe.rows.size == max_rows}
      on.click={plant.change(it => it.add_row())}
    >
      <Icon name={icons.plus}/>"Add a row"
    </button>
    <div class="row stepper">
      <button
        class="icon small"
        aria-label="Remove the last step"
        disabled={@steps == min_steps}
        on.click={plant.change(it => it.remove_step(it.step_count() - 1))}
      >
        <Icon name={icons.minus}/>
      </button>
      <span>"{@steps} steps"</span>
      <button
        class="icon small"
        aria-label="Add a step"
        disabled={@steps == max_steps}
        on.click={plant.change(it => it.add_step())}
      >
        <Icon name={icons.plus}/>
      </button>
    </div>
    <label class="minutes">
      "Minutes per step"
      <input
        id="minutes"
        inputmode="numeric"
        value="{study.recipe.step_minutes}"
        on.change={set_minutes(value)}
      />
    </label>
  </div>
}
