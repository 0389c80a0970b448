// The recipe that's saved in the browser. Each change to it can be undone.
import storage
import extra/undo
import widgets/dialog
import ./examples { Example }
import ./rules/recipe { Cell, Pauses, Recipe }

var history = undo.History<Recipe>.new()

live store = storage.slot("recipe", Example.polyester.recipe(), on.outside_change: @history.clear())

// The views show `study.recipe`, which also has any drag that's under way.
pub live saved_recipe = @store.value
pub live is_unreadable = @store.is_unreadable
pub live can_undo = @history.can_undo()
pub live can_redo = @history.can_redo()

// Another tab may have saved without this one hearing of it yet, so whatever saves starts from
// here.
fn newest() -> Recipe {
  @store.read_again()
  @store.value
}

// Makes a change as one step of Undo.
pub fn change(make_change: fn(edit Recipe)) {
  before = newest()
  var next = copy before
  make_change(edit next)
  if next == before { return }
  @history.record(before)
  @store.set(next)
}

// Undo doesn't outlast a reload, so this asks before it replaces anything but an example.
pub action open(opened: Recipe, question: Text) {
  queue if running

  current = newest()
  has_own_work = not Example.all.any(example => example.recipe() == current)
  if has_own_work and opened != current {
    detail = "It will replace the batch that you've painted."
    if not await dialog.confirm(question, detail: detail, accept: "Open it") { return }
  }

  change(it => it = copy opened)
}

pub fn use_pauses(pauses: Pauses) { change(it => it.use_pauses(pauses)) }

pub fn undo() {
  var earlier = newest()
  if @history.undo(edit earlier) { @store.set(earlier) }
}

pub fn redo() {
  var later = newest()
  if @history.redo(edit later) { @store.set(later) }
}

pub fn toggle(cell: Cell) { change(it => it.paint(cell, cell, not it.is_painted(cell))) }
