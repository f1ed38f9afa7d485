// The page's state: the test that's saved in the browser, and all that follows from it.
import storage
import extra/undo
import ./rules/campaign { Campaign }
import ./rules/plan { Plan }
import ./rules/presets
import ./rules/setup { Setup }

live store =
  storage.slot("setup", Campaign.of(presets.first_visit()), on.outside_change: start_afresh())

var history = undo.History<Campaign>.new()

pub live can_undo = @history.can_undo()
pub live can_redo = @history.can_redo()

// A change that's shown but not yet kept, such as a drag.
var draft: Setup? = none

pub live has_draft = @draft is not none
pub live setup = @draft else @store.value.setup(0)

pub live plan = Plan(@setup)

// A view that reads just one of these is drawn again only when that one changes.
pub live proposal = @plan.proposal
pub live is_dipped = @plan.is_dipped
pub live tested = @plan.tested
pub live checks = @plan.checks

// A change is made to what's on show, so one that comes in the middle of a drag keeps the drag too.
pub fn change(make_change: fn(edit Setup)) {
  var next = copy @setup
  make_change(edit next)
  keep(next)
}

pub fn show_draft(next: Setup) { @draft = next }
pub fn drop_draft() { @draft = none }

pub fn keep_draft() {
  if @draft is some(next) { keep(copy next) }
}

fn keep(changed: Setup) {
  var next = copy @store.value
  next.set_setup(0, changed)
  @draft = none
  if next == @store.value { return }
  @history.record(@store.value)
  @store.set(next)
}

// In the middle of a drag, the drag is the step that's taken back.
pub fn step_back() {
  if @has_draft { return drop_draft() }
  var earlier = copy @store.value
  if @history.undo(edit earlier) { @store.set(earlier) }
}

pub fn step_forward() {
  if @has_draft { return }
  var later = copy @store.value
  if @history.redo(edit later) { @store.set(later) }
}

// After another tab has saved, neither a drag nor Undo here may erase its work.
fn start_afresh() {
  @draft = none
  @history.clear()
}
