// The page's state: the setup that's saved in the browser, and all that follows from it.
import storage
import extra/undo
import ./rules/presets
import ./rules/proposal { propose }
import ./rules/setup { Setup }
import ./rules/shaker { Limit }

live store = storage.slot("setup", presets.first_visit(), on.outside_change: start_afresh())

var history = undo.History<Setup>.new()

pub live can_undo = @history.can_undo()
pub live can_redo = @history.can_redo()

// A change that's shown but not yet kept, such as a drag.
var draft: Setup? = none

pub live has_draft = @draft is not none
pub live setup = @draft else @store.value

pub live proposal = propose(@setup.profile, @setup.parts, @setup.deepest_dip)
pub live is_dipped = @setup.uses_dips and not @proposal.departures.is_empty()

// The profile that's judged and exported.
pub live tested = if @is_dipped { @proposal.dipped } else { @proposal.original }

live demand = @setup.shaker.demand(@tested, @setup.load, @setup.sigma)
pub live checks = Limit.all.map(limit => @setup.shaker.check(@demand, limit))
pub live verdict = @setup.shaker.judge(@demand)

live original_demand = @setup.shaker.demand(@setup.profile, @setup.load, @setup.sigma)
pub live original_checks = Limit.all.map(limit => @setup.shaker.check(@original_demand, limit))

pub fn change(make_change: fn(edit Setup)) {
  var next = copy @store.value
  make_change(edit next)
  keep(next)
}

pub fn show_draft(next: Setup) { @draft = next }
pub fn drop_draft() { @draft = none }

pub fn keep_draft() {
  if @draft is some(next) { keep(copy next) }
}

fn keep(next: Setup) {
  @draft = none
  if next == @store.value { return }
  @history.record(@store.value)
  @store.set(next)
}

// In the middle of a drag, the drag is the step that's taken back.
pub fn step_back() {
  if @has_draft { return drop_draft() }
  var earlier = copy @store.value
  if @history.undo(edit earlier) { @store.set(earlier) }
}

pub fn step_forward() {
  if @has_draft { return }
  var later = copy @store.value
  if @history.redo(edit later) { @store.set(later) }
}

// After another tab has saved, neither a drag nor Undo here may erase its work.
fn start_afresh() {
  @draft = none
  @history.clear()
}
