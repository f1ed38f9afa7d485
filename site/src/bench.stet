// The page's state: the test that's saved in the browser, the axis on show, and all that follows.
import storage
import extra/undo
import widgets/toasts
import ./rules/adding
import ./rules/assessment { Assessment }
import ./rules/campaign { Campaign }
import ./rules/presets
import ./rules/segment { Hertz }
import ./rules/setup { Setup }

live store = storage.slot("setup", presets.example(), on.outside_change: start_afresh())

var history = undo.History<Campaign>.new()

pub live can_undo = @history.can_undo()
pub live can_redo = @history.can_redo()

// Another browser tab can remove the axis that was chosen, and then the first is shown.
var chosen_id = @store.value.axes[0].id
pub live shown_index: Size = @store.value.axes.find_where(axis => axis.id == @chosen_id) else 0
pub live shown_id = @store.value.axes[@shown_index].id

// A change to the axis on show that isn't kept yet, such as a drag.
var draft: Setup? = none

pub live has_draft = @draft is not none
pub live setup = @draft else @store.value.setup(@shown_index)
pub live campaign = if @draft is some(draft) { with_setup(draft) } else { @store.value }
pub live has_several_axes = @store.value.axes.size > 1

// What the panels call the thing that their figures are for.
pub live subject = if @has_several_axes { "axis" } else { "test" }

// What was on show before the latest change. Its plans are reused for the axes that are as they
// were.
var previous = Assessment(@store.value)

pub live assessment = @previous.revised(@campaign)
pub live plan = @assessment.plans[@shown_index]

// A view that reads just one of these is drawn again only when that one changes.
pub live proposal = @plan.proposal
pub live is_dipped = @plan.is_dipped
pub live tested = @plan.tested
pub live checks = @plan.checks

fn with_setup(changed: Setup) -> Campaign {
  var next = copy @store.value
  next.set_setup(@shown_index, changed)
  next
}

// A change is made to what's on show, so one that comes in the middle of a drag keeps the drag too.
pub fn change(make_change: fn(edit Setup)) {
  var next = copy @setup
  make_change(edit next)
  keep(with_setup(next))
}

// The same for a change to the list of axes, or to anything else that isn't in a Setup.
pub fn change_campaign(make_change: fn(edit Campaign)) {
  var next = copy @campaign
  make_change(edit next)
  keep(next)
}

pub fn show_draft(next: Setup) {
  @previous = @assessment
  @draft = next
}

// Drafts one more breakpoint on the axis on show, and returns its index, or else says why not.
pub fn draft_breakpoint(near: Hertz) -> Size? {
  (next, index) = adding.add(@assessment, @shown_index, near) catch refusal {
    toasts.show(refusal.sentence(), kind: :warning, duration: 10s)
    return none
  }

  @draft = next.campaign.setup(@shown_index)
  @previous = next
  index
}

pub fn drop_draft() { @draft = none }
pub fn keep_draft() { keep(copy @campaign) }

pub fn choose(id: Int) {
  keep_draft()
  @chosen_id = id
}

fn keep(next: Campaign) {
  if next == @store.value { return drop_draft() }
  @history.record(@store.value)
  go_to(next)
}

fn go_to(next: Campaign) {
  @previous = @assessment
  @chosen_id = next.axes[next.to_show_after(@campaign, @shown_index)].id
  @draft = none
  @store.set(next)
}

// In the middle of a drag, the drag is the step that's taken back.
pub fn step_back() {
  if @has_draft { return drop_draft() }
  var earlier = copy @store.value
  if @history.undo(edit earlier) { go_to(earlier) }
}

pub fn step_forward() {
  if @has_draft { return }
  var later = copy @store.value
  if @history.redo(edit later) { go_to(later) }
}

// After another tab has saved, neither a drag nor Undo here may erase its work.
fn start_afresh() {
  @draft = none
  @chosen_id = @shown_id
  @history.clear()
}
