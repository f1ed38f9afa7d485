// All that the report says about one axis.
import markup
import ../dips/listing { Column }
import ../rules/digits { plain }
import ../rules/plan { Plan }
import ../rules/rounding
import ../rules/segment { hertz_text }
import ../rules/setup { Setup }
import ../rules/shaker { Check, Positive }
import ../wording { needed_text }
import ./blocks { figure_cell, name_cell, words_cell }
import ./figure

pub fn of(name: Str, plan: Plan) -> Html {
  """
    <section class="axis">
    <h2 class="typed">Axis: {name}</h2>
    <p class="verdict {plan.verdict}">{wording.headline(plan.verdict, plan.is_dipped)}</p>
    <p>{explanation(plan)}</p>
    {masses(plan.setup)}
    <h3>Demands on the shaker</h3>
    {demands(plan.checks)}
    <h3>Profile</h3>
    {figure.of(plan)}
    {moves(plan)}
    <h3>What the parts feel</h3>
    {parts(plan)}
    <h3>Proposed dips</h3>
    {dips(plan)}
    <h3>Breakpoints as exported</h3>
    {blocks.paragraph(if plan.setup.uses_whole_hertz { rounding.notice } else { none })}
    {breakpoints(plan)}
    </section>
    """
}

pub fn limit_text(allowed: Positive?, unit: Str) -> Text {
  if allowed is some(most) { "{plain(most)} {unit}" } else { "Not given" }
}

// With no limits the page asks for one, which isn't for the customer to do.
fn explanation(plan: Plan) -> Text {
  if plan.verdict == :unchecked { return "None of the shaker's limits is given." }
  wording.explanation(plan).replace("\n", " ")
}

fn masses(setup: Setup) -> Html {
  blocks.entries([
    ("Device", "{plain(setup.load.device)} kg"),
    ("Fixture", "{plain(setup.load.fixture)} kg"),
    ("Slip table", "{plain(setup.load.slip_table)} kg"),
    ("Armature", "{plain(setup.shaker.armature)} kg"),
  ])
}

fn demands(checks: [Check]) -> Html {
  rows: List<List<Html>> = checks.map(check => [
    words_cell(check.limit.label),
    figure_cell(needed_text(check)),
    figure_cell(limit_text(check.allowed, check.limit.unit)),
    result_cell(check.allowed, check.is_met(), "Met", "Past the limit"),
  ])

  blocks.table("demands", ["Demand", "Needed", "Limit", "Result"], rows)
}

fn moves(plan: Plan) -> Html {
  if not plan.is_moved() { return "" }
  rows: List<List<Html>> = plan.moves().map(((entered, rounded)) => [
    figure_cell("{hertz_text(entered)} Hz"),
    figure_cell("{hertz_text(rounded)} Hz"),
  ])

  change = listing.change_in_total(plan.setup.profile, plan.proposal.undipped)
  """
    <h3>Rounding to whole hertz</h3>
    {blocks.table("moves", ["As entered", "As rounded"], rows)}
    <p>Without dips, rounding takes the axis {change}.</p>
    <p>In the tables below, the original is the rounded profile.</p>
    """
}

fn parts(plan: Plan) -> Html {
  if plan.setup.parts.is_empty() { return "<p>No resonant parts are given.</p>" }
  rows: List<List<Html>> = plan.setup.parts.map(part => [
    name_cell(part.name),
    figure_cell("{hertz_text(part.hertz)} Hz"),
    figure_cell(plain(part.quality)),
    figure_cell("{digits.figure(part.response(plan.tested))} g rms"),
    figure_cell(limit_text(part.tolerates, "g rms")),
    result_cell(part.tolerates, not plan.at_risk.has(part), "Within tolerance", "Shaken too hard"),
  ])

  blocks.table("parts", ["Part", "Resonance", "Q", "Feels", "Tolerates", "Result"], rows)
}

fn result_cell(allowed: Positive?, is_met: Bool, if_met: Str, if_not: Str) -> Html {
  if allowed is none { return words_cell("Not checked") }
  words_cell(if is_met { if_met } else { if_not }, is_bad: not is_met)
}

fn breakpoints(plan: Plan) -> Html {
  sheet = plan.sheet() catch obstacle { return "<p class='failed'>{obstacle.sentence()}</p>" }
  rows = sheet.rows.map(cells => List.filled_by(cells.size, column => {
    if sheet.headings[column] == "Reason" {
      name_cell(cells[column])
    } else {
      figure_cell(cells[column])
    }
  }))

  blocks.table("breakpoints", sheet.headings, rows)
}

fn dips(plan: Plan) -> Html {
  if plan.proposal.dips.is_empty() { return "<p>None is proposed.</p>" }
  headings = Column.all.map(column => Text(column.heading)) + ["Status"]
  status: Html = if plan.is_dipped {
    "<td><strong>In use</strong></td>"
  } else {
    "<td>Not in use</td>"
  }

  rows = listing.rows(plan.proposal).map(row => {
    cells = Column.all.map(column => {
      if column == :part { name_cell(row.text(column)) } else { figure_cell(row.text(column)) }
    })

    cells + [status]
  })

  goes = if plan.is_dipped { "goes" } else { "would go" }
  """
    {blocks.table("dips", headings, rows)}
    <p>With its dips, the axis {goes} {listing.cost(plan.proposal)}.</p>
    """
}
