// All that the report says about one axis.
import markup
import ../dips/listing
import ../rules/digits { plain }
import ../rules/plan { Plan }
import ../rules/shaker { Positive }
import ./blocks { figure_cell, name_cell }

pub fn of(name: Str, plan: Plan) -> Html {
  """
    <section class="axis">
    <h2 class="typed">Axis: {name}</h2>
    <h3>Proposed dips</h3>
    {dips(plan)}
    </section>
    """
}

pub fn limit_text(allowed: Positive?, unit: Str) -> Text {
  if allowed is some(most) { "{plain(most)} {unit}" } else { "Not given" }
}

fn dips(plan: Plan) -> Html {
  if plan.proposal.departures.is_empty() { return "<p>None is proposed.</p>" }
  headings: List<Text> = [
    "Protects", "Band", "Width", "Below original", "Power lost", "Part feels", "Status",
  ]
  status: Html = if plan.is_dipped {
    "<td><strong>In use</strong></td>"
  } else {
    "<td>Not in use</td>"
  }

  rows = listing.rows(plan.proposal).map(row => {
    figures = ["from", "width", "depth", "removed", "after"].map(it => figure_cell(row.text(it)))
    [name_cell(row.part)] + figures + [status]
  })

  goes = if plan.is_dipped { "goes" } else { "would go" }
  """
    {blocks.table("dips", headings, rows)}
    <p>With its dips, the axis {goes} {listing.cost(plan.proposal)}.</p>
    """
}
