// The request for approval that goes to the customer, as one HTML file that needs no other.
import markup
import ../axes/summary
import ../rules/assessment { Assessment }
import ../rules/campaign { Campaign }
import ../rules/digits { plain }
import ../rules/shaker { Limit }
import ./axis_section { limit_text }
import ./blocks { figure_cell, name_cell, words_cell }

const style: Html = embed "style.html"

const signing: Html =
  "<div class='signing'><span>Approved by</span><span>Signature</span><span>Date</span></div>"

pub fn document(assessment: Assessment) -> Html {
  Assessment { campaign, plans } = assessment
  axes = List.filled_by(plans.size, at => axis_section.of(campaign.axes[at].name, plans[at]))
  place_to_sign: Html = if assessment.departures() > 0 { signing } else { "" }
  """
    <!doctype html>
    <html lang="en">
    <head>
    <meta charset="utf-8">
    <meta name="viewport" content="width=device-width, initial-scale=1">
    <title>{campaign.title}</title>
    {style}
    </head>
    <body>
    <header><p class="kind">Random vibration test plan</p><h1>{campaign.title}</h1></header>
    {overview(assessment)}
    {shared_entries(campaign)}
    {axes}
    <footer><h2>{conclusion(assessment)}</h2>{place_to_sign}</footer>
    </body>
    </html>
    """
}

const no_departures = "No departures from the original."

fn conclusion(assessment: Assessment) -> Text {
  spec to_approve = assessment.dips_in_use() + assessment.plans.count(plan => plan.is_moved())
  claim (result == no_departures)
    == (every plan in assessment.plans { not plan.is_dipped and not plan.is_moved() })
  claim result == no_departures or result == "Departures for approval: {to_approve}"

  // No customer is told that their profile is run unchanged when it isn't.
  claim if result == no_departures {
    every index, axis in assessment.campaign.axes {
      identical(assessment.plans[index].tested, axis.profile)
    }
  }

  count = assessment.departures()
  if count == 0 { no_departures } else { "Departures for approval: {count}" }
}

fn overview(assessment: Assessment) -> Html {
  headings: List<Text> = [
    "Axis", "Duration", "As tested", "Verdict", "Shaken too hard", "Dips in use",
  ]
  rows: List<List<Html>> = summary.rows(assessment).map(row => [
    name_cell(row.name),
    figure_cell(row.duration),
    figure_cell(row.level),
    words_cell(row.verdict, is_bad: row.has_failed),
    name_cell(row.at_risk),
    figure_cell("{row.dips}"),
  ])

  """
    <section>
    <h2>Overview</h2>
    <p class="verdict {assessment.verdict()}">{summary.headline(assessment)}</p>
    {blocks.table("overview", headings, rows)}
    {blocks.paragraph(summary.total(assessment))}
    </section>
    """
}

fn shared_entries(campaign: Campaign) -> Html {
  entries: List<(Text, Text)> = [
    ("Device", "{plain(campaign.device)} kg"),
    ("Armature", "{plain(campaign.shaker.armature)} kg"),
    ("Peaks", "{plain(campaign.sigma)} σ"),
    ("Deepest dip allowed", "{campaign.deepest_dip} dB"),
  ]
  limits = Limit.all.map(it => (Text(it.label), limit_text(campaign.shaker.allowed(it), it.unit)))
  """
    <section>
    <h2>Shared by every axis</h2>
    {blocks.entries(entries)}
    <h3>The shaker's limits</h3>
    {blocks.entries(limits)}
    </section>
    """
}
