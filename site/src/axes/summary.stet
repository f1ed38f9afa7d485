// What the overview says, on the page and in the report.
import fields
import ../rules/assessment { Assessment }
import ../rules/digits
import ../wording

pub data Row {
  id: Int,
  name: Text,
  duration: Text,
  level: Text,
  verdict: Text,
  has_failed: Bool,
  at_risk: Text,
  dips: Size,
}

pub Row is fields.Fields

pub fn rows(assessment: Assessment) -> List<Row> {
  List.filled_by(assessment.plans.size, index => {
    (axis, plan) = (assessment.campaign.axes[index], assessment.plans[index])
    Row {
      id: axis.id,
      name: axis.name,
      duration: axis.minutes.map(it => duration(it)) else "Not given",
      level: "{digits.figure(plan.acceleration())} g rms",
      verdict: wording.headline(plan.verdict, plan.is_dipped),
      has_failed: plan.verdict == :failed,
      at_risk: if plan.at_risk.is_empty() {
        "None"
      } else {
        plan.at_risk.map(it => it.name).join(", ")
      },
      dips: plan.dips_in_use(),
    }
  })
}

pub fn headline(assessment: Assessment) -> Text {
  match assessment.verdict() {
    :unchecked => "Not checked yet"
    :failed => {
      names = assessment.failing().map(index => assessment.campaign.axes[index].name)
      "The shaker can't run {names.join(", ")}"
    }
    :passed if assessment.dips_in_use() > 0 => "The shaker can run every axis, with dips"
    :passed => "The shaker can run every axis"
  }
}

pub fn total(assessment: Assessment) -> Text? {
  "Total duration: {duration(try assessment.campaign.total_minutes())}"
}

fn duration(minutes: F64) -> Text {
  if minutes == 1.0 { "1 minute" } else { "{digits.plain(minutes)} minutes" }
}
