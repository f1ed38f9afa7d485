// What the page and the report both say of an axis's verdict and demands. The report is written
// from plans alone, so nothing here reads the page's state.
import unicode
import ./rules/digits
import ./rules/plan { Plan }
import ./rules/shaker { Check, Verdict }

pub table headline(verdict: Verdict, is_dipped: Bool) -> Str {
  :passed    | false => "The shaker can run it"
  :passed    | true  => "The shaker can run it, with dips"
  :failed    | false => "The shaker can't run it"
  :failed    | true  => "The shaker can't run it, even with dips"
  :unchecked | _     => "Not checked yet"
}

pub fn explanation(plan: Plan) -> Text {
  match plan.advice {
    :spare(limit, gain) => "{finding(plan)}\n{limit.label} has {gain} dB to spare."
    :lower(cut) => "{finding(plan)}\nIt would fit {cut} dB lower."
    :only_with_dips => "{finding(plan)}\nIt fits only with the dips."
    :nothing => finding(plan)
  }
}

fn finding(plan: Plan) -> Text {
  entered = plan.checks.count(check => check.allowed is not none)
  match plan.verdict {
    :unchecked => "Enter at least one of the shaker's limits."
    :passed if entered == plan.checks.size => "All {entered} limits are met."
    :passed => "Every limit that's entered is met ({entered} of {plan.checks.size})."
    :failed => {
      names = plan.broken().map(limit => unicode.lower(limit.label))
      "Past the limit: {names.join(", ")}."
    }
  }
}

// The totals are estimates, and the rest are just as they were entered.
pub fn needed_text(check: Check) -> Text {
  number = if check.limit.follows_level() {
    digits.figure(check.needed)
  } else {
    digits.plain(check.needed)
  }

  "{number} {check.limit.unit}"
}
