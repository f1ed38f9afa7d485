// Says whether the shaker can run the test, and by what margin.
import icons { Icon }
import unicode
import ./bench
import ./rules/plan { Plan }
import ./rules/shaker

pub view Verdict() {
  <div
    class="verdict banner"
    class.good={bench.plan.verdict == :passed}
    class.bad={bench.plan.verdict == :failed}
    role="status"
  >
    match bench.plan.verdict {
      :passed => <Icon name={icons.circle_check}/>
      :failed => <Icon name={icons.circle_x}/>
      :unchecked => <Icon name={icons.circle_dashed}/>
    }
    <div>
      <h2>{headline(bench.plan.verdict, bench.is_dipped)}</h2>
      <p>{explanation(bench.plan)}</p>
    </div>
  </div>
}

pub table headline(verdict: shaker.Verdict, is_dipped: Bool) -> Str {
  :passed    | false => "The shaker can run it"
  :passed    | true  => "The shaker can run it, with dips"
  :failed    | false => "The shaker can't run it"
  :failed    | true  => "The shaker can't run it, even with dips"
  :unchecked | _     => "Not checked yet"
}

pub fn explanation(plan: Plan) -> Text {
  match plan.advice {
    :spare(limit, gain) => "{finding(plan)}\n{limit.label} has {gain} dB to spare."
    :lower(cut) => "{finding(plan)}\nIt would fit {cut} dB lower."
    :only_with_dips => "{finding(plan)}\nIt fits only with the dips."
    :nothing => finding(plan)
  }
}

fn finding(plan: Plan) -> Text {
  entered = plan.checks.count(check => check.allowed is not none)
  match plan.verdict {
    :unchecked => "Enter at least one of the shaker's limits."
    :passed if entered == plan.checks.size => "All {entered} limits are met."
    :passed => "Every limit that's entered is met ({entered} of {plan.checks.size})."
    :failed => {
      names = plan.broken().map(limit => unicode.lower(limit.label))
      "Past the limit: {names.join(", ")}."
    }
  }
}
