// Says whether the shaker can run the test, and by what margin.
import icons { Icon }
import unicode
import ./bench
import ./rules/plan { Plan }
import ./rules/shaker { Check, Headroom }

pub view Verdict() {
  <div
    class="verdict banner"
    class.good={bench.plan.verdict == :passed}
    class.bad={bench.plan.verdict == :failed}
    role="status"
  >
    match bench.plan.verdict {
      :passed => <Icon name={icons.circle_check}/>
      :failed => <Icon name={icons.circle_x}/>
      :unchecked => <Icon name={icons.circle_dashed}/>
    }
    <div>
      <h2>{headline(bench.plan.verdict, bench.is_dipped)}</h2>
      <p>{explanation(bench.plan, bench.original_checks)}</p>
    </div>
  </div>
}

table headline(verdict: shaker.Verdict, is_dipped: Bool) -> Str {
  :passed    | false => "The shaker can run it"
  :passed    | true  => "The shaker can run it, with dips"
  :failed    | false => "The shaker can't run it"
  :failed    | true  => "The shaker can't run it, even with dips"
  :unchecked | _     => "Not checked yet"
}

// A figure in dB is always the original's. Dips are proposed afresh at each level, and may shrink
// or go, but they never add to a demand. So where the original fits, the test does, with dips or
// without.
fn explanation(plan: Plan, original_checks: [Check]) -> Text {
  checks = plan.checks
  entered = checks.count(check => check.allowed is not none)
  broken = plan.broken()
  room = shaker.headroom(original_checks)
  match plan.verdict {
    :unchecked => "Enter at least one of the shaker's limits."
    :passed => {
      met = if entered == checks.size {
        "All {entered} limits are met."
      } else {
        "Every limit that's entered is met ({entered} of {checks.size})."
      }

      if original_checks.any(check => not check.is_met()) {
        return "{met}\nIt fits only with the dips."
      }

      if room is some(spare) { "{met}\n{spare_room(spare)}" } else { met }
    }
    :failed => {
      names = "Past the limit: {broken.map(limit => unicode.lower(limit.label)).join(", ")}."
      is_only_too_strong = broken.all(limit => limit.follows_level())
      if is_only_too_strong and room is some(lack) {
        "{names}\n{missing_room(lack)}"
      } else {
        names
      }
    }
  }
}

// Both of these round toward the safe side, so that following the advice passes.
fn spare_room(room: Headroom) -> Text {
  gain = (room.gain_db.abs() * 10.0).floor() / 10.0
  "{room.limit.label} has {gain.to_fixed(1)} dB to spare."
}

fn missing_room(room: Headroom) -> Text {
  cut = (room.gain_db.abs() * 10.0).ceil() / 10.0
  "It would fit {cut.to_fixed(1)} dB lower."
}
