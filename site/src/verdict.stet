// Says whether the shaker can run the test, and by what margin.
import icons { Icon }
import ./bench
import ./wording

pub view Verdict() {
  <div
    class="verdict banner"
    class.good={bench.plan.verdict == :passed}
    class.bad={bench.plan.verdict == :failed}
    role="status"
  >
    match bench.plan.verdict {
      :passed => <Icon name={icons.circle_check}/>
      :failed => <Icon name={icons.circle_x}/>
      :unchecked => <Icon name={icons.circle_dashed}/>
    }
    <div>
      <h2>{wording.headline(bench.plan.verdict, bench.is_dipped)}</h2>
      <p>{wording.explanation(bench.plan)}</p>
    </div>
  </div>
}
