// The device's resonant parts, and what each of them will feel.
import icons { Icon }
import ../bench
import ./part_card { PartCard }

pub view PartsPanel() {
  <section class="panel parts" aria-label="Resonant parts" tabindex="-1">
    <header>
      <h2>"What the parts will feel"</h2>
      <button on.click={add_part()}><Icon name={icons.plus}/>"Add a part"</button>
    </header>
    if bench.setup.parts.is_empty() {
      <p class="muted">
        "Add a part with its resonant frequency, to see how hard it will be shaken."
      </p>
    } else {
      <ul>
        for part in bench.setup.parts { <PartCard part={part}/> }
      </ul>
    }
  </section>
}

fn add_part() {
  id = bench.setup.free_part_id()
  bench.change(setup => setup.add_part())
  Window.focus("part-name-{id}")
}
