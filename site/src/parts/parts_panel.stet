// The device's resonant parts, and what each of them will feel.
import icons { Icon }
import ../bench
import ./part_card { PartCard }

pub view PartsPanel() {
  var is_playing = false
  var elapsed = 0

  task play {
    run while @is_playing

    loop {
      await sleep(33ms)
      @elapsed += 1
    }
  }

  <section class="panel parts" aria-label="Resonant parts" tabindex="-1">
    <header>
      <h2>"What the parts will feel"</h2>
      <div class="row">
        if not bench.setup.parts.is_empty() {
          <button class="ghost" on.click={@is_playing = not @is_playing}>
            <Icon name={if @is_playing { icons.pause } else { icons.play }}/>
            if @is_playing { "Pause" } else { "Play in slow motion" }
          </button>
        }
        <button on.click={add_part()}><Icon name={icons.plus}/>"Add a part"</button>
      </div>
    </header>
    if bench.setup.parts.is_empty() {
      <p class="muted">
        "Add a part with its resonant frequency, to see how hard it will be shaken."
      </p>
    } else {
      <ul>
        for part in bench.setup.parts { <PartCard part={part} elapsed={@elapsed}/> }
      </ul>
    }
  </section>
}

fn add_part() {
  id = bench.setup.free_part_id()
  bench.change(setup => setup.add_part())
  Window.focus("part-name-{id}")
}
