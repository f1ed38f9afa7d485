// A tab for each axis, and the buttons that add and remove one.
import icons { Icon }
import widgets/tabs
import ../bench
import ../entry
import ../rules/campaign { most_axes }

pub view AxisTabs() {
  live ids = bench.campaign.axes.map(axis => axis.id)

  <div class="axis-tabs">
    <tabs.Tabs
      id="axes"
      class="tabs"
      aria-label="Axes"
      items={@ids}
      selected={bench.shown_id}
      on.select={await select(value)}
    >
      view label(id) { <Label id={id}/> }
    </tabs.Tabs>
    <button class="ghost" disabled={@ids.size == most_axes} on.click={await add()}>
      <Icon name={icons.plus}/>"Add an axis"
    </button>
    <button class="ghost" disabled={@ids.size == 1} on.click={await remove()}>
      <Icon name={icons.trash_2}/>"Remove this axis"
    </button>
  </div>
}

view Label(id: Int) {
  // A tab can be drawn once more after its axis has gone.
  index = bench.campaign.axes.find_where(axis => axis.id == id) else return
  name = bench.campaign.axes[index].name

  <span class="name" title={name}>{name}</span>
  if bench.assessment.plans[index].verdict == :failed {
    <span class="mark" role="img" aria-label="(can't be run)"><Icon name={icons.circle_x}/></span>
  }
}

fn select(id: Int) {
  await entry.finish()
  bench.choose(id)
}

fn add() {
  await entry.finish()
  bench.change_campaign(campaign => _ = campaign.add(bench.shown_index))
}

fn remove() {
  await entry.finish()
  bench.change_campaign(campaign => _ = campaign.remove(bench.shown_index))
}
