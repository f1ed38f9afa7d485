// The name and the duration of the axis on show.
import widgets/toasts
import ../bench
import ../number_field { NumberField }
import ../rules/axis { Minutes, least_minutes, longest_name, most_minutes }
import ../rules/campaign { NameRefusal }

pub view AxisFields() {
  // The field holds plain text, so that whatever is typed reaches `rename` and gets its answer.
  live name: Text = bench.campaign.axes[bench.shown_index].name
  live minutes = bench.campaign.axes[bench.shown_index].minutes

  <div class="axis-fields">
    <label class="inline-field">
      "Axis name" <input autocomplete="off" value={@name} on.change={rename(value)}/>
    </label>
    <label class="inline-field">
      "Duration"
      <NumberField
        name="Duration"
        number={@minutes}
        least={least_minutes}
        most={most_minutes}
        unit="min"
        blank="none"
        on.enter={set_minutes(value)}
        on.clear={set_minutes(none)}
      />
    </label>
  </div>
}

fn rename(typed: Str) {
  bench.change_campaign(campaign => campaign.rename(bench.shown_index, typed) catch refusal {
    toasts.show("An axis's name {demand(refusal)}, so it wasn't changed.", kind: :warning)
  })
}

fn demand(refusal: NameRefusal) -> Text {
  match refusal {
    :wrong_length => "has to have 1 to {longest_name} characters"
    :taken => "has to differ from the others in more than capitals"
  }
}

fn set_minutes(minutes: Minutes?) {
  bench.change_campaign(campaign => campaign.set_minutes(bench.shown_index, minutes))
}
