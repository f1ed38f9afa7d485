// The test's title, which heads its report.
import unicode
import ./bench
import ./rules/campaign { untitled }

pub view TitleField() {
  live title = bench.campaign.title

  <input aria-label="Test title" autocomplete="off" value={@title} on.change={set_title(value)}/>
}

fn set_title(typed: Str) {
  trimmed = unicode.trim(typed)
  bench.change_campaign(it => it.title = if trimmed.is_empty() { untitled } else { trimmed })
}
