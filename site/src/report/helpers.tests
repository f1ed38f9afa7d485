import html
import test_tabs { BrowserTab }

// Downloads the report, and returns the file.
pub fn report_from(tab: BrowserTab) -> Text {
  tab.click("Report")
  tab.downloads().last()?.text() else panic("nothing was downloaded")
}

// The text of a report as someone would read it: a line for each block, with " | " between cells.
pub fn lines_of(file: Str) -> List<Text> {
  var lines = List<Text>(), line = ""
  for token in html.tokens(file.cut_text("<body>").1 else panic("it has no body")) {
    match token {
      :text(text) => line.add(text.replace("\n", ""))
      :end(tag) if tag is "td" | "th" | "dt" | "span" => line.add(" | ")
      :end(tag) if tag is "tr" | "dd" | "p" | "h1" | "h2" | "h3" | "div" | "text" | "li" => {
        if not line.is_empty() { lines.push(line.strip_suffix(" | ") else line) }
        line = ""
      }
      else => {}
    }
  }

  lines
}

// The lines that come after the heading `from`, up to the first that starts with one of `ends`.
pub fn between(lines: [Text], from: Str, ends: [Str]) -> List<Text> {
  rest = lines[(lines.find(from) else panic("there's no {from}")) + 1..]
  rest[..rest.find_where(line => ends.any(end => line.starts_with(end))) else rest.size]
}

pub fn axis_in(lines: [Text], name: Str) -> List<Text> {
  between(lines, "Axis: {name}", ["Axis: ", "Departures for", "No departures"])
}

// An axis's exported table, as the lines of a CSV file.
pub fn table_in(lines: [Text]) -> List<Text> {
  between(lines, "Breakpoints as exported", []).map(line => line.replace(" | ", ","))
}

pub fn dips_in(lines: [Text]) -> List<Text> {
  lines.filter(line => line.ends_with("| In use") or line.ends_with("| Not in use"))
}
