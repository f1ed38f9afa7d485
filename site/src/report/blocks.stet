// The tables and lists that the report is made of. Html escapes whatever text is put in it.
import markup

pub fn table(class: Literal, headings: [Text], rows: [List<Html>]) -> Html {
  top: List<Html> = headings.map(heading => "<th>{heading}</th>")
  body: List<Html> = rows.map(cells => "<tr>{cells}</tr>\n")
  "<table class='{class}'><thead><tr>{top}</tr></thead>\n<tbody>{body}</tbody></table>\n"
}

// A figure stays on one line, words may wrap, and a name keeps its spaces and wraps anywhere.
pub fn figure_cell(text: Str) -> Html { "<td>{text}</td>" }
pub fn name_cell(text: Str) -> Html { "<td class='typed'>{text}</td>" }

pub fn words_cell(text: Str, is_bad: Bool = false) -> Html {
  if is_bad { "<td class='words failed'>{text}</td>" } else { "<td class='words'>{text}</td>" }
}

pub fn entries(pairs: [(Text, Text)]) -> Html {
  items: List<Html> = pairs.map(((label, value)) => "<div><dt>{label}</dt><dd>{value}</dd></div>")
  "<dl>{items}</dl>\n"
}

pub fn paragraph(text: Str?) -> Html {
  if text is some(words) { "<p>{words}</p>\n" } else { "" }
}
