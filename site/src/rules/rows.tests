// Whether a line that has commas between its cells is possibly, likely and surely a row.
fn signs(line: Str) -> (Bool, Bool, Bool) {
  cells = line.split(',').list().map(cell => Text(cell))
  columns = Columns { frequency: 0, level: 1, is_metric: false }
  (is_possible(cells, columns), is_likely(cells, columns), is_sure(cells))
}

test signs {
  "20,0.01"       => (true, true, true)
  "l0,0.01"       => (true, true, false)
  "20-80 Hz,PSD"  => (true, false, false)
  "20;0.01"       => (true, false, false)
  "Start,20,0.01" => (false, false, true)
  "Grms,6.06"     => (false, false, false)
}
