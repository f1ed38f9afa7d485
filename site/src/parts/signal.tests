import ../rules/helpers { is_close, navmat, part_at }

fn root_mean_square(tones: [Tone]) -> F64 {
  count = 4000
  squares = List.filled_by(count, i => acceleration_at(tones, F64(i) * 0.01237).powi(2))
  (squares.sum() / F64(count)).sqrt()
}

test "the signal is as strong as the profile, and the part's as its response" {
  part = part_at(each(5, 140, 620, 9000), 25.0)
  tones = table_tones(navmat(), part)
  felt = tones.map(tone => tone.felt_by(part))
  expect is_close(root_mean_square(tones), 6.06, within: 0.05)
  expect is_close(root_mean_square(felt), part.response(navmat()), within: 0.05)
}
