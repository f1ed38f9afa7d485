import ./helpers { navmat, part_at, profile_of }
import ./part { Part }

test "a profile is written with the slope that leads to each breakpoint" {
  expect of_profile(navmat()).text(',').lines() == [
    "Frequency (Hz),Level (g^2/Hz),Slope (dB/oct)",
    "20,0.01,",
    "80,0.04,3.01",
    "350,0.04,0.00",
    "2000,0.007,-3.01",
  ]
}

test "a part's name can't break a row or run as a formula" {
  part = Part { ..part_at(200, 20.0, tolerates: 10.0), name: "=1+1, \"A\"" }
  lines = with_dips(proposal.propose(navmat(), [part], 12)).text(',').lines().map(it => Text(it))
  expect lines.count(line => line.ends_with(`,"Protects =1+1, ""A"""`)) == 4
}

test "in whole hertz, a slope is that between the levels as they're written" {
  narrow = profile_of([(1999, 0.1), (2000, 0.1000009)])
  expect of_profile(narrow, is_whole_hertz: true).rows[1] == ["2000", "0.1", "0.00"]
  expect of_profile(narrow).rows[1] == ["2000", "0.1", "0.05"]
}
