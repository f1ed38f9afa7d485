import ./helpers { Sketch, campaign_from }
import ./presets

test "after any change, each axis has the plan that it would have as a test by itself" (
  sketches: [Sketch; 3],
  change: Sketch,
  changed: u8,
  is_shared: Bool,
) {
  var campaign = campaign_from(sketches)
  before = Assessment(campaign)
  (index, drawn) = (Int(changed) % 3, change.setup())
  was = campaign.setup(index)
  campaign.set_setup(index, if is_shared { drawn } else { Setup { ..was, parts: drawn.parts } })
  after = before.revised(campaign)
  for at, sketch in sketches {
    // This is put together from the drawings, and not from the campaign.
    shared = if is_shared { drawn } else { sketches[2].setup() }
    own = if at == index and is_shared { drawn } else { sketch.setup() }
    alone = Setup {
      ..own,
      parts: if at == index { drawn.parts } else { own.parts },
      shaker: shared.shaker,
      sigma: shared.sigma,
      load: Load { ..own.load, device: shared.load.device },
    }

    expect after.plans[at] == Plan(alone)
  }
}

test "a switch that's on with no dip to use counts for nothing" {
  var campaign = presets.example()
  campaign.set_setup(0, Setup { ..campaign.setup(0), uses_dips: true })
  expect Assessment(campaign).dips_in_use() == 1
  campaign.set_setup(0, Setup { ..campaign.setup(0), deepest_dip: 5 })
  expect Assessment(campaign).dips_in_use() == 0
}
