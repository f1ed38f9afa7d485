import ./helpers { Sketch, campaign_from }
import ./presets

test "any setup that was saved before there were axes is read as the one axis, Z" (sketch: Sketch) {
  read = json.decode_saved<Campaign>(json.encode(sketch.setup()))
  expect read.axes.map(it => (it.name, it.minutes)) == [("Z", none)]
  expect read.setup(0) == sketch.setup() and read.title == "Untitled test"
  expect json.decode_saved<Campaign>(json.encode(read)) == read
}

test "a new axis takes the first free name, and a seventh can't be added" {
  var campaign = presets.example()
  for _ in 0..5 { expect campaign.add(0) }
  expect campaign.axes.map(it => it.name) == ["Z", "X", "Y", "Axis 4", "Axis 5", "Axis 6"]
  expect not campaign.add(0)
  expect campaign.remove(3) and campaign.remove(0) and campaign.add(0) and campaign.add(0)
  expect campaign.axes.map(it => it.name) == ["X", "Y", "Axis 5", "Axis 6", "Z", "Axis 4"]
}

test "a name that differs only in capitals isn't free, in any alphabet" {
  var campaign = presets.example()
  campaign.rename(0, "x")
  expect campaign.add(0) and campaign.add(0)
  expect campaign.axes.map(it => it.name) == ["x", "Z", "Y"]
  campaign.rename(0, "Längs")
  expect campaign.rename(1, "LÄNGS") fails NameRefusal.taken
  expect campaign.rename(1, "La\u{308}ngs") fails NameRefusal.taken
}

test "a saved test whose axes break a rule can't be read" {
  var campaign = presets.example()
  expect campaign.add(0)
  saved = json.encode(campaign)
  expect json.try_decode<Campaign>(saved) == campaign
  (sound, broken) = each((`"X"`, `"z"`), (`"X"`, `""`), (`"id":2,"name":"X"`, `"id":1,"name":"X"`))
  expect json.try_decode<Campaign>(saved.replace(sound, broken)) is none
}

test "whole hertz is shared by every axis, is saved, and changes no other entry" (
  sketches: [Sketch; 3],
) {
  (before, shown) = (campaign_from(sketches), each(0..3))
  var after = copy before
  after.set_setup(shown, Setup { ..before.setup(shown), uses_whole_hertz: true })
  for index in 0..3 {
    expect after.setup(index) == Setup { ..before.setup(index), uses_whole_hertz: true }
  }

  expect json.decode_saved<Campaign>(json.encode(after)) == after
}
