import ./helpers { Sketch }

test "any setup that was saved before there were axes is read as the one axis, Z" (sketch: Sketch) {
  read = json.decode_saved<Campaign>(json.encode(sketch.setup()))
  expect read.axes.map(it => (it.name, it.minutes)) == [("Z", none)]
  expect read.setup(0) == sketch.setup() and read.title == "Untitled test"
  expect json.decode_saved<Campaign>(json.encode(read)) == read
}
