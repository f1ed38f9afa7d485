// Finds a place for each dip's depth, where it lies over no other.
import ../rules/digits
import ../rules/proposal { Proposal }
import ./aim { Spot }
import ./scale { Frame }

// The room that the longest label takes in the widest font, in pixels.
const label_width = 64.0
const label_height = 18.0

// `spot` is the middle of the text's baseline, and `floor` is the middle of its dip's floor.
pub data Label { text: Text, spot: Spot, floor: Spot, is_moved: Bool }

// Every move by whole labels that could stay on a chart, from the shortest, and down before up.
const moves: List<Spot> = List
  .filled_by(33 * 47, i => Spot {
    x: F64(i % 33 - 16) * label_width,
    y: F64(23 - i / 33) * label_height,
  })
  .sorted_by(move => move.x.hypot(move.y).ordered_bits())

fn are_apart(a: Spot, b: Spot) -> Bool {
  // Half a pixel is let off, so that float noise can't refuse the next place along.
  (a.x - b.x).abs() >= label_width - 0.5 or (a.y - b.y).abs() >= label_height - 0.5
}

// A label goes under its dip, or as near to that as is free. It's left out only if the plot is
// full.
pub fn lay_out(proposal: Proposal, frame: Frame) -> List<Label> {
  claim every later, label in result {
    every earlier in 0..later { are_apart(result[earlier].spot, label.spot) }
  }

  var labels = List<Label>()
  for proposed in proposal.dips {
    (from, to) = proposal.band(proposed)
    middle = (F64(from) * F64(to)).sqrt()
    floor = Spot { x: frame.x.place(middle), y: frame.y.place(proposal.dipped.level_at(middle)) }
    home = on_plot(Spot { x: floor.x, y: floor.y + 17.0 }, frame)
    spot = free_spot(home, labels, frame) else continue
    text = "{digits.signed(-F64(proposed.dip.depth))} dB"
    labels.push(Label { text, spot, floor, is_moved: spot != home })
  }

  labels
}

fn free_spot(home: Spot, placed: [Label], frame: Frame) -> Spot? {
  claim if result is some(spot) { placed.all(label => are_apart(label.spot, spot)) }

  for move in moves {
    spot = Spot { x: home.x + move.x, y: home.y + move.y }
    if on_plot(spot, frame) == spot and placed.all(label => are_apart(label.spot, spot)) {
      return spot
    }
  }

  none
}

// The nearest spot whose label is on the plot, or no further to the side than the margin.
fn on_plot(spot: Spot, frame: Frame) -> Spot {
  Spot {
    x: max(frame.x.start, min(spot.x, frame.x.end - 14.0)),
    y: max(frame.y.end + 12.0, min(spot.y, frame.y.start - 4.0)),
  }
}
