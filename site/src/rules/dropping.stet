// Drops the dips that later ones have made needless.
part of proposal

// Without the dip at `index`, some part that's within its tolerance would be over.
spec fn Proposal.is_needed(self, index: Size, parts: [Part]) -> Bool {
  any part in parts { @keeps_safe(part) and not @without(index).keeps_safe(part) }
}

// Dropping the dip would let another part be helped, and yet leave no fewer parts over. That takes
// a dip that tips a part over its tolerance, which only float noise can do.
spec fn Proposal.is_a_trade(self, index: Size, parts: [Part], deepest: Depth) -> Bool {
  fewer = @without(index)
  not fewer.is_settled(parts, deepest)
    and fewer.helped(parts, deepest).count_over(parts) >= @count_over(parts)
}

pub spec fn Proposal.has_no_needless_dip(self, parts: [Part], deepest: Depth) -> Bool {
  opaque

  every index in 0..@dips.size {
    @is_needed(index, parts) or @is_a_trade(index, worst_first(parts, @undipped), deepest)
  }
}

// The power that's lost may differ, since it depends on the dips before.
spec fn ProposedDip.is_same_as(self, other: ProposedDip) -> Bool {
  identical(@part, other.part) and @width == other.width and @dip == other.dip
}

// Drops the earliest dip that no part needs, and helps any part that can then be helped. It's none
// if no dip can be dropped.
fn Proposal.after_a_drop(self, parts: [Part], deepest: Depth) -> Proposal? {
  proved require @keeps_to(parts, deepest)
  claim if result is some(next) {
    next.starts_as(self) and next.keeps_to(parts, deepest) and next.is_settled(parts, deepest)
  }

  claim if result is some(next) {
    (next.count_over(parts), next.dips.size) < (@count_over(parts), @dips.size)
  }

  claim if result is none {
    every index in 0..@dips.size {
      @is_needed(index, parts) or @is_a_trade(index, parts, deepest)
    }
  }

  safe = parts.filter(part => @keeps_safe(part))
  for index in 0..@dips.size {
    invariant every earlier in 0..index {
      @is_needed(earlier, parts) or @is_a_trade(earlier, parts, deepest)
    }

    fewer = @without(index)

    // The dip's own part is the likeliest to need it, so it's quickest to ask that one first.
    asked = safe.sorted_by(part => part.id != @dips[index].part.id)
    if asked.any(part => not fewer.keeps_safe(part)) { continue }

    prove every part in parts { not @keeps_safe(part) or fewer.keeps_safe(part) }
    prove parts.count(it => not fewer.keeps_safe(it)) <= parts.count(it => not @keeps_safe(it))

    // Two parts that are exactly at their tolerances could otherwise trade places forever.
    next = fewer.helped(parts, deepest)
    if (next.count_over(parts), next.dips.size) < (@count_over(parts), @dips.size) { return next }
  }

  none
}

// The other dips are cut afresh, so that nothing is left of this one.
fn Proposal.without(self, index: Size) -> Proposal {
  require index < @dips.size

  // The others keep their parts, widths, depths and order.
  claim result.starts_as(self) and result.dips.size == @dips.size - 1
  claim every at, proposed in result.dips {
    proposed.is_same_as(@dips[if at < index { at } else { at + 1 }])
  }

  var fewer = Proposal(@undipped, @is_whole_hertz)
  for at, proposed in @dips {
    invariant fewer.starts_as(self)
    invariant fewer.dips.size == if at <= index { at } else { at - 1 }
    invariant every i, copied in fewer.dips {
      copied.is_same_as(@dips[if i < index { i } else { i + 1 }])
    }

    if at != index { fewer.cut(proposed.part, proposed.width, proposed.dip.depth) }
  }

  fewer
}

fn Proposal.count_over(self, parts: [Part]) -> Size { parts.count(part => not @keeps_safe(part)) }
