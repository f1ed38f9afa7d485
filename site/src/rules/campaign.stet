// The whole test, which is everything that the person enters: its axes, and what they share.
import json { Json }
import unicode
import ./axis { Axis, Minutes, Name, usual_names }
import ./dip { Depth }
import ./setup { Setup }
import ./shaker { Kilograms, Load, Shaker, Sigma }

pub const most_axes = 6
pub const untitled = "Untitled test"

pub type Campaign {
  pub title: Text,
  pub readonly shaker: Shaker,
  pub readonly device: Kilograms,
  pub readonly sigma: Sigma,
  pub readonly deepest_dip: Depth,
  pub readonly uses_whole_hertz: Bool = false,
  pub readonly axes: List<Axis>,
}
  claim 1 <= @axes.size <= most_axes
  // allow(slow-guard): There are six axes at most.
  claim every i, a in @axes {
    every j, b in @axes {
      i == j or (a.id != b.id and not unicode.equals_no_case(a.name, b.name))
    }
  }

// Before there were axes, one Setup was all that was saved.
pub Campaign is Json {
  is_saved = true
  version = 2
  fn upgrade(take old: Setup) -> Campaign { Campaign.of(old) }
}

pub fn Campaign.of(only: Setup) -> Campaign {
  claim result.axes.size == 1 and identical(result.setup(0), only)
  claim result.title == untitled and result.axes[0].name == "Z" and result.axes[0].minutes is none

  Setup { profile, shaker, load, parts, sigma, deepest_dip, uses_dips, uses_whole_hertz } = only
  Load { device, fixture, slip_table } = load
  first = Axis {
    id: 1,
    name: usual_names[0],
    minutes: none,
    profile,
    fixture,
    slip_table,
    parts,
    uses_dips,
  }

  Campaign { title: untitled, shaker, device, sigma, deepest_dip, uses_whole_hertz, axes: [first] }
}

// An axis as a test by itself. It has nothing from the others, so they can't affect its plan.
pub fn Campaign.setup(self, index: Size) -> Setup {
  require index < @axes.size

  Axis { profile, fixture, slip_table, parts, uses_dips, .. } = @axes[index]
  Setup {
    profile,
    shaker: @shaker,
    load: Load { device: @device, fixture, slip_table },
    parts,
    sigma: @sigma,
    deepest_dip: @deepest_dip,
    uses_dips,
    uses_whole_hertz: @uses_whole_hertz,
  }
}

// What the axes share changes for all of them, and the rest for just this one.
pub fn Campaign.set_setup(edit self, index: Size, next: Setup) {
  require index < @axes.size

  claim @title == old @title and @axes.size == old @axes.size and identical(@setup(index), next)
  claim every i, before in old @axes {
    if i == index {
      @axes[i].id == before.id
        and @axes[i].name == before.name
        and @axes[i].minutes == before.minutes
    } else {
      identical(@axes[i], before)
    }
  }

  Setup { profile, shaker, load, parts, sigma, deepest_dip, uses_dips, uses_whole_hertz } = next
  Load { device, fixture, slip_table } = load
  (@shaker, @device, @sigma, @deepest_dip) = (shaker, device, sigma, deepest_dip)
  @uses_whole_hertz = uses_whole_hertz
  @axes[index] = Axis { ..@axes[index], profile, fixture, slip_table, parts, uses_dips }
}

spec fn Campaign.shares_with(self, other: Campaign) -> Bool {
  identical(self, Campaign { ..other, axes: @axes })
}

fn Campaign.has_name(self, name: Str) -> Bool {
  @axes.any(axis => unicode.equals_no_case(axis.name, name))
}

// Puts a copy of an axis last. Returns false if there's no room.
pub fn Campaign.add(edit self, copied: Size) -> Bool {
  require copied < @axes.size

  spec before = old self
  claim result == (before.axes.size < most_axes) and @shares_with(before)
  claim if not result { identical(self, before) }
  claim if result { identical(@axes[..@axes.size - 1], before.axes[..]) }

  // Nobody departs from a new axis's profile without having chosen to.
  claim if result and @axes.last() is some(added) {
    identical(added, Axis {
      ..before.axes[copied],
      id: added.id,
      name: added.name,
      uses_dips: false,
    })
  }

  if @axes.size == most_axes { return false }
  var id = 1
  while @axes.any(axis => axis.id == id) { id += 1 }
  name = usual_names.first_where(it => not @has_name(it)) else panic("five axes have six names")
  @axes.push(Axis { ..@axes[copied], id, name, uses_dips: false })
  true
}

// Returns false if it's the only one.
pub fn Campaign.remove(edit self, index: Size) -> Bool {
  require index < @axes.size

  claim result == (old @axes.size > 1) and @shares_with(old self)
  claim if result {
    identical(@axes, old @axes[..index] + old @axes[index + 1..])
  }

  claim if not result { identical(self, old self) }

  // So an axis is planned from the same entries when it's the only one left.
  claim if result {
    every i in 0..@axes.size {
      identical(@setup(i), (old self).setup(if i < index { i } else { i + 1 }))
    }
  }

  if @axes.size == 1 { return false }
  _ = @axes.remove(index)
  true
}

// Which axis to show after a step from `before`, where the one at `shown` was on show. It's one
// that the step changed or brought in, or else the same one, or else whichever is nearest to its
// place.
pub fn Campaign.to_show_after(self, before: Campaign, shown: Size) -> Size {
  require shown < before.axes.size

  claim result < @axes.size
  claim if @axes.any(axis => not before.axes.has(axis)) { not before.axes.has(@axes[result]) }
  claim if @axes.all(axis => before.axes.has(axis)) and @axes.has(before.axes[shown]) {
    @axes[result] == before.axes[shown]
  }

  same = @axes.find_where(axis => axis.id == before.axes[shown].id)
  if same is some(index) and not before.axes.has(@axes[index]) { return index }
  @axes.find_where(axis => not before.axes.has(axis)) else same else min(shown, @axes.size - 1)
}

// An accent can be typed as a part of its letter or after it, and looks the same either way.
fn are_alike(name: Str, other: Str) -> Bool {
  unicode.equals_no_case(name, other) or unicode.name_key(name) == unicode.name_key(other)
}

pub type NameRefusal = wrong_length | taken

pub fn Campaign.rename(edit self, index: Size, typed: Str) {
  require index < @axes.size

  spec before = old self
  spec is_taken = any i, other in before.axes {
    i != index and are_alike(other.name, unicode.trim(typed))
  }

  claim succeeds == (Name.of(unicode.trim(typed)) is not none and not is_taken)
  claim if fails { identical(self, before) } else { @axes[index].name == unicode.trim(typed) }
  claim @shares_with(before) and @axes.size == before.axes.size
  claim every i, axis in before.axes {
    identical(@axes[i], if i == index { Axis { ..axis, name: @axes[i].name } } else { axis })
  }

  name = Name.of(unicode.trim(typed)) else fail NameRefusal.wrong_length
  for i, other in @axes {
    if i != index and are_alike(other.name, name) { fail NameRefusal.taken }
  }

  @axes[index].name = name
}

pub fn Campaign.set_minutes(edit self, index: Size, minutes: Minutes?) {
  require index < @axes.size

  @axes[index].minutes = minutes
}

// It's none unless every axis has a duration, since part of the time would pass for all of it.
pub fn Campaign.total_minutes(self) -> F64? {
  claim (result is none) == (any axis in @axes { axis.minutes is none })

  var total = 0.0
  for axis in @axes { total += try axis.minutes }
  total
}
