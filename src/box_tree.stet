// Finds the few of many things that are near a place, without trying them all.
import ./geometry { Bounds }

// How many extents are gathered into each one of the level above.
const group_size = 8

// All that's within `reach` of a rectangle.
pub data Extent { bounds: Bounds, reach: Size = 0 }

pub spec fn Extent.holds(self, other: Extent) -> Bool {
  @bounds.contains(other.bounds) and @reach >= other.reach
}

// Something that holds this has been found to be far.
pub spec fn Extent.is_ruled_out(self, is_far: fn(Extent) -> Bool) -> Bool {
  any outer: Extent { outer.holds(self) and is_far(outer) }
}

fn Extent.around(extents: [Extent]) -> Extent {
  require extents.size > 0
  claim every extent in extents { result.holds(extent) }

  var around = extents[0]
  for extent in extents {
    around = Extent {
      bounds: around.bounds.joined(extent.bounds),
      reach: max(around.reach, extent.reach),
    }
  }

  around
}

// The first level has an extent for each item, and the last has only one group of them. Items that
// are close in the list should be close on the water, as a ring's edges are.
pub type BoxTree { levels: List<List<Extent>> } where levels.size > 0
  claim every level in 1..@levels.size { are_groups(@levels[level], @levels[level - 1]) }
  claim @levels[@levels.size - 1].size <= group_size

spec fn are_groups(groups: [Extent], members: [Extent]) -> Bool {
  every at, member in members {
    at / group_size < groups.size and groups[at / group_size].holds(member)
  }
}

pub spec fn BoxTree.items(self) -> [Extent] { @levels[0] }

pub fn BoxTree.bounds(self) -> Bounds { Extent.around(@levels[@levels.size - 1]).bounds }

// The rectangle that holds the items from `first` up to `end`. It takes whole groups where it can.
pub fn BoxTree.bounds_of(self, first: Size, end: Size) -> Bounds {
  require first < end

  var bounds = @levels[0][first].bounds, low = first, high = end
  for extents in @levels {
    while low < high and (low % group_size != 0 or high - low <= group_size) {
      bounds = bounds.joined(extents[low].bounds)
      low += 1
    }

    while low < high and high % group_size != 0 {
      high -= 1
      bounds = bounds.joined(extents[high].bounds)
    }

    if low == high { break }
    (low, high) = (low / group_size, high / group_size)
  }

  bounds
}

pub fn BoxTree.new(take items: List<Extent>) -> BoxTree {
  claim result.items() == old items

  var levels: List<List<Extent>> = [items]
  while levels[levels.size - 1].size > group_size { levels.push(grouped(levels[levels.size - 1])) }

  BoxTree { levels }
}

fn grouped(members: [Extent]) -> List<Extent> {
  claim are_groups(result, members)

  List.filled_by(members.size.ceil_div(group_size), group => {
    Extent.around(members[group * group_size..min((group + 1) * group_size, members.size)])
  })
}

// The indexes of the items that are left, in order, once all that `is_far` has been ruled out.
pub fn BoxTree.near(self, is_far: fn(Extent) -> Bool) -> List<Size> {
  claim every at in result { at < @items().size }
  claim are_rising(result)
  claim every at, item in @items() { result.has(at) or item.is_ruled_out(is_far) }

  var found: List<Size> = [0]
  for level, extents in reverse @levels {
    invariant are_rising(found)
    invariant if level == @levels.size {
      found == [0]
    } else {
      every at in found { at < @levels[level].size }
        and every at, item in @levels[level] { found.has(at) or item.is_ruled_out(is_far) }
    }

    found = members_of(found, extents.size)
    found.retain(at => not is_far(extents[at]))
  }

  found
}

// Some items in a row, of which the first has this index.
pub data Group { first: Size, extent: Extent }

// Lets `prune` drop groups, a level at a time and the largest first. Returns the indexes of the
// items in those that are left.
pub fn BoxTree.pruned(self, prune: fn(edit List<Group>)) -> List<Size> {
  var found: List<Size> = [0]
  for level in reverse 1..@levels.size {
    (extents, size) = (@levels[level], Int(group_size).pow(level))
    var groups =
      members_of(found, extents.size).map(at => Group { first: at * size, extent: extents[at] })
    prune(edit groups)
    found = groups.map(group => group.first / size)
  }

  members_of(found, @levels[0].size)
}

pub spec fn are_rising(indexes: [Size]) -> Bool {
  every later in 0..indexes.size {
    every earlier in 0..later { indexes[earlier] < indexes[later] }
  }
}

// The indexes in these groups, on a level of `count` extents.
fn members_of(groups: [Size], count: Size) -> List<Size> {
  claim if are_rising(groups) { are_rising(result) }
  claim every at in result { at < count }
  claim every at in 0..count {
    if groups.has(at / group_size) { result.has(at) }
  }

  var members = List<Size>()
  for group in groups {
    for at in group * group_size..min((group + 1) * group_size, count) {
      invariant if are_rising(groups) {
        are_rising(members) and every member in members { member < at }
      }

      members.push(at)
    }
  }

  members
}
