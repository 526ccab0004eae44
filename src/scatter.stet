// A box tree for things that come in no particular order, as a survey's zones do.
import ./box_tree { BoxTree, Extent }
import ./geometry { Position }

// The tree has the items in this `order`.
pub type Scatter { pub readonly items: List<Extent>, order: List<Size>, tree: BoxTree }
  claim @tree.items().size == @order.size
  claim every place, at in @order { at < @items.size and @tree.items()[place] == @items[at] }
  claim every at in 0..@items.size { @order.has(at) }

pub fn Scatter.new(take items: List<Extent>) -> Scatter {
  claim result.items == old items

  keys = items.map(item => z_order(item.bounds.centre()))
  var order: List<Size> = List.filled_by(items.size, at => at)
  order.sort_by(at => keys[at])
  Scatter { tree: BoxTree(order.map(at => items[at])), order, items }
}

// The items reach further but stay where they are, so they needn't be sorted again.
pub fn Scatter.widened_by(self, extra: Size) -> Scatter {
  items = @items.map(item => Extent { ..item, reach: item.reach + extra })
  Scatter { tree: BoxTree(@order.map(at => items[at])), order: @order, items }
}

// Interleaves the bits of east and north, so that sorting brings neighbours together.
fn z_order(position: Position) -> i128 {
  var key: i128 = 0
  for bit in reverse 0..40 {
    key = key * 4 + ((position.east >> bit) & 1) * 2 + ((position.north >> bit) & 1)
  }

  key
}

// The indexes of the items that are left, in order, once all that `is_far` has been ruled out.
pub fn Scatter.near(self, is_far: fn(Extent) -> Bool) -> List<Size> {
  claim every at in result { at < @items.size }
  claim every at, item in @items { result.has(at) or item.is_ruled_out(is_far) }

  @tree.near(is_far).map(place => @order[place]).sorted()
}
