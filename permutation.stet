// Helpers for an order of contours, components or anything else. An order lists the items' present
// positions, as they should come.

// True if the order has each position below `count`, once.
pub spec fn names_each_once(order: [Size], count: Int) -> Bool {
  order.size == count and order.all_distinct(at => at) and every at in order { at < count }
}

// The order that moves nothing.
pub fn positions(count: Size) -> List<Size> {
  claim never panics
  claim terminates
  claim result.size == count and every i, at in result { at == i }

  List.filled_by(count, at => at)
}

pub fn is_unmoved(order: [Size]) -> Bool {
  claim result == every i in 0..order.size { order[i] == i }

  order == positions(order.size)
}
