// A priority queue of numbered items. Unlike a Heap, it can lower an item's cost in place, so it
// never holds more entries than there are items, and never allocates.
//
// The order in which it gives up equal costs settles ties between routes, so that mustn't change.

pub data Entry { cost: Int, item: u32 }

pub type Queue {
  // From position 1 to `size`, these are a binary heap, with the lowest cost first.
  costs: List<Int>,
  items: List<u32>,
  pub readonly size: Size = 0,
  // Where each item that's in the queue is in the heap.
  positions: List<u32>,
} where costs.size == items.size

pub fn Queue.new(item_count: u32) -> Queue {
  Queue {
    costs: List.filled(Int(item_count) + 1, 0),
    items: List.filled(Int(item_count) + 1, u32(0)),
    positions: List.filled(item_count, u32(0)),
  }
}

pub fn Queue.clear(edit self) { @size = 0 }

// The cheapest item, and then some that are nearly as cheap.
pub inline fn Queue.first_few(self, count: Size) -> [u32] { @items[1..min(count, @size) + 1] }

// Adds an item that isn't in the queue.
pub inline fn Queue.push(edit self, entry: Entry) {
  @size += 1
  @lift(@size, entry)
}

// Lowers the cost of an item that's in the queue.
pub inline fn Queue.lower(edit self, entry: Entry) { @lift(@positions[entry.item], entry) }

pub inline fn Queue.pop(edit self) -> Entry {
  require @size > 0

  first = @entry(1)
  last = @entry(@size)
  @size -= 1

  // The last entry nearly always belongs near the bottom. So the gap is moved all the way down,
  // which takes no unpredictable branch, and the entry is lifted from there.
  var gap = 1
  while 2 * gap <= @size {
    child = 2 * gap + Int((2 * gap < @size) & (@costs[2 * gap + 1] < @costs[2 * gap]))
    @put(gap, @entry(child))
    gap = child
  }

  @lift(gap, last)
  first
}

// Stores an entry in a gap, or as far above it as its cost calls for.
inline fn Queue.lift(edit self, start: Int, entry: Entry) {
  var gap = start
  while gap > 1 and @costs[gap >> 1] > entry.cost {
    @put(gap, @entry(gap >> 1))
    gap >>= 1
  }

  @put(gap, entry)
}

inline fn Queue.entry(self, position: Int) -> Entry {
  Entry { cost: @costs[position], item: @items[position] }
}

inline fn Queue.put(edit self, position: Int, entry: Entry) {
  (@costs[position], @items[position]) = (entry.cost, entry.item)
  @positions[entry.item] = u32(position)
}
