// The tiebreak search's priority queue of numbered items. Unlike a Heap, it can lower an item's
// cost in place, so it never holds more entries than there are items, and never allocates.
//
// The order in which it gives up equal costs settles ties between routes, so that mustn't change.

pub data Entry { cost: Int, item: u32 }

pub type TiebreakQueue {
  // From position 1 to `size`, these are a binary heap, with the lowest cost first.
  costs: List<Int>,
  items: List<u32>,
  pub readonly size: Size = 0,
  // Where each item that's in the queue is in the heap.
  positions: List<u32>,
} where costs.size == items.size

pub spec fn TiebreakQueue.item_count(self) -> Int { @positions.size }

pub spec fn TiebreakQueue.is_valid(self) -> Bool { @is_valid_around(0) }

pub spec fn TiebreakQueue.holds(self, item: u32, cost: Int) -> Bool { @holds_around(0, item, cost) }

// While an entry is being moved, the heap has a gap at one position. A gap of 0 means none.
spec fn TiebreakQueue.is_valid_around(self, gap: Int) -> Bool {
  0 <= gap <= @size <= @positions.size < 1 << 32
    and @costs.size == @positions.size + 1
    and (every i in 1..=@size {
      i == gap or (@items[i] < @positions.size and @positions[@items[i]] == i)
    })
    and every i in 2..=@size {
      if i / 2 == gap {
        gap == 1 or @costs[gap / 2] <= @costs[i]
      } else {
        i == gap or @costs[i / 2] <= @costs[i]
      }
    }
}

spec fn TiebreakQueue.holds_around(self, gap: Int, item: u32, cost: Int) -> Bool {
  position = @positions.get(item) else return false
  1 <= position <= min(@size, @costs.size - 1)
    and position != gap
    and @items[position] == item
    and @costs[position] == cost
}

pub fn TiebreakQueue.new(item_count: u32) -> TiebreakQueue {
  claim result.is_valid() and result.item_count() == item_count

  TiebreakQueue {
    costs: List.filled(Int(item_count) + 1, 0),
    items: List.filled(Int(item_count) + 1, u32(0)),
    positions: List.filled(item_count, u32(0)),
  }
}

pub fn TiebreakQueue.clear(edit self) { @size = 0 }

// The cheapest item, and then some that are nearly as cheap.
pub inline fn TiebreakQueue.first_few(self, count: Size) -> [u32] {
  proved require @is_valid()
  claim never panics
  claim every item in result {
    any cost: Int { @holds(item, cost) }
  }

  prove every i in 1..=@size { @holds(@items[i], @costs[i]) }

  @items[1..min(count, @size) + 1]
}

// Adds an item that isn't in the queue.
pub inline fn TiebreakQueue.push(edit self, entry: Entry) {
  proved require @is_valid(), max(@size, entry.item) < @item_count()
  proved require every cost: Int { not @holds(entry.item, cost) }
  claim never panics
  claim @is_valid() and @size == old @size + 1 and @has_changed_to(old self, entry)

  prove every i in 1..=@size { @holds(@items[i], @costs[i]) }
  @size += 1
  @lift(@size, entry)
}

// Lowers the cost of an item that's in the queue.
pub inline fn TiebreakQueue.lower(edit self, entry: Entry) {
  proved require @is_valid(), any cost: Int { @holds(entry.item, cost) and entry.cost <= cost }
  claim never panics
  claim @is_valid() and @has_changed_to(old self, entry)

  @lift(@positions[entry.item], entry)
}

// Whether one item has a new cost, and the others are as they were.
pub spec fn TiebreakQueue.has_changed_to(self, earlier: TiebreakQueue, entry: Entry) -> Bool {
  every item: u32 {
    every cost: Int {
      @holds(item, cost)
        == if item == entry.item { cost == entry.cost } else { earlier.holds(item, cost) }
    }
  }
}

pub inline fn TiebreakQueue.pop(edit self) -> Entry {
  require @size > 0
  proved require @is_valid()
  claim never panics
  claim @is_valid() and @size == old @size - 1 and (old self).holds(result.item, result.cost)
  claim every item: u32 {
    every cost: Int {
      @holds(item, cost) == (item != result.item and (old self).holds(item, cost))
    }
  }

  claim every item: u32 {
    every cost: Int {
      if (old self).holds(item, cost) { result.cost <= cost }
    }
  }

  prove every i in 1..=@size { @costs[1] <= @costs[i] }
  first = @entry(1)
  last = @entry(@size)
  @size -= 1
  if @size == 0 { return first }

  // The last entry nearly always belongs near the bottom. So the gap is moved all the way down,
  // which takes no unpredictable branch, and the entry is lifted from there.
  var gap = 1
  while 2 * gap <= @size {
    child = 2 * gap + Int((2 * gap < @size) & (@costs[2 * gap + 1] < @costs[2 * gap]))
    @put(gap, @entry(child))
    gap = child
  }

  @lift(gap, last)
  first
}

// Stores an entry in a gap, or as far above it as its cost calls for.
inline fn TiebreakQueue.lift(edit self, start: Int, entry: Entry) {
  proved require @may_lift(start, entry)
  claim never panics
  claim @is_valid()
  claim every item: u32 {
    every cost: Int {
      @holds(item, cost)
        == if item == entry.item {
          cost == entry.cost
        } else {
          (old self).holds_around(start, item, cost)
        }
    }
  }

  var gap = start
  while gap > 1 and @costs[gap >> 1] > entry.cost {
    invariant @may_lift(gap, entry)

    @put(gap, @entry(gap >> 1))
    gap >>= 1
  }

  @put(gap, entry)
}

// Whether an entry isn't in the heap, and belongs in its gap or above it.
spec fn TiebreakQueue.may_lift(self, gap: Int, entry: Entry) -> Bool {
  gap >= 1 and @is_valid_around(gap) and entry.item < @positions.size and every i in 1..=@size {
    (i == gap or @items[i] != entry.item) and (i / 2 != gap or entry.cost <= @costs[i])
  }
}

inline fn TiebreakQueue.entry(self, position: Int) -> Entry {
  Entry { cost: @costs[position], item: @items[position] }
}

inline fn TiebreakQueue.put(edit self, position: Int, entry: Entry) {
  (@costs[position], @items[position]) = (entry.cost, entry.item)
  @positions[entry.item] = u32(position)
}
