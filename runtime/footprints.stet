// Keeps track of the cells that each obstacle is in, and gives every occupied cell one owner.
//
// Only a cell's owner looks it up. A camera's reading mostly lies on obstacles that are known
// already, so few of its cells cost anything. When an owner leaves a cell that another obstacle is
// still in, that one takes the cell over.

import masks
import ./bits { Word }
import ./grid { Cell, Extent }
import ./words { Words }

type Footprint {
  cells: List<u64>,
  owned: List<u64>,
  // Both sets are empty outside this range of words.
  first: Size = 0,
  end: Size = 0,
}

pub type Footprints {
  pub readonly cell_count: ProofOnly<Extent>,
  by_obstacle: List<Footprint>,
  // The cells that have an owner.
  owned: List<u64>,
  // The cells that the last call gave to its obstacle, and those that the last `place` left.
  pub readonly given: Words,
  pub readonly left: Words,
}
  claim @owned.size == 64 * @cell_count.ceil_div(64 * 64)
  claim @given.room.size == @owned.size and @given.rises_to(@cell_count.ceil_div(64))
  claim @left.room.size == @owned.size and @left.rises_to(@cell_count.ceil_div(64))
  claim every footprint in @by_obstacle { footprint.is_valid(@owned.size, @cell_count) }
  claim every cell: Int {
    bits.holds(@owned, cell) == any footprint in @by_obstacle { bits.holds(footprint.owned, cell) }
  }

  // No cell has two owners.
  claim every i, one in @by_obstacle {
    every j, other in @by_obstacle {
      i == j or every cell: Int {
        not (bits.holds(one.owned, cell) and bits.holds(other.owned, cell))
      }
    }
  }

spec fn Footprint.is_valid(self, word_count: Int, cell_count: Int) -> Bool {
  @cells.size == word_count
    and @owned.size == word_count
    and @first <= @end <= cell_count.ceil_div(64) <= word_count
    and every cell: Int {
      if bits.holds(@cells, cell) {
        64 * @first <= cell < min(64 * @end, cell_count)
      } else {
        not bits.holds(@owned, cell)
      }
    }
}

pub spec fn Footprints.obstacle_count(self) -> Int { @by_obstacle.size }

pub spec fn Footprints.shape(self, obstacle: Int) -> [u64] {
  if 0 <= obstacle < @by_obstacle.size { @by_obstacle[obstacle].cells } else { [] }
}

pub spec fn Footprints.occupies(self, obstacle: Int, cell: Int) -> Bool {
  bits.holds(@shape(obstacle), cell)
}

pub spec fn Footprints.another_occupies(self, obstacle: Int, cell: Int) -> Bool {
  any other in 0..@obstacle_count() { other != obstacle and @occupies(other, cell) }
}

pub spec fn Footprints.owns(self, obstacle: Int, cell: Int) -> Bool {
  0 <= obstacle < @by_obstacle.size and bits.holds(@by_obstacle[obstacle].owned, cell)
}

pub spec fn Footprints.has_owner(self, cell: Int) -> Bool { bits.holds(@owned, cell) }

pub fn Footprints.new(obstacle_count: Size, cell_count: Extent) -> Footprints {
  claim result.cell_count == cell_count and result.obstacle_count() == obstacle_count
  claim every obstacle: Int {
    every cell: Int { not result.occupies(obstacle, cell) }
  }

  // These are scanned 64 words at a time.
  size = cell_count.round_up(64 * 64)
  Footprints {
    cell_count: proof_only(cell_count),
    by_obstacle: List.filled_by(obstacle_count, _ => Footprint {
      cells: bits.empty(size),
      owned: bits.empty(size),
    }),
    owned: bits.empty(size),
    given: Words.new(size / 64),
    left: Words.new(size / 64),
  }
}

pub fn Footprints.cells_of(self, obstacle: Size) -> [u64] { @by_obstacle[obstacle].cells }

pub fn Footprints.given_cells(self) -> [Word] { @given.room[..@given.count] }

pub fn Footprints.given_count(self) -> Int {
  claim never panics

  @given_cells().sum(word => word.bits().count_ones())
}

// The range of words that an obstacle's cells are in.
pub fn Footprints.span(self, obstacle: Size) -> (Size, Size) {
  (@by_obstacle[obstacle].first, @by_obstacle[obstacle].end)
}

// Fills an empty set with the cells of all the other obstacles, within one's span.
pub simd fn Footprints.unite_others(self, obstacle: Size, edit cells: [u64]) {
  proved require obstacle < @obstacle_count(), @cell_count <= 64 * cells.size, bits.is_empty(cells)
  claim never panics
  claim every cell: Int {
    bits.holds(cells, cell)
      == (64 * @span(obstacle).0 <= cell < 64 * @span(obstacle).1
        and @another_occupies(obstacle, cell))
  }

  (first, end) = @span(obstacle)
  for other, theirs in @by_obstacle {
    invariant every cell: Int {
      bits.holds(cells, cell)
        == (64 * first <= cell < 64 * end
          and any done in 0..other { done != obstacle and @occupies(done, cell) })
    }

    if other == obstacle { continue }
    spec before = cells
    for at in max(first, theirs.first)..min(end, theirs.end) {
      invariant every cell: Int {
        bits.holds(cells, cell)
          == (bits.holds(before, cell)
            or (64 * first <= cell < 64 * min(at, end) and @occupies(other, cell)))
      }

      bits.add_word(edit cells, at, theirs.cells[at])
    }
  }
}

// Lists those of some cells that an obstacle owns.
pub fn Footprints.list_owned(self, owner: Size, cells: [u64], edit listed: Words) {
  proved require owner < @obstacle_count(), @cell_count <= 64 * min(cells.size, listed.room.size)
  claim never panics
  claim listed.room.size == old listed.room.size and listed.rises_to(@cell_count.ceil_div(64))
  claim every cell: Int {
    listed.holds(cell) == (@owns(owner, cell) and bits.holds(cells, cell))
  }

  ours = @by_obstacle[owner]
  listed.count = 0
  for at in ours.first..ours.end {
    invariant listed.room.size == old listed.room.size and listed.rises_to(at)
    invariant every cell: Int {
      listed.holds(cell) == (cell < 64 * at and @owns(owner, cell) and bits.holds(cells, cell))
    }

    listed.push_unless_empty(u32(at), ours.owned[at] & cells[at])
  }
}

// Puts an obstacle in other cells, and gives it those that no other obstacle owns. After this,
// `take_over` has to be called for each of the others.
pub simd fn Footprints.place(edit self, obstacle: Size, cells: [Cell]) {
  proved require obstacle < @obstacle_count(), every cell in cells { cell < @cell_count }
  claim never panics
  claim @obstacle_count() == old @obstacle_count()
  claim every cell: Cell { @occupies(obstacle, cell) == cells.has(cell) }
  claim every other: Int {
    other == obstacle or @shape(other) == (old self).shape(other)
  }

  claim every other: Int {
    every cell: Int {
      @owns(other, cell)
        == if other == obstacle { @given.holds(cell) } else { (old self).owns(other, cell) }
    }
  }

  claim every cell: Int {
    if @occupies(obstacle, cell) {
      @has_owner(cell)
    } else {
      not (old self).has_owner(cell) or @has_owner(cell) or @left.holds(cell)
    }
  }

  (first, end) = words_around(cells, @cell_count)
  edit footprint = @by_obstacle[obstacle]
  footprint.cells[footprint.first..footprint.end].fill(0)
  prove every cell: Int { not bits.holds(footprint.cells, cell) } by {
    cases (old self).occupies(obstacle, cell)
  }

  bits.add_each(edit footprint.cells, cells)
  prove every cell: Int {
    if bits.holds(footprint.cells, cell) { 64 * first <= cell < min(64 * end, @cell_count) }
  } by {
    prove cells.has(u32(cell))
  }

  scan = Scan { first: min(first, footprint.first) / 64, end: max(end, footprint.end).ceil_div(64) }
  scan.reassign(
    footprint.cells,
    edit footprint.owned,
    edit @owned,
    edit @given,
    edit @left,
    @cell_count,
  )
  (footprint.first, footprint.end) = (first, end)
}

// Returns the range of words that some cells are in.
inline fn words_around(cells: [Cell], cell_count: ProofOnly<Extent>) -> (Size, Size) {
  proved require every cell in cells { cell < cell_count }
  claim never panics
  claim result.0 <= result.1 <= cell_count.ceil_div(64)
  claim every cell in cells { 64 * result.0 <= cell < 64 * result.1 }

  var lowest = u32.max_value(), highest = u32(0)
  for cell in cells { (lowest, highest) = (min(lowest, cell), max(highest, cell)) }

  if cells.is_empty() { (0, 0) } else { (Int(lowest >> 6), Int(highest >> 6) + 1) }
}

// A range of groups of 64 words.
data Scan { first: Size, end: Size }

// Has an obstacle own just those of its cells that no other owns. The scan has to cover its cells,
// and those that it has owned until now.
inline fn Scan.reassign(
  self,
  cells: [u64],
  edit ours: [u64],
  edit owned: [u64],
  edit given: Words,
  edit left: Words,
  cell_count: ProofOnly<Extent>,
) {
  spec size = cells.size
  spec word_count = cell_count.ceil_div(64)

  proved require ours.size == size,
    owned.size == size,
    given.room.size == size,
    left.room.size == size
  proved require @first <= @end, 64 * @end <= size
  proved require every cell: Int {
    if bits.holds(cells, cell) or bits.holds(ours, cell) {
      4_096 * @first <= cell < min(4_096 * @end, cell_count)
    }
  }

  claim never panics
  claim given.room.size == size
    and left.room.size == size
    and given.rises_to(word_count)
    and left.rises_to(word_count)
  claim is_reassigned(cells, old ours, old owned, ours, owned, given, left, size)

  (given.count, left.count) = (0, 0)
  for group in @first..@end {
    invariant given.rises_to(min(64 * group, word_count))
      and left.rises_to(min(64 * group, word_count))
    invariant is_reassigned(cells, old ours, old owned, ours, owned, given, left, 64 * group)

    start = 64 * group
    (now, before) = (cells[start..start + 64], ours[start..start + 64])
    var rest = masks.bitmask_x64(k => now[k] | before[k] != 0)
    spec var done = start
    while rest != 0 {
      invariant start <= done <= start + 64 and given.room.size == size and left.room.size == size
      invariant given.rises_to(min(done, word_count)) and left.rises_to(min(done, word_count))
      invariant every i in start..start + 64 {
        has_bit(rest, i - start) == (i >= done and cells[i] | ours[i] != 0)
      }

      invariant is_reassigned(cells, old ours, old owned, ours, owned, given, left, done)

      at = start + masks.first_set_bit(rest)
      prove at >= done and cells[at] | ours[at] != 0
      prove every cell in 64 * done..64 * at {
        not bits.holds(cells, cell) and not bits.holds(ours, cell)
      }

      spec member = 64 * at + masks.first_set_bit(cells[at] | ours[at])
      prove bits.holds(cells, member) or bits.holds(ours, member)
      prove at < word_count

      rest = masks.clear_first_set_bit(rest)
      others = owned[at] & ~ours[at]
      left.push_unless_empty(u32(at), ours[at] & ~cells[at])
      ours[at] = cells[at] & ~others
      owned[at] = cells[at] | others
      given.push_unless_empty(u32(at), ours[at])
      spec done = at + 1
    }
  }
}

// Whether the cells of the first words have been reassigned, and the others are as they were.
spec fn is_reassigned(
  cells: [u64],
  were_ours: [u64],
  were_owned: [u64],
  ours: [u64],
  owned: [u64],
  given: Words,
  left: Words,
  done: Int,
) -> Bool {
  every cell: Int {
    is_done = cell < 64 * done
    is_in = bits.holds(cells, cell)
    was_ours = bits.holds(were_ours, cell)
    is_theirs = bits.holds(were_owned, cell) and not was_ours
    bits.holds(ours, cell) == (if is_done { is_in and not is_theirs } else { was_ours })
      and bits.holds(owned, cell)
        == (if is_done { is_in or is_theirs } else { bits.holds(were_owned, cell) })
      and given.holds(cell) == (is_done and is_in and not is_theirs)
      and left.holds(cell) == (is_done and was_ours and not is_in)
  }
}

// Gives an obstacle those of its cells that the last `place` left without an owner.
pub fn Footprints.take_over(edit self, obstacle: Size) {
  proved require obstacle < @obstacle_count()
  claim never panics
  claim @obstacle_count() == old @obstacle_count()
  claim every other: Int { @shape(other) == (old self).shape(other) }
  claim every other: Int {
    every cell: Int {
      @owns(other, cell)
        == ((old self).owns(other, cell) or (other == obstacle and @given.holds(cell)))
    }
  }

  claim every cell: Int {
    @has_owner(cell)
      == ((old self).has_owner(cell) or (@occupies(obstacle, cell) and @left.holds(cell)))
  }

  edit footprint = @by_obstacle[obstacle]
  take_left_cells(
    footprint.cells,
    edit footprint.owned,
    edit @owned,
    edit @given,
    @left,
    @cell_count,
  )
}

inline fn take_left_cells(
  cells: [u64],
  edit ours: [u64],
  edit owned: [u64],
  edit given: Words,
  left: Words,
  cell_count: ProofOnly<Extent>,
) {
  spec size = cells.size
  spec word_count = cell_count.ceil_div(64)

  proved require ours.size == size,
    owned.size == size,
    given.room.size == size,
    word_count <= size,
    left.rises_to(word_count)
  claim never panics
  claim given.room.size == size and given.rises_to(word_count)
  claim has_gained(old ours, given, ours) and has_gained(old owned, given, owned)
  claim every cell: Int {
    given.holds(cell)
      == (left.holds(cell) and bits.holds(cells, cell) and not bits.holds(old owned, cell))
  }

  given.count = 0
  for done in 0..left.count {
    invariant given.room.size == size
      and given.rises_to(if done < left.count { Int(left.room[done].at) } else { word_count })
    invariant has_gained(old ours, given, ours) and has_gained(old owned, given, owned)
    invariant every cell: Int {
      given.holds(cell)
        == (bits.is_listed(left.room, done, cell)
          and bits.holds(cells, cell)
          and not bits.holds(old owned, cell))
    }

    word = left.room[done]
    if cells[word.at] & word.bits() == 0 { continue }
    taken = cells[word.at] & word.bits() & ~owned[word.at]
    bits.add_word(edit ours, word.at, taken)
    bits.add_word(edit owned, word.at, taken)
    given.push_unless_empty(word.at, taken)
  }
}

spec fn has_gained(before: [u64], given: Words, after: [u64]) -> Bool {
  every cell: Int {
    bits.holds(after, cell) == (bits.holds(before, cell) or given.holds(cell))
  }
}
