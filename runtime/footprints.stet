// Keeps track of the cells that each obstacle is in, and gives every occupied cell one owner.
//
// Only a cell's owner looks it up. A camera's reading mostly lies on obstacles that are known
// already, so few of its cells cost anything. When an owner leaves a cell that another obstacle is
// still in, that one takes the cell over.

import masks
import ./bits { Word }
import ./grid { Cell }

type Footprint {
  cells: List<u64>,
  owned: List<u64>,
  // Both sets are empty outside this range of words.
  first: Size = 0,
  end: Size = 0,
}

pub type Footprints {
  by_obstacle: List<Footprint>,
  // The cells that have an owner.
  owned: List<u64>,
  // The cells that the last call gave to its obstacle, and those that the last `move` left.
  given: Words,
  left: Words,
}

// A list whose memory is set aside in advance.
type Words { room: List<Word>, count: Size = 0 }

inline fn Words.push_unless_empty(edit self, at: u32, cells: u64) {
  @room[@count] = Word.new(at, cells)
  @count += Int(cells != 0)
}

pub fn Footprints.new(obstacle_count: Size, cell_count: Size) -> Footprints {
  // These are scanned 64 words at a time.
  size = cell_count.round_up(64 * 64)
  Footprints {
    by_obstacle: List.filled_by(obstacle_count, _ => Footprint {
      cells: bits.empty(size),
      owned: bits.empty(size),
    }),
    owned: bits.empty(size),
    given: Words { room: List.filled(size / 64, Word.new(0, 0)) },
    left: Words { room: List.filled(size / 64, Word.new(0, 0)) },
  }
}

pub fn Footprints.cells_of(self, obstacle: Size) -> [u64] { @by_obstacle[obstacle].cells }

pub fn Footprints.given_cells(self) -> [Word] { @given.room[..@given.count] }

// Puts an obstacle in other cells, and gives it those that no other obstacle owns. After this,
// `take_over` has to be called for each of the others.
pub simd fn Footprints.move(edit self, obstacle: Size, cells: [Cell]) {
  var lowest = u32.max_value(), highest = u32(0)
  for cell in cells { (lowest, highest) = (min(lowest, cell), max(highest, cell)) }

  edit footprint = @by_obstacle[obstacle]
  footprint.cells[footprint.first..footprint.end].fill(0)
  bits.add_each(edit footprint.cells, cells)

  (first, end) = if cells.is_empty() { (0, 0) } else { (Int(lowest >> 6), Int(highest >> 6) + 1) }
  (@given.count, @left.count) = (0, 0)
  for start in min(first, footprint.first).round_down(64)..max(end, footprint.end) by 64 {
    (now, before) = (footprint.cells[start..start + 64], footprint.owned[start..start + 64])
    var rest = masks.bitmask_x64(k => now[k] | before[k] != 0)
    while rest != 0 {
      at = start + masks.first_set_bit(rest)
      rest = masks.clear_first_set_bit(rest)
      others = @owned[at] & ~footprint.owned[at]
      @left.push_unless_empty(u32(at), footprint.owned[at] & ~footprint.cells[at])
      footprint.owned[at] = footprint.cells[at] & ~others
      @owned[at] = footprint.cells[at] | others
      @given.push_unless_empty(u32(at), footprint.owned[at])
    }
  }

  (footprint.first, footprint.end) = (first, end)
}

// Gives an obstacle those of its cells that the last `move` left without an owner.
pub fn Footprints.take_over(edit self, obstacle: Size) {
  edit footprint = @by_obstacle[obstacle]
  @given.count = 0
  for word in @left.room[..@left.count] {
    if footprint.cells[word.at] & word.bits() == 0 { continue }
    cells = footprint.cells[word.at] & word.bits() & ~@owned[word.at]
    footprint.owned[word.at] |= cells
    @owned[word.at] |= cells
    @given.push_unless_empty(word.at, cells)
  }
}
