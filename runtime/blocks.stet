// Keeps track of which stretches are blocked, as obstacles come and go.
//
// Each obstacle has its own bit set of stretches that it blocks, so there are no counts that could
// drift. An obstacle's stretches are close together, so most of each set is passed over.

import ./bits { Line, line_size }
import ./stretches { Blocked }

pub type Blocks {
  pub readonly by_obstacle: List<List<u64>>,
  // What at least one obstacle blocks. Its moves only follow its stretches after `update_moves`.
  pub readonly all: Blocked,
}
  claim @all.stretches.size % line_size == 0
  claim every set in @by_obstacle { set.size == @all.stretches.size }
  claim every stretch: Int {
    bits.holds(@all.stretches, stretch) == any set in @by_obstacle { bits.holds(set, stretch) }
  }

pub fn Blocks.new(obstacle_count: Size, take nothing: Blocked) -> Blocks {
  proved require bits.is_empty(nothing.stretches), nothing.stretches.size % line_size == 0

  Blocks { by_obstacle: List.filled(obstacle_count, nothing.stretches), all: nothing }
}

pub inline fn Blocks.update_moves(edit self) { @all.update_moves() }

// Replaces the stretches that one obstacle blocks, and empties the set that they came in.
pub simd fn Blocks.replace(edit self, obstacle: Size, edit stretches: [u64]) {
  require obstacle < @by_obstacle.size, stretches.size == @all.stretches.size
  claim never panics
  claim @by_obstacle == (old @by_obstacle).with_item_at(obstacle, old stretches)
  claim bits.is_empty(stretches)

  for line_number in 0..stretches.size / line_size {
    invariant @has_same_others_as(old self, obstacle)
    invariant every i in 0..stretches.size {
      if i < line_number * line_size {
        @by_obstacle[obstacle][i] == (old stretches)[i] and stretches[i] == 0
      } else {
        stretches[i] == (old stretches)[i]
      }
    }

    at = line_number * line_size
    line = bits.line_at(stretches, at)
    bits.store_line(edit stretches, at, [0; line_size])
    if not bits.is_same_line(line, bits.line_at(@by_obstacle[obstacle], at)) {
      @replace_line(obstacle, at, line)
    }
  }
}

// Adds to the stretches that one obstacle blocks, and empties the set that they came in.
pub simd fn Blocks.add(edit self, obstacle: Size, edit stretches: [u64]) {
  require obstacle < @by_obstacle.size, stretches.size == @all.stretches.size
  claim @has_same_others_as(old self, obstacle)
  claim every i in 0..@all.stretches.size {
    @all.stretches[i] == (old @all.stretches)[i] | (old stretches)[i]
  }

  claim every stretch: Int {
    bits.holds(@by_obstacle[obstacle], stretch)
      == (bits.holds((old @by_obstacle)[obstacle], stretch) or bits.holds(old stretches, stretch))
  }

  claim bits.is_empty(stretches)
  claim never panics

  for line_number in 0..stretches.size / line_size {
    invariant every i in 0..stretches.size {
      before = (old @by_obstacle)[obstacle][i]
      if i < line_number * line_size {
        stretches[i] == 0
          and @all.stretches[i] == (old @all.stretches)[i] | (old stretches)[i]
          and @by_obstacle[obstacle][i] == before | (old stretches)[i]
      } else {
        stretches[i] == (old stretches)[i]
          and @all.stretches[i] == (old @all.stretches)[i]
          and @by_obstacle[obstacle][i] == before
      }
    }

    at = line_number * line_size
    line = bits.line_at(stretches, at)
    if not bits.is_same_line(line, [0; line_size]) {
      bits.store_line(edit stretches, at, [0; line_size])
      @add_line(obstacle, at, line)
    }
  }
}

pub spec fn Blocks.another_has(self, obstacle: Int, stretch: Int) -> Bool {
  any other, set in @by_obstacle { other != obstacle and bits.holds(set, stretch) }
}

// Fills a set with the stretches that are in the set of any obstacle but one.
pub simd fn Blocks.unite_others(self, obstacle: Size, edit stretches: [u64]) {
  require obstacle < @by_obstacle.size, stretches.size == @all.stretches.size
  claim never panics
  claim every stretch: Int {
    bits.holds(stretches, stretch) == @another_has(obstacle, stretch)
  }

  for line_number in 0..stretches.size / line_size {
    invariant every stretch in 0..64 * line_number * line_size {
      bits.holds(stretches, stretch) == @another_has(obstacle, stretch)
    }

    at = line_number * line_size
    has_none = bits.is_same_line(bits.line_at(@by_obstacle[obstacle], at), [0; line_size])
    line = if has_none {
      bits.line_at(@all.stretches, at)
    } else {
      bits.either(
        union_at(@by_obstacle[..obstacle], at),
        union_at(@by_obstacle[obstacle + 1..], at),
      )
    }

    bits.store_line(edit stretches, at, line)
  }
}

spec fn Blocks.has_same_others_as(self, earlier: Blocks, obstacle: Size) -> Bool {
  @all.stretches.size == earlier.all.stretches.size
    and @by_obstacle.size == earlier.by_obstacle.size
    and every other in 0..@by_obstacle.size {
      other == obstacle or @by_obstacle[other] == earlier.by_obstacle[other]
    }
}

inline fn Blocks.replace_line(edit self, obstacle: Size, at: Size, line: Line) {
  require obstacle < @by_obstacle.size, at + line_size <= @all.stretches.size
  claim @has_same_others_as(old self, obstacle)
  claim every i in 0..@all.stretches.size {
    @by_obstacle[obstacle][i]
      == if at <= i < at + line_size { line[i - at] } else { (old @by_obstacle)[obstacle][i] }
  }

  bits.store_line(edit @by_obstacle[obstacle], at, line)
  bits.store_line(edit @all.stretches, at, union_at(@by_obstacle, at))
}

inline fn union_at(sets: [List<u64>], at: Size) -> Line {
  proved require every set in sets { at + line_size <= set.size }
  claim every stretch: Int {
    if 64 * at <= stretch < 64 * (at + line_size) {
      bits.line_has(result, at, stretch) == any set in sets { bits.holds(set, stretch) }
    }
  }

  var union = [u64(0); line_size]
  for done, set in sets {
    invariant every stretch: Int {
      if 64 * at <= stretch < 64 * (at + line_size) {
        bits.line_has(union, at, stretch) == any i in 0..done { bits.holds(sets[i], stretch) }
      }
    }

    union = bits.either(union, bits.line_at(set, at))
  }

  union
}

inline fn Blocks.add_line(edit self, obstacle: Size, at: Size, line: Line) {
  require obstacle < @by_obstacle.size, at + line_size <= @all.stretches.size
  claim @has_same_others_as(old self, obstacle)
  claim every i in 0..@all.stretches.size {
    @all.stretches[i]
      == if at <= i < at + line_size {
        (old @all.stretches)[i] | line[i - at]
      } else {
        (old @all.stretches)[i]
      }
  }

  claim every i in 0..@all.stretches.size {
    before = (old @by_obstacle)[obstacle][i]
    @by_obstacle[obstacle][i]
      == if at <= i < at + line_size { before | line[i - at] } else { before }
  }

  edit set = @by_obstacle[obstacle]
  bits.store_line(edit set, at, bits.either(line, bits.line_at(set, at)))
  bits.store_line(edit @all.stretches, at, bits.either(line, bits.line_at(@all.stretches, at)))
}
