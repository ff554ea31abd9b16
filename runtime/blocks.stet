// Keeps track of which moves are blocked, as obstacles come and go.
//
// Each obstacle has its own bit set of moves that it blocks, so there are no counts that could
// drift. An obstacle's moves are close together, so most of each set is passed over.

import ./bits { line_size }

pub type Blocks {
  pub readonly by_obstacle: List<List<u64>>,
  // The moves that at least one obstacle blocks.
  pub readonly all: List<u64>,
}
  claim every set in @by_obstacle { set.size == @all.size }
  tested claim every move: u32 {
    if move < 64 * @all.size {
      bits.has(@all, move) == any set in @by_obstacle { bits.has(set, move) }
    }
  }

pub fn Blocks.new(obstacle_count: Size, move_count: Size) -> Blocks {
  no_moves = bits.empty(move_count)
  Blocks { by_obstacle: List.filled(obstacle_count, no_moves), all: no_moves }
}

// Replaces the moves that one obstacle blocks, and empties the set that they came in.
pub simd fn Blocks.replace(edit self, obstacle: Size, edit moves: [u64]) {
  require obstacle < @by_obstacle.size, moves.size == @all.size
  tested claim @by_obstacle == (old @by_obstacle).with_item_at(obstacle, old moves)

  for at in 0..moves.size by line_size {
    line = bits.line_at(moves, at)
    bits.store_line(edit moves, at, [0; line_size])
    if bits.is_same_line(line, bits.line_at(@by_obstacle[obstacle], at)) { continue }

    bits.store_line(edit @by_obstacle[obstacle], at, line)
    var blocked = line
    for set in @by_obstacle { blocked = bits.either(blocked, bits.line_at(set, at)) }
    bits.store_line(edit @all, at, blocked)
  }
}

// Adds to the moves that one obstacle blocks, and empties the set that they came in.
pub simd fn Blocks.add(edit self, obstacle: Size, edit moves: [u64]) {
  require obstacle < @by_obstacle.size, moves.size == @all.size

  edit set = @by_obstacle[obstacle]
  for at in 0..moves.size by line_size {
    line = bits.line_at(moves, at)
    if bits.is_same_line(line, [0; line_size]) { continue }

    bits.store_line(edit moves, at, [0; line_size])
    bits.store_line(edit set, at, bits.either(line, bits.line_at(set, at)))
    bits.store_line(edit @all, at, bits.either(line, bits.line_at(@all, at)))
  }
}
