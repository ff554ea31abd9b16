// Everything that's worked out ahead of time: the poses, the moves and the index.

import crc
import cursor { Cursor }
import parallel

part roadmap_file

import ./bits { Word }
import ./grid { Cell, Grid, Point }
import ./index { Index }
import ./network { Move, MoveId, Network, PoseId }
import ./runs { Runs }

// A longer chain of differences makes the index smaller, and an obstacle's edge slower to look up.
pub const default_max_chain = 8

// Sweeps are worked out this many at a time, so that few are held in memory, and each core takes a
// share of them at a time. Both are multiples of 64.
const batch_size = 8_192
const share_size = 256

// A case that holds a number has the position of the pose or the move that's at fault.
pub type RecordError = bad_pose(Int) | bad_move(Int) | bad_sweep(Int) | too_large

RecordError is Shown {
  fn text(self) -> Text {
    match self {
      :bad_pose(pose) => "pose {pose} needs one finite angle for each joint"
      :bad_move(move) => "move {move} has to join two different poses, and cost at least 1"
      :bad_sweep(move) => "move {move} sweeps a cell that isn't in the grid"
      :too_large => "a roadmap's counts and the size of its index have to fit in 32 bits"
    }
  }
}

pub type Roadmap {
  pub readonly grid: Grid,
  pub readonly joint_count: u32,
  // The first pose's angles, then the second's, and so on.
  angles: List<F64>,
  internal readonly network: Network,
  internal readonly index: Index,
}

// Makes a roadmap from a network of your own. Each pose is a list of joint angles, and `sweep`
// returns the cells that a move touches, in any order. The index is smallest if moves with similar
// sweeps are next to each other.
pub fn Roadmap.record(
  grid: Grid,
  poses: [List<F64>],
  moves: [Move],
  sweep: pure fn(MoveId) -> List<Cell>,
  max_chain: u8 = default_max_chain,
) -> Roadmap fails RecordError {
  pose_count = u32.of(poses.size) else fail :too_large
  move_count = u32.of(moves.size) else fail :too_large
  joint_count = u32.of(poses.first()?.size else 0) else fail :too_large
  for id, pose in poses {
    if pose.is_empty() or pose.size != joint_count or not pose.all(angle => angle.is_finite()) {
      fail :bad_pose(id)
    }
  }

  if moves.find_where(move => not network.is_valid(move, pose_count)) is some(id) {
    fail :bad_move(id)
  }

  var moves_of_cell = List.filled(grid.cell_count, Runs.new())
  for first in 0..moves.size by batch_size {
    end = min(first + batch_size, moves.size)
    shares = parallel.filled_by((end - first).ceil_div(share_size), share => {
      start = first + share * share_size
      words_by_cell(grid, start, min(start + share_size, end), sweep)
    })

    for share in shares {
      for (cell, word) in share { moves_of_cell[cell].push_word(word) }
    }
  }

  Roadmap {
    grid,
    joint_count,
    angles: poses.flatten(),
    network: Network.new(pose_count, copy moves),
    index: Index.pack(grid, move_count, moves_of_cell, max_chain) catch _ { fail :too_large },
  }
}

// Turns the sweeps of a range of moves around. For each 64 moves in turn, it lists the cells that
// any of them sweeps, with the word that says which do.
fn words_by_cell(
  grid: Grid,
  first: Size,
  end: Size,
  sweep: pure fn(MoveId) -> List<Cell>,
) -> List<(Cell, Word)> fails RecordError {
  var found = List<(Cell, Word)>()
  var swept = List<Cell>()
  var word_of = List.filled(grid.cell_count, u64(0))
  for move in first..end {
    for cell in sweep(u32(move)) {
      if cell >= grid.cell_count { fail :bad_sweep(move) }
      if word_of[cell] == 0 { swept.push(cell) }
      word_of[cell] |= u64(1) << (move & 63)
    }

    if move & 63 == 63 or move == end - 1 {
      for cell in swept {
        found.push((cell, Word.new(u32(move >> 6), replace(edit word_of[cell], 0))))
      }

      swept.clear()
    }
  }

  found
}

pub fn Roadmap.pose_count(self) -> u32 { @network.pose_count }

// Returns a pose's angle for each joint.
pub fn Roadmap.pose(self, id: PoseId) -> [F64] {
  require id < @pose_count()

  @angles.chunk(id, @joint_count)
}

// A move's number is its position here.
pub fn Roadmap.moves(self) -> [Move] { @network.moves }

// How many bytes the index from cells to moves takes.
pub fn Roadmap.index_size(self) -> Int { @index.byte_size() }
