// Everything that's worked out ahead of time: the poses, the moves and the index.

import crc
import cursor
import parallel

part roadmap_file, roadmap_sweeps

import ./bits { Word }
import ./grid { Cell, Grid, Point }
import ./index { Index }
import ./network { Move, MoveId, Network, PoseId }
import ./runs { Runs }
import ./stretches { StretchCount, StretchId }

// A longer chain of differences makes the index smaller, and an obstacle's edge slower to look up.
pub const default_max_chain = 8

// A case that holds a number has the position of the pose or the move that's at fault.
pub type RecordError =
  | bad_pose(Int)
  | bad_move(Int)
  | bad_sweep(Int)
  | too_large
  | bad_stretch_count

RecordError is Shown {
  fn text(self) -> Text {
    match self {
      :bad_pose(pose) => "pose {pose} needs one finite angle for each joint"
      :bad_move(move) => "move {move} has to join two different poses, and cost at least 1"
      :bad_sweep(move) => "move {move} sweeps a cell that isn't in the grid"
      :too_large =>
        "a roadmap may have 2^29 poses, and its stretches and index have to fit in 32 bits"
      :bad_stretch_count => "a move has to have from 1 to 16 stretches"
    }
  }
}

pub type Roadmap {
  pub readonly grid: Grid,
  pub readonly joint_count: u32,
  // How many equal shares of its time each move is divided into, each with its own sweep.
  pub readonly stretch_count: StretchCount,
  // The first pose's angles, then the second's, and so on.
  angles: List<F64>,
  internal readonly network: Network,
  internal readonly index: Index,
}
  claim @index.is_for(@grid) and @index.stretch_total == @network.moves.size * @stretch_count
  claim (@joint_count == 0) == (@network.pose_count == 0)
  claim @angles.size == @joint_count * @network.pose_count
    and every angle in @angles { angle.is_finite() }

// Whether the recorded sweep of one of a move's stretches includes a cell.
pub spec fn Roadmap.stretch_sweeps(self, move: Int, stretch: Int, cell: Int) -> Bool {
  @index.sweeps(move * @stretch_count + stretch, cell)
}

// A move's recorded sweep is those of its stretches together.
pub spec fn Roadmap.sweeps(self, move: Int, cell: Int) -> Bool {
  any stretch in 0..@stretch_count { @stretch_sweeps(move, stretch, cell) }
}

// Makes a roadmap from a network of your own. Each pose is a list of joint angles, and `sweep`
// returns the cells that a move touches, in any order. The index is smallest if moves with similar
// sweeps are next to each other.
pub fn Roadmap.record(
  grid: Grid,
  poses: [List<F64>],
  moves: [Move],
  sweep: pure fn(MoveId) -> List<Cell>,
  max_chain: u8 = default_max_chain,
) -> Roadmap fails RecordError {
  // The roadmap has the grid and the moves that it was given, and each sweep is recorded exactly.
  claim if succeeds { identical(result.grid, grid) and result.moves() == moves }
  claim if succeeds {
    every move: MoveId {
      every cell: Cell {
        if move < moves.size { result.sweeps(move, cell) == sweep(move).has(cell) }
      }
    }
  }

  Roadmap.record_stretches(grid, poses, moves, 1, (move, _) => sweep(move), max_chain)
}

// The same, with every move divided into 1 to 16 stretches. `sweep` is given a move and one of its
// stretches, which count from 0 at the move's first pose.
pub fn Roadmap.record_stretches(
  grid: Grid,
  poses: [List<F64>],
  moves: [Move],
  stretch_count: Int,
  sweep: pure fn(MoveId, Int) -> List<Cell>,
  max_chain: u8 = default_max_chain,
) -> Roadmap fails RecordError {
  claim if succeeds {
    identical(result.grid, grid)
      and result.moves() == moves
      and result.stretch_count == stretch_count
  }

  claim if succeeds {
    every move: MoveId {
      every stretch in 0..stretch_count {
        every cell: Cell {
          if move < moves.size {
            result.stretch_sweeps(move, stretch, cell) == sweep(move, stretch).has(cell)
          }
        }
      }
    }
  }

  count = StretchCount.of(stretch_count) else fail :bad_stretch_count
  if network.is_too_large(poses.size, moves.size * count) { fail :too_large }
  (pose_count, stretch_total) = (u32(poses.size), u32(moves.size * count))
  joint_count = u32.of(poses.first()?.size else 0) else fail :too_large
  var angles = List<F64>()
  for id, pose in poses {
    invariant angles.size == joint_count * id and every angle in angles { angle.is_finite() }
    invariant id == 0 or joint_count > 0

    if pose.is_empty() or pose.size != joint_count or not pose.all(angle => angle.is_finite()) {
      fail :bad_pose(id)
    }

    angles.extend(pose)
  }

  if moves.find_where(move => not network.is_valid(move, pose_count)) is some(id) {
    fail :bad_move(id)
  }

  packed = pack_sweeps(grid, stretch_total, max_chain, id => {
    sweep(u32(id / count), id % count)
  }) catch :bad_sweep(id) {
    fail :bad_sweep(id / count)
  }

  prove every move: MoveId {
    every stretch in 0..count {
      every cell: Cell {
        if move < moves.size {
          packed.sweeps(move * count + stretch, cell) == sweep(move, stretch).has(cell)
        }
      }
    }
  } by {
    stretches.numbers_are_distinct(move, stretch, moves.size, count)
    number = u32(move * count + stretch)
    prove packed.sweeps(number, cell) == sweep(u32(number / count), number % count).has(cell)
  }

  Roadmap {
    grid,
    joint_count,
    stretch_count: count,
    angles,
    network: Network.new(pose_count, copy moves),
    index: packed,
  }
}

// The claims of `record` are only proved for the closures that this package passes it. This one
// can give any sweeps at all.
pub fn any_sweeps_are_recorded(
  grid: Grid,
  poses: [List<F64>],
  moves: [Move],
  sweeps: [List<Cell>],
) -> Roadmap fails RecordError {
  require sweeps.size == moves.size
  claim if succeeds {
    every move: MoveId {
      every cell: Cell {
        if move < moves.size { result.sweeps(move, cell) == sweeps[move].has(cell) }
      }
    }
  }

  Roadmap.record(grid, poses, moves, move => sweeps[move])
}

// The same for `record_stretches`.
pub fn any_stretches_are_recorded(
  grid: Grid,
  poses: [List<F64>],
  moves: [Move],
  count: Int,
  sweeps: [List<List<Cell>>],
) -> Roadmap fails RecordError {
  require sweeps.size == moves.size, sweeps.all(move => move.size == count)
  claim if succeeds {
    every move: MoveId {
      every stretch in 0..count {
        every cell: Cell {
          if move < moves.size {
            result.stretch_sweeps(move, stretch, cell) == sweeps[move][stretch].has(cell)
          }
        }
      }
    }
  }

  Roadmap.record_stretches(grid, poses, moves, count, (move, stretch) => sweeps[move][stretch])
}

pub fn Roadmap.pose_count(self) -> u32 { @network.pose_count }

// Returns a pose's angle for each joint.
pub fn Roadmap.pose(self, id: PoseId) -> [F64] {
  require id < @pose_count()
  claim never panics

  @angles.chunk(id, @joint_count)
}

// A move's number is its position here.
pub fn Roadmap.moves(self) -> [Move] { @network.moves }

// How many bytes the index from cells to moves takes.
pub fn Roadmap.index_size(self) -> Int { @index.byte_size() }
