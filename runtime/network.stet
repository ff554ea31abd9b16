// The poses and the moves between them, as a graph that knows nothing of geometry.

// Poses and moves are both numbered from 0.
pub type PoseId = u32
pub type MoveId = u32

// A move can be made in either direction, at the same cost, which is at least 1.
pub data Move { from: PoseId, to: PoseId, cost: u32 }

// A move, as it's seen from one of its ends.
pub data Exit { to: PoseId, move: MoveId, cost: u32 }

// With more poses than this, a search could overflow as it adds up the costs of the dearest moves.
pub const max_pose_count = 1 << 29
pub const max_move_cost = (1 << 32) - 1

// A search numbers an entry for each move and one more, from 1, in 32 bits.
pub const max_move_count = (1 << 32) - 2

pub fn is_too_large(pose_count: Int, move_count: Int) -> Bool {
  pose_count > max_pose_count or move_count > max_move_count
}

pub type Network {
  pub readonly pose_count: u32,
  pub readonly moves: List<Move>,
  // A pose's exits run from its start to the next pose's.
  pub readonly starts: List<Size>,
  pub readonly exits: List<Exit>,
}
  claim @pose_count <= max_pose_count and @moves.size <= max_move_count
  claim every move in @moves { is_valid(move, @pose_count) }
  claim @starts.size == @pose_count + 1
  claim every pose in 0..@pose_count { @starts[pose] <= @starts[pose + 1] <= @exits.size }

  // A pose's exits are just the moves that have an end there.
  claim every pose in 0..@pose_count {
    are_exits(@exits[@starts[pose]..@starts[pose + 1]], @moves, @moves.size, pose)
  }

pub spec fn Move.joins(self, a: PoseId, b: PoseId) -> Bool {
  (@from == a and @to == b) or (@from == b and @to == a)
}

pub spec fn Exit.leaves(self, pose: PoseId, moves: [Move]) -> Bool {
  @move < moves.size and moves[@move].joins(pose, @to) and moves[@move].cost == @cost
}

// Whether a list has just the exits from a pose by the first moves.
spec fn are_exits(exits: [Exit], moves: [Move], count: Int, pose: PoseId) -> Bool {
  every exit: Exit {
    exits.has(exit) == (exit.move < count and exit.leaves(pose, moves))
  }
}

// A free move is ruled out because it would let a cheapest route go around in circles.
pub fn is_valid(move: Move, pose_count: u32) -> Bool {
  move.from < pose_count and move.to < pose_count and move.from != move.to and move.cost > 0
}

pub fn Network.new(pose_count: u32, take moves: List<Move>) -> Network {
  require pose_count <= max_pose_count, moves.size <= max_move_count
  require moves.all(move => is_valid(move, pose_count))
  claim never panics
  claim result.pose_count == pose_count and result.moves == moves

  starts = starts_of(pose_count, moves)
  var exits = List.filled(2 * moves.size, Exit { to: 0, move: 0, cost: 0 })
  var next = copy starts
  for id, move in moves {
    invariant every pose in 0..pose_count {
      next[pose] == starts[pose] + ends_at(moves, id, pose) and next[pose] <= starts[pose + 1]
    }

    invariant every pose in 0..pose_count {
      are_exits(exits[starts[pose]..next[pose]], moves, id, pose)
    }

    proof more_moves_have_more_ends(moves, id + 1, moves.size, move.from)
    proof more_moves_have_more_ends(moves, id + 1, moves.size, move.to)
    out = Exit { to: move.to, move: u32(id), cost: move.cost }
    add_exit(edit exits, edit next, proof_only(starts), move.from, out)
    add_exit(edit exits, edit next, proof_only(starts), move.to, Exit { ..out, to: move.from })
  }

  Network { pose_count, moves, starts, exits }
}

inline fn add_exit(
  edit exits: [Exit],
  edit next: [Size],
  starts: ProofOnly<List<Size>>,
  from: PoseId,
  added: Exit,
) {
  spec pose_count = starts.size - 1

  proved require starts.is_sorted(), next.size == starts.size, from < pose_count
  proved require every pose in 0..pose_count {
    starts[pose] <= next[pose] <= starts[pose + 1] <= exits.size
  }

  proved require next[from] < starts[from + 1]
  claim never panics
  claim every pose in 0..pose_count { next[pose] == (old next)[pose] + Int(pose == from) }
  claim every pose in 0..pose_count {
    before = (old exits)[starts[pose]..(old next)[pose]]
    exits[starts[pose]..next[pose]] == if pose == from { before + [added] } else { before }
  }

  exits[next[from]] = added
  next[from] += 1
}

fn starts_of(pose_count: u32, moves: [Move]) -> List<Size> {
  proved require moves.size < 1 << 32, every move in moves { is_valid(move, pose_count) }
  claim never panics
  claim result.size == pose_count + 1 and result.is_sorted()
  claim every pose in 0..pose_count {
    result[pose + 1] == result[pose] + ends_at(moves, moves.size, pose)
      and result[pose + 1] <= 2 * moves.size
  }

  var starts = List<Size>.filled(Int(pose_count) + 1, 0)
  for move in moves {
    starts[move.from + 1] += 1
    starts[move.to + 1] += 1
  }

  for done in 0..pose_count {
    invariant starts[done] == ends_before(moves, moves.size, done)
    invariant every pose in 0..pose_count {
      starts[pose + 1]
          == ends_at(moves, moves.size, pose) + (if pose < done { starts[pose] } else { 0 })
        and starts[pose + 1] <= 2 * moves.size
    }

    starts[done + 1] += starts[done]
  }

  starts
}

// How many ends of the first moves are at a pose.
spec fn ends_at(moves: [Move], count: Int, pose: Int) -> Int {
  require 0 <= count <= moves.size
  claim 0 <= result <= 2 * count
  claim result == ends_before(moves, count, pose + 1) - ends_before(moves, count, pose)

  if count == 0 { return 0 }
  ends_at(moves, count - 1, pose)
    + Int(moves[count - 1].from == pose)
    + Int(moves[count - 1].to == pose)
}

spec fn ends_before(moves: [Move], count: Int, pose: Int) -> Int {
  require 0 <= count <= moves.size
  claim 0 <= result <= 2 * count

  if count == 0 { return 0 }
  ends_before(moves, count - 1, pose)
    + Int(moves[count - 1].from < pose)
    + Int(moves[count - 1].to < pose)
}

proof fn more_moves_have_more_ends(moves: [Move], fewer: Int, more: Int, pose: Int) {
  require 0 <= fewer <= more <= moves.size
  claim ends_at(moves, fewer, pose) <= ends_at(moves, more, pose)

  if fewer < more { more_moves_have_more_ends(moves, fewer, more - 1, pose) }
}

pub inline fn Network.exits_of(self, pose: PoseId) -> [Exit] {
  proved require pose < @pose_count
  claim never panics
  claim every exit: Exit { result.has(exit) == exit.leaves(pose, @moves) }

  @exits[@starts[pose]..@starts[pose + 1]]
}

// Starts fetching about as many exits as a pose has.
pub inline fn Network.prefetch_exits(self, first: Size) {
  for i in 0..3 { @exits.prefetch(first + 5 * i) }
}

pub fn Move.other_end(self, pose: PoseId) -> PoseId {
  if pose == @from { @to } else { @from }
}
