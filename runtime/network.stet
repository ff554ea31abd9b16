// The poses and the moves between them, as a graph that knows nothing of geometry.

// Poses and moves are both numbered from 0.
pub type PoseId = u32
pub type MoveId = u32

// A move can be made in either direction, at the same cost, which is at least 1.
pub data Move { from: PoseId, to: PoseId, cost: u32 }

// A move, as it's seen from one of its ends.
pub data Exit { to: PoseId, move: MoveId, cost: u32 }

pub type Network {
  pub readonly pose_count: u32,
  pub readonly moves: List<Move>,
  // A pose's exits run from its start to the next pose's.
  pub readonly starts: List<Size>,
  pub readonly exits: List<Exit>,
}

// A free move is ruled out because it would let a cheapest route go around in circles.
pub fn is_valid(move: Move, pose_count: u32) -> Bool {
  move.from < pose_count and move.to < pose_count and move.from != move.to and move.cost > 0
}

pub fn Network.new(pose_count: u32, take moves: List<Move>) -> Network {
  require moves.all(move => is_valid(move, pose_count))
  claim result.pose_count == pose_count and result.moves == moves

  var starts = List<Size>.filled(Int(pose_count) + 1, 0)
  for move in moves {
    starts[move.from + 1] += 1
    starts[move.to + 1] += 1
  }

  for pose in 0..pose_count { starts[pose + 1] += starts[pose] }

  var exits = List.filled(2 * moves.size, Exit { to: 0, move: 0, cost: 0 })
  var next = copy starts
  for id, move in moves {
    for (from, to) in [(move.from, move.to), (move.to, move.from)] {
      exits[next[from]] = Exit { to, move: u32(id), cost: move.cost }
      next[from] += 1
    }
  }

  Network { pose_count, moves, starts, exits }
}

pub inline fn Network.exits_of(self, pose: PoseId) -> [Exit] {
  @exits[@starts[pose]..@starts[pose + 1]]
}

// Starts fetching about as many exits as a pose has.
pub inline fn Network.prefetch_exits(self, first: Size) {
  for i in 0..3 { @exits.prefetch(first + 5 * i) }
}

pub fn Move.other_end(self, pose: PoseId) -> PoseId {
  if pose == @from { @to } else { @from }
}
