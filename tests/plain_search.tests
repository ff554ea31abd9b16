// Dijkstra's algorithm from both ends, as the package first did it. Among routes that cost the
// same, the package still has to choose the one that this does. It calls none of the package's
// code.

import ./plain { PlainMove }

pub data PlainRoute { cost: Int, poses: List<u32>, moves: List<u32> }

data Entry { cost: Int, pose: Int }

// The order in which this heap gives up equal costs is part of the choice.
type Side { costs: List<Int?>, arrivals: List<Int>, heap: List<Entry> }

fn Side.new(pose_count: Int, end: Int) -> Side {
  var costs = List<Int?>.filled(pose_count, none)
  costs[end] = 0
  Side { costs, arrivals: List.filled(pose_count, 0), heap: [Entry { cost: 0, pose: end }] }
}

fn Side.lift(edit self, start: Int, entry: Entry) {
  var gap = start
  while gap > 0 and @heap[(gap - 1) / 2].cost > entry.cost {
    @heap[gap] = @heap[(gap - 1) / 2]
    gap = (gap - 1) / 2
  }

  @heap[gap] = entry
}

fn Side.pop(edit self) -> Entry {
  first = @heap[0]
  last = @heap.pop() else panic("it has a first")
  var gap = 0
  while 2 * gap + 1 < @heap.size {
    left = 2 * gap + 1
    is_right = left + 1 < @heap.size and @heap[left + 1].cost < @heap[left].cost
    @heap[gap] = @heap[left + Int(is_right)]
    gap = left + Int(is_right)
  }

  if not @heap.is_empty() { @lift(gap, last) }
  first
}

fn Side.reach(edit self, entry: Entry, arrival: Int) {
  if @costs[entry.pose] is none { @heap.push(entry) }
  @lift(@heap.find_last_where(each => each.pose == entry.pose) else panic("it's queued"), entry)
  @costs[entry.pose] = entry.cost
  @arrivals[entry.pose] = arrival
}

fn other_end(move: PlainMove, pose: Int) -> Int { move.from + move.to - pose }

// The poses and the moves from a pose back to the side's end.
fn Side.trace(self, moves: [PlainMove], start: Int) -> (List<u32>, List<u32>) {
  var poses: List<u32> = [u32(start)], ids = List<u32>(), pose = start
  while @costs[pose] != 0 {
    ids.push(u32(@arrivals[pose]))
    pose = other_end(moves[@arrivals[pose]], pose)
    poses.push(u32(pose))
  }

  (poses, ids)
}

pub fn plain_route(pose_count: Int, moves: [PlainMove], from: Int, to: Int) -> PlainRoute? {
  var exits = List.filled(pose_count, List<Int>())
  for id, move in moves {
    if move.is_blocked { continue }
    exits[move.from].push(id)
    exits[move.to].push(id)
  }

  var sides = [Side.new(pose_count, from), Side.new(pose_count, to)]
  var best: Entry? = if from == to { Entry { cost: 0, pose: from } } else { none }
  while sides.all(side => not side.heap.is_empty()) {
    if best is some(found) and sides.sum(side => side.heap[0].cost) >= found.cost { break }
    turn = Int(sides[0].heap.size > sides[1].heap.size)
    nearest = sides[turn].pop()
    for id in exits[nearest.pose] {
      (cost, pose) = (nearest.cost + moves[id].cost, other_end(moves[id], nearest.pose))
      if sides[turn].costs[pose] is some(known) and known <= cost { continue }
      sides[turn].reach(Entry { cost, pose }, id)

      rest = sides[1 - turn].costs[pose] else continue
      if best is some(found) and found.cost <= cost + rest { continue }
      best = Entry { cost: cost + rest, pose }
    }
  }

  meeting = try best
  (first_poses, first_moves) = sides[0].trace(moves, meeting.pose)
  (last_poses, last_moves) = sides[1].trace(moves, meeting.pose)
  PlainRoute {
    cost: meeting.cost,
    poses: first_poses.reversed() + last_poses[1..],
    moves: first_moves.reversed() + last_moves,
  }
}
