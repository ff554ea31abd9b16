// Small roadmaps for the cases that were worked by hand.

import armindex { Arm, Cell, Grid, Joint, Layout, Move, Planner, Point, Roadmap }

// Move 0 joins poses 0 and 1, and each of those has a move to pose 2. Move 3 is so short that its
// borders are at 2.5, 5 and 7.5 ms.
pub fn network(cost_of_move_1: u32 = 100, cost_of_move_2: u32 = 300) -> Roadmap {
  moves = [
    Move { from: 0, to: 1, cost: 400 },
    Move { from: 1, to: 2, cost: cost_of_move_1 },
    Move { from: 0, to: 2, cost: cost_of_move_2 },
    Move { from: 3, to: 2, cost: 10 },
  ]

  cells: List<List<Cell>> = [[0, 1, 2, 3], [4, 4, 4, 4], [5, 5, 5, 5], [6, 7, 8, 9]]
  grid = Grid.new(Point {}, 1.0, 10, 1, 1)
  poses = List.filled_by(4, i => [F64(i)].list())
  Roadmap.record_stretches(grid, poses, moves, 4, (move, stretch) => [cells[move][stretch]])
}

// A test that calls this also runs after saving and loading, and with the extremes of cache size.
pub fn each_planner(map: Roadmap, obstacle_count: Size = 2) -> Planner {
  used = if each(false, true) { Roadmap.from_bytes(map.to_bytes()) } else { map }
  cache_sizes: List<Size?> = [none, 0, 1 << 56]
  Planner.new(used, obstacle_count, each(cache_sizes))
}

// A bar makes half a turn in 2 s.
pub fn turning_bar(stretch_count: Int) -> Roadmap {
  bar = Joint {
    axis: :z,
    low: -90.0,
    high: 90.0,
    speed: 90.0,
    link: Point { x: 200.0 },
    radius: 10.0,
  }

  grid = Grid.new(Point { x: -240.0, y: -240.0 }, 20.0, 24, 24, 5)
  layout = Layout { pose_count: 0, stretch_count }
  map = armindex.lay_out(Arm.new(Point { z: 50.0 }, [bar]), grid, [[-90.0], [90.0]], layout)
  expect map.moves() == [Move { from: 0, to: 1, cost: 2_000 }]
  map
}
