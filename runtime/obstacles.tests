import random
import ../tests/random_inputs { random_cube, random_obstacle }
import ./grid { Point }
import ./network { Move }
import ./roadmap { Roadmap }

test "without one obstacle, just the others block stretches, whoever owns a cell" (seed: u32) {
  var rng = random.new(seed)
  grid = Grid.new(Point {}, 1.0, 7, 6, 5)
  sweeps = List.filled_by(50, _ => random_cube(grid, F64(rng.below(3)), edit rng))
  moves = List.filled(sweeps.size, Move { from: 0, to: 1, cost: 1 })
  map = Roadmap.record(grid, [[0.0], [1.0]], moves, id => sweeps[id])

  var obstacles = Obstacles.new(map, 3, cache_size: [0, 100_000][rng.below(2)])
  var cells = List.filled(3, List<Cell>())
  for _ in 0..12 {
    moved = rng.below(3)
    cube = random_cube(grid, 3.0, edit rng)
    cells[moved] = random_obstacle(grid, cells, cube, edit rng)
    obstacles.place(map.index, moved, cells[moved])

    left_out = rng.below(3)
    obstacles.leave_out(map.index, left_out)
    blocked = obstacles.to_avoid(left_out).stretches
    occupied = Set.of(cells[(left_out + 1) % 3] + cells[(left_out + 2) % 3])
    for id, sweep in sweeps {
      expect bits.has(blocked, u32(id)) == sweep.any(cell => occupied.has(cell))
    }
  }
}
