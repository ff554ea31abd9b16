// The club's arm, grid and stations, for the benchmarks and for tests at real size.

import armindex { Arm, Cell, Grid, Joint, Point }

pub fn five_joint_arm() -> Arm {
  Arm.new(Point {}, [
    Joint {
      axis: :z,
      low: -170.0,
      high: 170.0,
      speed: 90.0,
      link: Point { z: 100.0 },
      radius: 40.0,
    },
    Joint {
      axis: :y,
      low: -30.0,
      high: 100.0,
      speed: 60.0,
      link: Point { z: 200.0 },
      radius: 25.0,
    },
    Joint {
      axis: :y,
      low: -20.0,
      high: 140.0,
      speed: 90.0,
      link: Point { z: 180.0 },
      radius: 20.0,
    },
    Joint { axis: :y, low: -90.0, high: 90.0, speed: 180.0, link: Point { z: 30.0 }, radius: 20.0 },
    Joint { axis: :x, low: -60.0, high: 60.0, speed: 180.0, link: Point { z: 70.0 }, radius: 15.0 },
  ])
}

// It's 1,040 mm across and 620 mm high, with the arm in the middle.
pub fn club_grid(cell_size: Int = 20) -> Grid {
  (across, up) = (1_040.ceil_div(cell_size), 620.ceil_div(cell_size))
  Grid.new(Point { x: -520.0, y: -520.0 }, F64(cell_size), across, across, up)
}

pub const station_count = 12

// They're spread around the table, with the tool pointing down from various heights.
pub fn stations() -> List<List<F64>> {
  reaches = [[20.0, 65.0, 50.0], [35.0, 35.0, 60.0], [10.0, 60.0, 70.0], [35.0, 65.0, 40.0]]
  List.filled_by(station_count, i => {
    [shoulder, elbow, wrist] = reaches[i % 4]
    [F64(i) * 28.0 - 154.0, shoulder, elbow, wrist, 0.0].list()
  })
}

// A part that's 30 mm each way, around the arm's tip at a station.
pub fn part_at(grid: Grid, station: Int) -> List<Cell> {
  Point { x, y, z } = five_joint_arm().points(stations()[station]).last() else panic("it has a tip")
  low = Point { x: x - 15.0, y: y - 15.0, z: z - 15.0 }
  grid.cells_in_box(low, Point { x: x + 15.0, y: y + 15.0, z: z + 15.0 })
}
