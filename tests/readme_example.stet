// The arm, grid, stations and obstacles of README.md's examples. This isn't a .tests file, because
// a script in test/ uses it too.

import armindex { Arm, Cell, Grid, Joint, Layout, Point, Roadmap }

pub fn readme_arm() -> Arm {
  hinge = Joint {
    axis: :y,
    low: -20.0,
    high: 120.0,
    speed: 60.0,
    link: Point { z: 160.0 },
    radius: 15.0,
  }

  turntable = Joint { ..hinge, axis: :z, low: -120.0, link: Point { z: 80.0 }, radius: 30.0 }
  Arm.new(Point {}, [turntable, hinge, hinge])
}

pub fn readme_grid() -> Grid { Grid.new(Point { x: -360.0, y: -360.0 }, 20.0, 36, 36, 22) }

pub const readme_stations: List<List<F64>> = [[-60.0, 65.0, 70.0], [60.0, 65.0, 70.0]]

pub fn gear_cells() -> List<Cell> {
  readme_grid().cells_in_box(Point { x: 114.0, y: 209.0 }, Point { x: 144.0, y: 239.0, z: 30.0 })
}

pub fn bottle_cells() -> List<Cell> {
  readme_grid().cells_in_box(Point { x: 170.0, y: -35.0 }, Point { x: 240.0, y: 35.0, z: 250.0 })
}

pub fn readme_roadmap(
  stations: [List<F64>] = readme_stations,
  layout: Layout = Layout {},
) -> Roadmap {
  armindex.lay_out(readme_arm(), readme_grid(), stations, layout)
}
