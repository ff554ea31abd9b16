// A program that uses the package. An arm goes from a tray on one side of the table to a bin on the
// other, while people put things in its way.

import armindex { Arm, Grid, Joint, Layout, Planner, Point, Roadmap }

// The stations, which are the first poses in the roadmap.
const tray = 0
const bin = 1

// The obstacles.
const bottle = 0
const hand = 1

// This half would run once, on a laptop.
fn prepare() -> List<u8> {
  // With every joint at 0, the arm points straight up. Lengths are in millimeters.
  turntable = Joint {
    axis: :z,
    low: -120.0,
    high: 120.0,
    speed: 90.0,
    link: Point { z: 80.0 },
    radius: 30.0,
  }

  shoulder = Joint {
    axis: :y,
    low: -20.0,
    high: 90.0,
    speed: 45.0,
    link: Point { z: 160.0 },
    radius: 15.0,
  }

  elbow = Joint {
    axis: :y,
    low: 0.0,
    high: 130.0,
    speed: 60.0,
    link: Point { z: 160.0 },
    radius: 12.0,
  }

  arm = Arm.new(Point {}, [turntable, shoulder, elbow])

  grid = Grid.new(Point { x: -360.0, y: -360.0 }, 30.0, columns: 24, rows: 24, layers: 15)
  stations: List<List<F64>> = [[-60.0, 65.0, 70.0], [60.0, 65.0, 70.0]]
  armindex.lay_out(arm, grid, stations, Layout { pose_count: 400 }).to_bytes()
}

fn report(edit planner: Planner, event: Str) {
  Console.print("{event}: {planner.blocked_count()} moves are blocked.")
  route = planner.route(tray, bin) else {
    Console.print("  There's no route.")
    return
  }

  Console.print("  {route.moves().size} moves take {route.cost} ms:")
  poses = route.poses().map(pose => planner.map.pose(pose).map(angle => angle.to_fixed(0)))
  Console.print("  {poses.map(angles => angles.join(",")).join("  ")}")
}

// This half would run on the controller, which would read the bytes from a file.
fn main() {
  saved = prepare()
  var planner = Planner.new(Roadmap.from_bytes(saved), obstacle_count: 2)
  grid = planner.map.grid
  Console.print("The roadmap has {planner.map.moves().size} moves, in {saved.size / 1_000} kB.")
  report(edit planner, "The table is empty")

  planner.place(
    bottle,
    grid.cells_in_box(Point { x: 170.0, y: -35.0 }, Point { x: 240.0, y: 35.0, z: 250.0 }),
  )
  report(edit planner, "A bottle is put in the middle")

  planner.place(
    hand,
    grid.cells_in_box(Point { x: 90.0, y: 190.0 }, Point { x: 170.0, y: 300.0, z: 60.0 }),
  )
  report(edit planner, "A hand reaches into the bin")

  planner.remove(bottle)
  report(edit planner, "The bottle is taken away")

  planner.remove(hand)
  report(edit planner, "The hand is taken away")
}
