// Times a club's session: a roadmap is laid out and saved, and then a controller loads it and
// replans for 10,000 frames. The digests that it prints change if any answer does.
//
// Usage: session lay-out FILE [STRETCHES]
//        session replan FILE
//        session partway FILE
//        session fetch FILE

import armindex { Grid, Layout, Planner, Point, Roadmap, Route }
import io
import random
import ./club { club_grid, five_joint_arm, part_at, station_count, stations }
import ./scene { Scene, box_count, random_box }
import ./timing { summary }

const frames = 10_000
const partway_frames = 2_000
const fetches = 2_000
const camera = box_count
const wanted_part = camera + 1

data BadArguments {}

fn lay_out(file: Path, stretch_count: Int) {
  grid = club_grid()
  layout = Layout { pose_count: 20_000, stretch_count }
  start = Clock.monotonic()
  map = armindex.lay_out(five_joint_arm(), grid, stations(), layout)
  bytes = map.to_bytes()
  Log.line("laid out in {(Clock.monotonic() - start).ms()} ms")
  Console.print("{map.moves().size} moves, index of {map.index_size()} bytes, file of {bytes.size}")
  io.save(file, bytes)
}

fn mix(edit digest: u64, number: Int) { digest = (digest ^ u64(number)) *% 0x100000001b3 }

fn place_box(edit planner: Planner, scene: Scene, box: Int) {
  if scene.corners(box) is some((low, high)) {
    planner.place(box, planner.map.grid.cells_in_box(low, high))
  } else {
    planner.remove(box)
  }
}

fn replan(file: Path) {
  start = Clock.monotonic()
  var planner = Planner.new(Roadmap.from_bytes(io.read(file)), box_count + 1)
  loading = Clock.monotonic() - start

  var scene = Scene.new(planner.map.grid, 1), rng = random.new(2)
  for box in 0..box_count { place_box(edit planner, scene, box) }

  var boxes = 0s, readings = 0s, routing = 0s
  var cells_seen = 0, routes_found = 0, blocked_digest = u64(0), route_digest = u64(0)
  for frame in 0..frames {
    box = scene.change()
    before_box = Clock.monotonic()
    place_box(edit planner, scene, box)
    boxes += Clock.monotonic() - before_box

    if frame % 5 == 0 {
      cells = scene.camera_reading(frame)
      cells_seen += cells.size
      before_reading = Clock.monotonic()
      planner.place(camera, cells)
      readings += Clock.monotonic() - before_reading
    }

    to = rng.below(station_count)
    from = if rng.chance(0.5) {
      (to + 1 + rng.below(station_count - 1)) % station_count
    } else {
      rng.below(planner.map.pose_count())
    }

    before_route = Clock.monotonic()
    found: read Route? = planner.route(u32(from), u32(to))
    routing += Clock.monotonic() - before_route
    if found is some(route) {
      routes_found += 1
      mix(edit route_digest, route.cost)
      for pose in route.poses() { mix(edit route_digest, pose) }
      for move in route.moves() { mix(edit route_digest, move) }
    }

    mix(edit blocked_digest, planner.blocked_count())
  }

  Log.line("{(loading + boxes + readings + routing).ms()} ms in all")
  Log.line(
    "loading {loading.ms()}, boxes {boxes.ms()}, camera {readings.ms()}, routes {routing.ms()}"
  )
  Console.print(
    "a reading has {cells_seen / (frames / 5)} cells, and {routes_found} frames have a route"
  )
  Console.print("blocked moves {blocked_digest.hex(16)}, routes {route_digest.hex(16)}")
}

// In each frame a box is put in a new place, and the arm is anywhere on any move.
fn replan_from_partway(file: Path) {
  var planner = Planner.new(Roadmap.from_bytes(io.read(file)), box_count), rng = random.new(1)
  var times = List<Duration>(), blocked = 0, escapes = 0
  for frame in 0..partway_frames {
    cells = random_box(planner.map.grid, edit rng)
    move = u32(rng.below(planner.map.moves().size))
    place = rng.below(planner.map.moves()[move].cost + 1)
    goal = u32(rng.below(planner.map.pose_count()))

    start = Clock.monotonic()
    planner.place(frame % box_count, cells)
    has_way_out = planner.route_from_move(move, place, goal) is not none
    times.push(Clock.monotonic() - start)

    if planner.is_blocked(move) {
      blocked += 1
      escapes += Int(has_way_out)
    }
  }

  Console.print("moving a box and asking from partway: {summary(times)}")
  Console.print("the first 100 frames: {summary(times[..100])}")
  Console.print("the arm's move was blocked in {blocked} frames, and {escapes} had a way out")
}

// Before each fetch, a part is put at a station and several boxes are pushed around.
fn fetch_parts(file: Path) {
  var planner = Planner.new(Roadmap.from_bytes(io.read(file)), wanted_part + 1)
  var scene = Scene.new(planner.map.grid, 1), rng = random.new(2)
  var from_poses = List<Duration>(), from_moves = List<Duration>(), reached = 0
  for fetch in 0..fetches {
    station = u32(rng.below(station_count))
    planner.place(wanted_part, part_at(planner.map.grid, station))
    for _ in 0..box_count {
      box = scene.change()
      place_box(edit planner, scene, box)
    }

    planner.place(camera, scene.camera_reading(fetch))
    id = u32(rng.below(planner.map.moves().size))
    move = planner.map.moves()[id]
    place = rng.below(move.cost + 1)

    start = Clock.monotonic()
    if fetch % 2 == 0 {
      reached += Int(planner.route(move.from, station, may_touch: wanted_part) is not none)
      from_poses.push(Clock.monotonic() - start)
    } else {
      reached += Int(
        planner.route_from_move(id, place, station, may_touch: wanted_part) is not none
      )
      from_moves.push(Clock.monotonic() - start)
    }
  }

  Console.print("naming a part, from a pose: {summary(from_poses)}")
  Console.print("naming a part, from partway: {summary(from_moves)}")
  Console.print("{reached} of {fetches} parts could be reached")
}

fn main() {
  match Env.args() {
    ["lay-out", file] => lay_out("{file}", 1)
    ["lay-out", file, count] => lay_out("{file}", count.to_int() else fail BadArguments {})
    ["replan", file] => replan("{file}")
    ["partway", file] => replan_from_partway("{file}")
    ["fetch", file] => fetch_parts("{file}")
    else => fail BadArguments {}
  }
}
