// Checks that stations take about as long to lay out as other poses do, however many there are.

import armindex { Layout, Planner }
import random
import ../bench/timing { best_time, compare }
import ../tests/readme_example { readme_roadmap }

data WrongRoadmap { move_count: Int, cost: Int? }

fn check_time(what: Str, stations: [List<F64>]) {
  others =
    best_time(() => _ = readme_roadmap([], Layout { pose_count: u32(stations.size) }), tries: 2)
  time = best_time(() => _ = readme_roadmap(stations, Layout { pose_count: 0 }), tries: 2)
  compare("{stations.size} stations in {what}", time, others)
}

fn check_lattice() {
  var stations = List<List<F64>>()
  for a in -120..=120 by 4 {
    for b in -20..=60 by 4 {
      for c in -20..=60 by 4 { stations.push([F64(a), F64(b), F64(c)]) }
    }
  }

  var planner = Planner.new(readme_roadmap(stations, Layout { pose_count: 0 }), 0)
  move_count = planner.map.moves().size
  cost = planner.route(0, u32(stations.size - 1))?.cost
  if move_count != 211_864 or cost != 4_020 { fail WrongRoadmap { move_count, cost } }

  check_time("a lattice", stations)
}

// Each tray is a cube of random poses, which is some degrees wide.
fn check_trays(tray_count: Size, width: F64, edit rng: random.Rng) {
  var stations = List<List<F64>>()
  for _ in 0..tray_count {
    corner = [200.0 * rng.float() - 120.0, 40.0 * rng.float() - 20.0, 40.0 * rng.float() - 20.0]
    for _ in 0..30_000 / tray_count {
      stations.push(corner.map(angle => angle + width * rng.float()))
    }
  }

  check_time("{tray_count.with_noun("tray", "trays")}, {width} degrees wide", stations)
}

fn main() {
  // A row has the longest routes, and small trays need the most moves to station 0.
  check_time("a row", List.filled_by(30_000, i => [F64(i) / 125.0 - 120.0, 30.0, 30.0].list()))
  var rng = random.new(1)
  for (count, width) in [(1, 40.0), (10, 4.0), (3_000, 0.1)] { check_trays(count, width, edit rng) }

  // Stations that repeat, or nearly do, all tie as each other's nearest.
  for (count, width) in [(1, 0.0), (2, 0.0), (2, 0.01)] { check_trays(count, width, edit rng) }

  check_lattice()
}
