# Timings
To repeat a timing, build its program from the package's top folder, as in `stet build bench/session.stet -o tmp/session`. The top of each program's file gives its arguments.

These figures are from a shared four-core x86-64 server, where times vary by half from run to run. Only laying out uses more than one core.

session.stet is a club's session, with 20,000 poses, 96,686 moves and 83,824 cells. Laying out takes 2 s in 87 MB, and the file is 13.6 MB. Loading it and replanning for 10,000 frames among eight boxes and a depth camera takes 0.41 s at best: 25 ms to load, 15 µs to move a box, 25 µs to place a reading and 18 µs for a route. That takes 47 MB, of which 22 MB is the cache. With a `cache_size` of 6 MB, it takes 1.6 s and 31 MB.

main.stet puts a box in a new place in each of 2,000 frames, and asks for a route between any two poses.

| Poses | Moves | Cells | Laying out | Index | Moving a box (median, 99%) | Routing (median, 99%) |
|-:|-:|-:|-:|-:|-:|-:|
| 500 | 2,494 | 10,816 of 40 mm | 0.05 s | 165 kB | 3 µs, 40 µs | 2 µs, 40 µs |
| 5,000 | 24,621 | 83,824 of 20 mm | 0.7 s | 3.8 MB | 10 µs, 440 µs | 8 µs, 210 µs |
| 50,000 | 239,489 | 670,592 of 10 mm | 24 s, in 0.8 GB | 107 MB | 0.14 ms, 11 ms | 0.08 ms, 4 ms |

The slow placings are those in cells that haven't been unpacked yet. The slow routes are mostly ties, and in a network where nearly every route ties, such as a lattice of equal costs, both searches run in full.

Stations cost about what other poses do, and twice as many take about twice as long. With the arm and the grid of the package's first example, a lattice of 26,901 stations lays out in 0.6 s, and one of 203,401 in 4 s.

This is what stretches cost on the session's roadmap, of 20,000 poses and 20 mm cells. The last column is from `session partway`, which puts a box in a new place in each of 2,000 frames and asks from partway through any move.

| Stretches | File | Laying out | The session's 10,000 frames | Moving a box and asking (median, 99%) |
|-:|-:|-:|-:|-:|
| 1 | 13.6 MB | 2 s, in 87 MB | 0.4 s, in 47 MB | 0.06 ms, 1.4 ms |
| 4 | 30.8 MB | 3 s, in 190 MB | 0.7 s, in 96 MB | 0.10 ms, 2 ms |
| 8 | 43.7 MB | 4 s, in 290 MB | 1.0 s, in 137 MB | 0.14 ms, 3 ms |

While the cache fills, frames are slower: with 8 stretches, the median of the first 100 is 0.6 ms.

With a `cache_size` above the default, `Planner.new` unpacks the cells once to measure them. That takes 0.1 s with 1 stretch and 0.3 s with 8, and the cache is then at most 55 MB or 230 MB.

`session fetch` names a 30 mm part at a station, among the moving boxes and the camera. With 8 stretches, either kind of request takes a median of 0.07 ms, and 99% take up to about 1 ms.

The cells that the named obstacle shares with others may be looked up on every request, which is slow if the cache can't hold them. The time grows with how many cells are shared and how many stretches sweep them, and hardly at all with how many obstacles are in them. With 8 stretches and a `cache_size` of 0, it's 0.2 ms for the part. The box from (150, -100, 0) to (350, 100, 200) has 1,331 cells, and with all of them shared it takes 25 to 40 ms, about as long as placing it, whether one other obstacle is there or seven. With the default cache, that request takes about 0.1 ms.
