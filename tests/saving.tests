// Tests turning a roadmap into bytes and back.

import armindex { Grid, Move, Planner, Point, Roadmap }
import codec
import crc

// Its index has an empty cell, whole sets and differences, and its moves fill more than one word.
fn sample(stretch_count: Int = 1) -> Roadmap {
  grid = Grid.new(Point { x: -1.5, y: 2.0, z: 0.25 }, 10.0, 3, 2, 2)
  poses = List.filled_by(5, i => [F64(i), -0.1 * F64(i)].list())
  moves = List.filled_by(70, i => Move { from: u32(i % 4), to: u32(i % 4 + 1), cost: u32(100 - i) })
  Roadmap.record_stretches(grid, poses, moves, stretch_count, (id, stretch) => {
    column = (id + u32(stretch)) % 5
    [column, column + 6, 1 + id / 20, 7 + id / 21]
  })
}

fn with_checksum(body: [u8]) -> List<u8> { concat([body, crc.crc32(0, body).le_bytes()]) }

test "the format, worked by hand" {
  grid = Grid.new(Point { x: 1.0 }, 2.0, 2, 1, 1)
  map = Roadmap.record(grid, [[0.0], [-2.0]], [Move { from: 0, to: 1, cost: 9 }], _ => [1])
  fields = [
    "41524d58 01000000",
    "000000000000f03f 0000000000000000 0000000000000000 0000000000000040",
    "02000000 01000000 01000000",
    "01000000 02000000 01000000",
    "0000000000000000 00000000000000c0",
    "00000000 01000000 09000000",
    "00000000 00000000 02000000",
    "00 01",
  ]

  body = codec.from_hex(fields.join("").replace(" ", "")) else panic("it's all hex")
  expect map.to_bytes() == with_checksum(body)
}

test "the format with stretches, worked by hand" {
  grid = Grid.new(Point { x: 1.0 }, 2.0, 2, 1, 1)
  moves = [Move { from: 0, to: 1, cost: 9 }]
  map = Roadmap.record_stretches(grid, [[0.0], [-2.0]], moves, 3, (_, stretch) => [
    u32(stretch / 2),
  ])
  fields = [
    "41524d58 02000000 03000000",
    "000000000000f03f 0000000000000000 0000000000000000 0000000000000040",
    "02000000 01000000 01000000",
    "01000000 02000000 01000000",
    "0000000000000000 00000000000000c0",
    "00000000 01000000 09000000",
    "00000000 02000000 04000000",
    "00 02 00 09",
  ]

  body = codec.from_hex(fields.join("").replace(" ", "")) else panic("it's all hex")
  expect map.to_bytes() == with_checksum(body)
}

test "a loaded roadmap has the same poses and moves, and each cell blocks the same ones" {
  saved = sample(each(1, 2, 3, 16))
  loaded = Roadmap.from_bytes(saved.to_bytes())
  expect loaded.stretch_count == saved.stretch_count
  expect loaded.to_bytes() == saved.to_bytes() and loaded.moves() == saved.moves()
  for cell in 0..u32(12) { expect loaded.grid.center(cell) == saved.grid.center(cell) }
  for pose in 0..u32(5) { expect loaded.pose(pose) == saved.pose(pose) }

  var before = Planner.new(saved, 1), after = Planner.new(loaded, 1)
  for cell in 0..u32(12) {
    before.place(0, [cell])
    after.place(0, [cell])
    for move in 0..u32(70) { expect after.is_blocked(move) == before.is_blocked(move) }
    expect after.route(0, 4)?.cost == before.route(0, 4)?.cost
  }
}

test "a roadmap with no poses is loaded" {
  empty = Roadmap.record(Grid.new(Point {}, 1.0, 1, 1, 1), [], [], _ => [])
  expect Roadmap.from_bytes(empty.to_bytes()).pose_count() == 0
}

test "other files and other versions are told from damage" {
  expect Roadmap.from_bytes("a shopping list") fails :not_a_roadmap
  var bytes = sample().to_bytes()
  bytes[4] = 3
  expect Roadmap.from_bytes(bytes) fails :unknown_version(3)
}

test "a changed, shortened or lengthened roadmap is refused" {
  bytes = sample(each(1, 3)).to_bytes()
  expect Roadmap.from_bytes(bytes + [0]) fails :damaged
  for at in 8..bytes.size {
    var changed = copy bytes
    changed[at] ^= u8(1) << (at % 8)
    expect Roadmap.from_bytes(changed) fails :damaged
    expect Roadmap.from_bytes(bytes[..at]) fails :damaged
    expect Roadmap.from_bytes(with_checksum(bytes[..min(at, bytes.size - 5)])) fails :damaged
  }
}

test "bad contents under a good checksum are refused, or else are safe to plan with" {
  bytes = sample(each(1, 3)).to_bytes()
  replacement = u8(each(0, 1, 3, 4, 0x3c, 0x7f, 0xfc, 0xff))
  var refused = 0
  for at in 8..bytes.size - 4 {
    var body = copy bytes[..bytes.size - 4]
    body[at] = replacement
    map = Roadmap.from_bytes(with_checksum(body)) catch e {
      expect e is :damaged
      refused += 1
      continue
    }

    var planner = Planner.new(map, 1)
    for cell in 0..u32(map.grid.cell_count) {
      planner.place(0, [cell])
      expect planner.blocked_count() <= map.moves().size
      _ = planner.route(0, map.pose_count() - 1)
    }
  }

  expect refused > 0
}

test "a count of stretches that's out of range, or too low for the index, is refused" {
  bytes = sample(3).to_bytes()
  var body = copy bytes[..bytes.size - 4]
  body.store_le32(8, u32(each(0, 1, 2, 17, 259, u32.max_value())))
  expect Roadmap.from_bytes(with_checksum(body)) fails :damaged
}

test "counts that the bytes can't hold are refused, before memory is set aside for them" {
  bytes = sample().to_bytes()
  var body = copy bytes[..bytes.size - 4]

  // These are the counts of joints, poses and moves.
  body.store_le32(52, each(u32(0), u32.max_value()))
  body.store_le32(56, each(u32(5), u32.max_value()))
  body.store_le32(60, each(u32(70), u32.max_value()))
  expect Roadmap.from_bytes(with_checksum(body)) fails :damaged
}

test "a chain of differences that's longer than any max_chain allows is refused" {
  // Every cell has the same moves, so each is stored as one byte that refers to the one before.
  grid = Grid.new(Point {}, 1.0, 257, 1, 1)
  moves = [Move { from: 0, to: 1, cost: 1 }]
  all = List.filled_by(257, cell => u32(cell))
  bytes = Roadmap.record(grid, [[0.0], [1.0]], moves, _ => all, max_chain: 255).to_bytes()
  expect Roadmap.from_bytes(bytes).to_bytes() == bytes

  // The last cell had to be stored whole. This makes it the 256th difference instead.
  var body = copy bytes[..bytes.size - 4]
  expect body.last_items(4) == [1, 1, 0, 1]
  body[body.size - 2] = 1
  expect Roadmap.from_bytes(with_checksum(body)) fails :damaged
}
