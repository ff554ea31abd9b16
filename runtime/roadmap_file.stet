// Turns a roadmap into bytes and back, to carry it to the controller. Numbers are little-endian.
//
//   4 bytes   "ARMX"
//   u32       the format's version, which is 1 if a move has one stretch, and otherwise 2
//   u32       only in version 2, how many stretches a move has
//   4 F64s    the grid's corner, as x, y and z, and the size of a cell
//   3 u32s    its columns, rows and layers
//   3 u32s    how many joints, poses and moves there are
//   F64s      each pose's angles
//   u32s      each move's two poses and its cost
//   u32s      where each cell's entry starts, and then where the last one ends
//   bytes     the entries, as index.stet describes them
//   u32       the CRC-32 of all that came before

part of roadmap

const magic = "ARMX"

pub type LoadError = not_a_roadmap | unknown_version(u32) | damaged

LoadError is Shown {
  fn text(self) -> Text {
    match self {
      :not_a_roadmap => "these bytes aren't a saved roadmap"
      :unknown_version(found) => "the roadmap is in format {found}, and only 1 and 2 are known"
      :damaged => "the roadmap is damaged or incomplete"
    }
  }
}

// A saved roadmap loads, and has the same grid, poses, moves, stretches and index.
pub proof fn loads_as_it_was_saved(map: Roadmap) {
  claim Roadmap.from_bytes(map.to_bytes()).is_same_as(map)
}

spec fn Roadmap.is_same_as(self, other: Roadmap) -> Bool {
  identical(@grid, other.grid)
    and @joint_count == other.joint_count
    and @stretch_count == other.stretch_count
    and @pose_count() == other.pose_count()
    and identical(@angles, other.angles)
    and @moves() == other.moves()
    and @index == other.index
}

// The format above, as claims put it.
spec fn Roadmap.is_saved_in(self, bytes: [u8]) -> Bool {
  (version, start) = if @stretch_count == 1 { (1, 8) } else { (2, 12) }
  end = bytes.size - 4
  start <= end <= (1 << 48) - 4
    and bytes.starts_with(magic)
    and bytes.load_le32(4) == version
    and (version == 1 or bytes.load_le32(8) == @stretch_count)
    and @has_contents(bytes[start..end])
    and bytes.load_le32(end) == crc.crc32(0, bytes[..end])
}

spec fn Roadmap.has_contents(self, bytes: [u8]) -> Bool {
  moves_at = 56 + 8 * @angles.size
  index_at = moves_at + 12 * @moves().size
  index_at <= bytes.size
    and is_grid(bytes[..44], @grid)
    and are_u32s(bytes[44..56], [@joint_count, @pose_count(), u32(@moves().size)])
    and are_floats(bytes[56..moves_at], @angles)
    and are_moves(bytes[moves_at..index_at], @moves())
    and is_index(bytes[index_at..], @index)
}

spec fn are_u32s(bytes: [u8], numbers: [u32]) -> Bool {
  bytes.size == 4 * numbers.size and every i, number in numbers { has_le32(bytes, 4 * i, number) }
}

spec fn are_floats(bytes: [u8], numbers: [F64]) -> Bool {
  bytes.size == 8 * numbers.size
    and every i, number in numbers { has_le64(bytes, 8 * i, number.bits()) }
}

spec fn is_grid(bytes: [u8], grid: Grid) -> Bool {
  bytes.size == 44
    and has_le64(bytes, 0, grid.corner.x.bits())
    and has_le64(bytes, 8, grid.corner.y.bits())
    and has_le64(bytes, 16, grid.corner.z.bits())
    and has_le64(bytes, 24, grid.cell_size.bits())
    and has_le32(bytes, 32, u32(grid.columns))
    and has_le32(bytes, 36, u32(grid.rows))
    and has_le32(bytes, 40, u32(grid.layers))
}

spec fn are_moves(bytes: [u8], moves: [Move]) -> Bool {
  bytes.size == 12 * moves.size and every i, move in moves { has_move(bytes, 12 * i, move) }
}

spec fn has_move(bytes: [u8], at: Int, move: Move) -> Bool {
  has_le32(bytes, at, move.from)
    and has_le32(bytes, at + 4, move.to)
    and has_le32(bytes, at + 8, move.cost)
}

spec fn is_index(bytes: [u8], index: Index) -> Bool {
  end = 4 * index.starts.size
  end <= bytes.size and are_u32s(bytes[..end], index.starts) and bytes[end..] == index.entries
}

pub fn Roadmap.to_bytes(self) -> List<u8> {
  claim @is_saved_in(result)

  var out = header_bytes(@stretch_count)
  out.append(grid_bytes(@grid))
  out.append(u32_bytes([@joint_count, @pose_count(), u32(@moves().size)]))
  out.append(float_bytes(@angles))
  out.append(move_bytes(@moves()))
  out.append(u32_bytes(@index.starts))
  out.extend(@index.entries)
  out.put_le32(crc.crc32(0, out))
  out
}

fn header_bytes(stretch_count: StretchCount) -> List<u8> {
  var out = copy magic.bytes
  if stretch_count == 1 {
    out.put_le32(1)
  } else {
    out.put_le32(2)
    out.put_le32(u32(stretch_count))
  }

  out
}

fn grid_bytes(grid: Grid) -> List<u8> {
  claim is_grid(result, grid)

  var out = List<u8>()
  for length in [grid.corner.x, grid.corner.y, grid.corner.z, grid.cell_size] {
    out.put_le64(length.bits())
  }

  for extent in [grid.columns, grid.rows, grid.layers] { out.put_le32(u32(extent)) }
  out
}

fn u32_bytes(numbers: [u32]) -> List<u8> {
  claim are_u32s(result, numbers)

  var out = List<u8>()
  out.put_le32s(numbers, number => number)
  out
}

fn float_bytes(numbers: [F64]) -> List<u8> {
  claim are_floats(result, numbers)

  var out = List<u8>()
  out.put_le64s(numbers, number => number.bits())
  out
}

fn move_bytes(moves: [Move]) -> List<u8> {
  claim are_moves(result, moves)

  var out = List<u8>()
  for done, move in moves {
    invariant out.size == 12 * done and every i in 0..done { has_move(out, 12 * i, moves[i]) }

    out.put_le32(move.from)
    out.put_le32(move.to)
    out.put_le32(move.cost)
  }

  out
}

// The memory that this takes is in proportion to the bytes, whatever counts they give.
pub fn Roadmap.from_bytes(bytes: [u8]) -> Roadmap fails LoadError {
  claim never panics
  claim terminates
  claim if succeeds {
    crc.crc32(0, bytes[..bytes.size - 4]) == bytes.load_le32(bytes.size - 4)
  }

  claim every saved: Roadmap {
    if saved.is_saved_in(bytes) { succeeds and result.is_same_as(saved) }
  }

  if not bytes.starts_with(magic) { fail :not_a_roadmap }
  if bytes.size < 12 { fail :damaged }
  (stretch_count, start) = read_header(bytes)
  end = bytes.size - 4
  if crc.crc32(0, bytes[..end]) != bytes.load_le32(end) { fail :damaged }

  // A checksum only shows that nothing changed on the way, so the contents are checked too.
  read_contents(bytes[start..end], stretch_count) catch _ { fail :damaged }
}

// Returns how many stretches a move has, and where the contents start.
fn read_header(bytes: [u8]) -> (StretchCount, Size) fails LoadError {
  require bytes.size >= 12

  version = bytes.load_le32(4)
  if version == 1 { return (1, 8) }
  if version != 2 { fail :unknown_version(version) }
  stretch_count = StretchCount.of(bytes.load_le32(8)) else fail :damaged
  if stretch_count == 1 or bytes.size < 16 { fail :damaged }
  (stretch_count, 12)
}

fn read_contents(bytes: [u8], stretch_count: StretchCount) -> Roadmap {
  claim never panics
  claim every saved: Roadmap {
    if saved.has_contents(bytes) and saved.stretch_count == stretch_count {
      succeeds and result.is_same_as(saved)
    }
  }

  var input = cursor.new(bytes)
  grid = read_grid(input.bytes(44))
  counts = read_u32s(input.bytes(12))
  (joint_count, pose_count, move_count) = (counts[0], counts[1], counts[2])
  prove every saved: Roadmap {
    if saved.has_contents(bytes) {
      identical(grid, saved.grid)
        and joint_count == saved.joint_count
        and pose_count == saved.pose_count()
        and move_count == saved.moves().size
    }
  }

  if (joint_count == 0) != (pose_count == 0) { fail LoadError.damaged }
  if network.is_too_large(pose_count, move_count) { fail LoadError.damaged }
  stretch_total = u32.of(move_count * stretch_count) else fail LoadError.damaged

  angles_size = (Int(joint_count) * Int(pose_count)).checked_mul(8) else fail LoadError.damaged
  angles = read_floats(input.bytes(angles_size))
  if not angles.all(angle => angle.is_finite()) { fail LoadError.damaged }

  moves = read_moves(input.bytes(12 * Int(move_count)))
  if not moves.all(move => network.is_valid(move, pose_count)) { fail LoadError.damaged }

  Roadmap {
    grid,
    joint_count,
    stretch_count,
    angles,
    network: Network.new(pose_count, moves),
    index: read_index(input.rest, grid, stretch_total) else fail LoadError.damaged,
  }
}

fn read_grid(bytes: [u8]) -> Grid {
  require bytes.size == 44
  claim never panics
  claim every saved: Grid {
    if is_grid(bytes, saved) { succeeds and identical(result, saved) }
  }

  corner = Point { x: float_at(bytes, 0), y: float_at(bytes, 8), z: float_at(bytes, 16) }
  cell_size = float_at(bytes, 24)
  (columns, rows, layers) = (bytes.load_le32(32), bytes.load_le32(36), bytes.load_le32(40))
  prove every saved: Grid {
    if is_grid(bytes, saved) {
      identical(corner, saved.corner)
        and identical(cell_size, saved.cell_size)
        and columns == saved.columns
        and rows == saved.rows
        and layers == saved.layers
    }
  }

  Grid.new(corner, cell_size, columns, rows, layers)
}

fn float_at(bytes: [u8], at: Size) -> F64 {
  claim every saved: F64 {
    if has_le64(bytes, at, saved.bits()) { identical(result, saved) }
  }

  F64.from_bits(bytes.load_le64(at))
}

fn read_u32s(bytes: [u8]) -> List<u32> {
  require bytes.size % 4 == 0
  claim never panics
  claim 4 * result.size == bytes.size
  claim every saved: List<u32> {
    if are_u32s(bytes, saved) { result == saved }
  }

  bytes.load_le32s(number => number)
}

fn read_floats(bytes: [u8]) -> List<F64> {
  require bytes.size % 8 == 0
  claim never panics
  claim 8 * result.size == bytes.size
  claim every saved: List<F64> {
    if are_floats(bytes, saved) { identical(result, saved) }
  }

  bytes.load_le64s(word => F64.from_bits(word))
}

fn read_moves(bytes: [u8]) -> List<Move> {
  claim never panics
  claim result.size == bytes.size / 12
  claim every saved: List<Move> {
    if are_moves(bytes, saved) { result == saved }
  }

  List.filled_by(bytes.size / 12, id => Move {
    from: bytes.load_le32(12 * id),
    to: bytes.load_le32(12 * id + 4),
    cost: bytes.load_le32(12 * id + 8),
  })
}

fn read_index(bytes: [u8], grid: Grid, stretch_total: u32) -> Index? {
  claim never panics
  claim if result is some(index) { index.is_for(grid) and index.stretch_total == stretch_total }
  claim every saved: Index {
    if is_index(bytes, saved) and saved.is_for(grid) and saved.stretch_total == stretch_total {
      result == saved
    }
  }

  end = 4 * (grid.cell_count + 1)
  if end > bytes.size { return none }
  Index.restore(grid, stretch_total, read_u32s(bytes[..end]), bytes[end..])
}
