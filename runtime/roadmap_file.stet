// Turns a roadmap into bytes and back, to carry it to the controller. Numbers are little-endian.
//
//   4 bytes   "ARMX"
//   u32       the format's version, which is 1
//   4 F64s    the grid's corner, as x, y and z, and the size of a cell
//   3 u32s    its columns, rows and layers
//   3 u32s    how many joints, poses and moves there are
//   F64s      each pose's angles
//   u32s      each move's two poses and its cost
//   u32s      where each cell's entry starts, and then where the last one ends
//   bytes     the entries, as index.stet describes them
//   u32       the CRC-32 of all that came before

part of roadmap

const magic = "ARMX"
const version = 1

pub type LoadError = not_a_roadmap | unknown_version(u32) | damaged

LoadError is Shown {
  fn text(self) -> Text {
    match self {
      :not_a_roadmap => "these bytes aren't a saved roadmap"
      :unknown_version(found) => "the roadmap is in format {found}, and only {version} is known"
      :damaged => "the roadmap is damaged or incomplete"
    }
  }
}

pub fn Roadmap.to_bytes(self) -> List<u8> {
  var out = copy magic.bytes
  out.put_le32(version)
  out.put_le64s([@grid.corner.x, @grid.corner.y, @grid.corner.z, @grid.cell_size], n => n.bits())
  out.put_le32s([@grid.columns, @grid.rows, @grid.layers], n => u32(n))
  out.put_le32s([@joint_count, @pose_count(), u32(@moves().size)], n => n)
  out.put_le64s(@angles, angle => angle.bits())
  for move in @moves() { out.put_le32s([move.from, move.to, move.cost], n => n) }
  out.put_le32s(@index.starts, start => start)
  out.extend(@index.entries)
  out.put_le32(crc.crc32(0, out))
  out
}

// The memory that this takes is in proportion to the bytes, whatever counts they give.
pub fn Roadmap.from_bytes(bytes: [u8]) -> Roadmap fails LoadError {
  claim never panics
  claim terminates
  claim if succeeds {
    crc.crc32(0, bytes[..bytes.size - 4]) == bytes.load_le32(bytes.size - 4)
  }

  if not bytes.starts_with(magic) { fail :not_a_roadmap }
  if bytes.size < 12 { fail :damaged }
  if bytes.load_le32(4) != version { fail :unknown_version(bytes.load_le32(4)) }
  end = bytes.size - 4
  if crc.crc32(0, bytes[..end]) != bytes.load_le32(end) { fail :damaged }

  // A checksum only shows that nothing changed on the way, so the contents are checked too.
  var input = cursor.new(bytes[8..end])
  read_contents(edit input) catch _ { fail :damaged }
}

fn read_contents(edit input: Cursor) -> Roadmap {
  corner = Point { x: read_float(edit input), y: read_float(edit input), z: read_float(edit input) }
  grid = Grid.new(corner, read_float(edit input), input.le32(), input.le32(), input.le32())
  (joint_count, pose_count, move_count) = (input.le32(), input.le32(), input.le32())
  if (joint_count == 0) != (pose_count == 0) { fail LoadError.damaged }
  if network.is_too_large(pose_count, move_count) { fail LoadError.damaged }

  angles_size = (8 * Int(joint_count)).checked_mul(pose_count) else fail LoadError.damaged
  angles = input.bytes(angles_size).load_le64s(word => F64.from_bits(word))
  if not angles.all(angle => angle.is_finite()) { fail LoadError.damaged }

  move_bytes = input.bytes(12 * Int(move_count))
  moves = List.filled_by(move_count, id => {
    fields = move_bytes.chunk(id, 12)
    Move { from: fields.load_le32(0), to: fields.load_le32(4), cost: fields.load_le32(8) }
  })

  if not moves.all(move => network.is_valid(move, pose_count)) { fail LoadError.damaged }

  starts = input.bytes(4 * (grid.cell_count + 1)).load_le32s(start => start)
  Roadmap {
    grid,
    joint_count,
    angles,
    network: Network.new(pose_count, moves),
    index: Index.restore(grid, move_count, starts, input.rest) else fail LoadError.damaged,
  }
}

fn read_float(edit input: Cursor) -> F64 { F64.from_bits(input.le64()) }
