import random

test "a move is blocked just if one of its own stretches is" {
  (count, move_count) = (each(1..=16), each(1, 64, 515))
  var blocked = Blocked.new(u32(move_count), count), rng = random.new(count)
  for share in [1.0, 0.1, 0.002, 0.002, 0.0] {
    is_blocked = List.filled_by(move_count * count, _ => rng.chance(share))
    blocked.stretches = bits.empty(is_blocked.size)
    for stretch in 0..is_blocked.size {
      if is_blocked[stretch] { bits.add(edit blocked.stretches, u32(stretch)) }
    }

    blocked.update_moves()
    expect bits.members(blocked.moves()) == List
      .filled_by(move_count, move => u32(move))
      .filter(move => is_blocked.chunk(move, count).has(true))
  }
}
