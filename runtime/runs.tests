import random
import ./bits

// Generated sets are described by spans that are alternately left out and included, so that
// they have runs and gaps of every length.
type Span = Int where 0 <= it <= 300
type Spans = List<Span> where it.size <= 12

const universe = 3_600

fn members_of(spans: Spans) -> List<u32> {
  var members = List<u32>(), position = 0
  for i, length in spans {
    if i % 2 == 1 {
      members.append(List.filled_by(length, k => u32(position + k)))
    }

    position += length
  }

  members
}

fn runs_of(members: [u32]) -> Runs {
  var runs = Runs.new()
  for member in members { runs.push(member) }
  runs
}

fn bits_of(members: [u32], limit: Size = universe) -> List<u64> {
  var set = bits.empty(limit)
  for member in members { bits.add(edit set, member) }
  set
}

test "the format, worked by hand" {
  expect runs_of([]).packed() == []
  expect runs_of([2, 3, 4, 9]).packed() == [0b000010_11, 0b000100_01]
  expect runs_of([4_096 + 128 + 5]).packed() == [48 << 2, 17 << 2, 0b000101_01]

  // The run from 62 to 72 is cut at 64.
  expect runs_of(List.filled_by(11, i => u32(62 + i))).packed()
    == [0b111110_10, 1 << 2, 0b000000_01]
}

test "pushing the last number again changes nothing" {
  expect runs_of([2, 2, 3, 3, 9, 9]).packed() == runs_of([2, 3, 9]).packed()
}

test "a packed set adds exactly its members" (ours: Spans, theirs: Spans) {
  var set = bits_of(members_of(theirs))
  add_to(runs_of(members_of(ours)).packed(), edit set)
  expect set == bits_of(members_of(ours) + members_of(theirs))
}

test "toggling a difference turns one set into the other" (ours: Spans, theirs: Spans) {
  difference = runs_of(members_of(ours)).difference(runs_of(members_of(theirs)))
  var set = bits_of(members_of(theirs))
  toggle_in(difference.packed(), edit set)
  expect set == bits_of(members_of(ours))
}

test "gaps and runs of every order of size are read back" {
  gap = (1 << each(0..=20)) + each(-1, 0, 1)
  members =
    List.filled_by(each(1, 2, 17, 64, 65, 1_000), k => u32(gap + k)) + [u32(2 * gap + 1_001)]
  limit = 2 * gap + 1_002
  var set = bits.empty(limit)
  toggle_in(runs_of(members).packed(), edit set)
  expect set == bits_of(members, limit)
}

test "the highest stretch number is reached by the longest gaps" {
  packed = runs_of([u32.max_value() - 1]).packed()
  var found = List<(Int, u64)>(), position = 0
  for byte in packed {
    (word, mask) = read_byte(byte, edit position, 1 << 26)
    expect word < 1 << 26
    if mask != 0 { found.push((word, mask)) }
  }

  expect found == [((1 << 26) - 1, u64(1) << 62)]
}

test "a set is valid only if it stays below the limit, and no run crosses a word" {
  packed = runs_of([62, 63, 64, 65]).packed()
  expect is_valid(packed, 66) and not is_valid(packed, 65)
  expect not is_valid([0b111110_11], 100)
  expect not is_valid([16 << 2], 64)
}

// Compares is_valid with a plain reading of the format, for a limit near the set's end.
fn expect_plain_verdict(packed: [u8], slack: u8) {
  var position = 0, highest = -1, crosses = false
  for byte in packed {
    (n, low) = (Int(byte) / 4, Int(byte) % 4)
    length = if low > 0 { low } else if n < 16 { 4 * (n + 1) } else { 0 }
    position += if low > 0 {
      n
    } else if n < 16 {
      0
    } else if n < 48 {
      64 * (n - 15)
    } else {
      1 << (n - 36)
    }

    crosses = crosses or position % 64 + length > 64
    highest = position + max(length - 1, 0)
    position += length
  }

  limit = u32((position + slack % 3 - 1).clamp(0, u32.max_value()))
  expect is_valid(packed, limit) == (highest < limit and not crosses)
}

test "any bytes are judged as they would be one at a time" (packed: List<u8>, slack: u8) {
  expect_plain_verdict(packed, slack)
}

test "so is a long set, with any byte put into it" (seed: u32) {
  var rng = random.new(seed), runs = Runs.new(), next = 0
  for _ in 0..60 {
    next += rng.below(1 << rng.below(14))
    for _ in 0..1 + rng.below(1 << rng.below(6)) { runs.push(u32(replace(edit next, next + 1))) }
  }

  packed = runs.packed()
  expect is_valid(packed, u32(next)) and not is_valid(packed, u32(next - 1))

  // The bytes after the new one are gaps of 64, so that only it can cross a word.
  for byte in 0..256 {
    at = rng.below(packed.size)
    expect_plain_verdict(concat([packed[..at], [u8(byte)], [u8(16 << 2); 32]]), u8(rng.below(3)))
  }
}
