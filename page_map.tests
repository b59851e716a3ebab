import random

// Forty blocks, of which 0, 2, 31 and 33 are kept, after a directory of seven pages.
fn sample_map() -> List<u8> { of(List.filled_by(40, block => block is 0 | 2 | 31 | 33), 7) }

test "a map's format, worked by hand" {
  expect sample_map() == [7, 0, 0, 0, 5, 0, 0, 0x80, 10, 0, 0, 0, 2, 0, 0, 0, 11, 0, 0, 0]
  expect of([], 1) == [1, 0, 0, 0]
}

test "each kept block has the next page, at each edge of a group" {
  (count, share) = (each(0, 1, 31, 32, 33, 64, 100), each(0.0, 0.5, 1.0))
  var rng = random.new(count), next = 3
  kept = List.filled_by(count, _ => rng.chance(share))
  map = of(kept, 3)
  expect map.size == size_for(count) and is_possible(map, count, 3)
  for block, is_kept in kept {
    expect find(map, block) == if is_kept { next } else { none }
    if is_kept { next += 1 }
  }

  expect page_count(map) == next
}

test "a map with any one bit flipped is impossible" {
  var map = sample_map()
  map[each(0..20)] ^= u8(1) << each(0..8)
  expect not is_possible(map, 40, 7)
}

test "a map that's been zeroed or erased is impossible" {
  expect not is_possible(List.filled(20, u8(each(0, 0xff))), 40, 7)
}

test "a map that gives a page to a block past the book's last is impossible" {
  expect is_possible(sample_map(), 34, 7) and not is_possible(sample_map(), 33, 7)
}
