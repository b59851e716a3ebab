// Why counting a group's flags finds each block a page of its own.

part of page_map

proof fn one_more_bit(flags: u32, bit: Int) {
  require 1 <= bit <= 32

  claim (u64(flags) & ((u64(1) << bit) - 1)).count_ones()
    == (u64(flags) & ((u64(1) << (bit - 1)) - 1)).count_ones()
      + Int(has_bit(flags, bit - 1)) by bits
}

proof fn ones_are_counted(flags: u32, bit: Int) {
  require 0 <= bit <= 32

  claim (u64(flags) & ((u64(1) << bit) - 1)).count_ones() == bits_below(flags, bit)

  if bit > 0 {
    ones_are_counted(flags, bit - 1)
    one_more_bit(flags, bit)
  }
}

spec fn are_flags_of(flags: u32, kept: [Bool], group: Int) -> Bool {
  require 0 <= group

  every bit in 0..32 {
    has_bit(flags, bit) == (32 * group + bit < kept.size and kept[32 * group + bit])
  }
}

spec fn has_group(map: [u8], kept: [Bool], first_page: Int, group: Int) -> Bool {
  0 <= 32 * group < kept.size
    and 8 * group + 8 <= map.size
    and start_page_at(map, group) == first_page + kept_before(kept, 32 * group)
    and are_flags_of(flags_at(map, group), kept, group)
}

proof fn flags_count_the_kept(flags: u32, kept: [Bool], group: Int, bit: Int) {
  require 0 <= 32 * group < kept.size, are_flags_of(flags, kept, group), 0 <= bit <= 32

  claim kept_before(kept, 32 * group) + bits_below(flags, bit)
    == kept_before(kept, min(32 * group + bit, kept.size))

  if bit > 0 { flags_count_the_kept(flags, kept, group, bit - 1) }
}

pub proof fn kept_are_counted(kept: [Bool], count: Int) {
  require 0 <= count <= kept.size

  claim kept_before(kept, count) == kept[..count].count(is_kept => is_kept)

  if count > 0 { kept_are_counted(kept, count - 1) }
}

proof fn groups_make_the_map(map: [u8], kept: [Bool], first_page: Int) {
  spec groups = (kept.size + 31) / 32

  require map.size == 8 * groups + 4,
    start_page_at(map, groups) == first_page + kept_before(kept, kept.size)
  require every group in 0..groups { has_group(map, kept, first_page, group) }

  claim is_map_of(map, kept, first_page)

  prove every group in 0..groups { is_group(map, group, min(kept.size - 32 * group, 32)) } by {
    flags_count_the_kept(flags_at(map, group), kept, group, 32)
  }
}

// The page that's next to be given out, once the first few blocks have theirs.
spec fn next_page(map: [u8], block_count: Int, count: Int) -> Int {
  require 0 <= count <= block_count, map.size == 8 * ((block_count + 31) / 32) + 4

  if count == block_count { end_page(map) } else { page_at(map, count) }
}

pub proof fn pages_are_in_order(map: [u8], block_count: Int, first_page: Int, count: Int) {
  require is_map(map, block_count, first_page), 0 <= count <= block_count

  claim first_page <= next_page(map, block_count, count)
  claim every block in 0..count {
    if is_stored(map, block) {
      first_page <= page_at(map, block) < next_page(map, block_count, count)
    }
  }

  if count > 0 { pages_are_in_order(map, block_count, first_page, count - 1) }
}

proof fn bits_are_in_order(flags: u32, from: Int, to: Int) {
  require 0 <= from <= to <= 32

  claim bits_below(flags, from) <= bits_below(flags, to)
  claim every bit in from..to {
    not has_bit(flags, bit) or bits_below(flags, from) < bits_below(flags, to)
  }

  if from < to { bits_are_in_order(flags, from, to - 1) }
}

proof fn map_has_the_group(map: [u8], kept: [Bool], first_page: Int, group: Int) {
  require is_map_of(map, kept, first_page), 0 <= 32 * group < kept.size

  claim has_group(map, kept, first_page, group)

  count = min(kept.size - 32 * group, 32)
  bits_are_in_order(flags_at(map, group), count, 32)
}

pub proof fn only_one_map(a: [u8], b: [u8], kept: [Bool], first_page: Int) {
  require is_map_of(a, kept, first_page), is_map_of(b, kept, first_page)

  claim a == b

  prove every group in 0..(kept.size + 31) / 32 {
    start_page_at(a, group) == start_page_at(b, group) and flags_at(a, group) == flags_at(b, group)
  } by {
    map_has_the_group(a, kept, first_page, group)
    map_has_the_group(b, kept, first_page, group)
  }

  prove every at in 0..a.size { a[at] == b[at] } by {
    prove start_page_at(a, at / 8) == start_page_at(b, at / 8)
  }
}
