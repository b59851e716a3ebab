// A packed book's map says which of its blocks have pages, and where those are. It takes the blocks
// in groups of 32, of which the last may be short:
//
//   8 bytes a group  the page that its stored blocks start at, and then its flags
//   4 bytes          the page that another group would start at, which is where the image ends
//
// Numbers are four bytes, little-endian, and pages count from the image's start. Bit k of the
// flags, from the lowest, is 1 if the group's block k is stored. It's 0 if that block is silent, or
// past the book's last. So a stored block's page is its group's, plus the number of ones below its
// bit. The first group starts where the directory ends, and each other where the one before ends.
//
// Since no group can start at page 0, a map that's been zeroed is never taken for silence.

part proofs/page_map

must not panic

import ./little_endian { number_at }

const blocks_per_group = 32
const bytes_per_group = 8
const end_size = 4

pub fn size_for(block_count: Size) -> Size {
  block_count.ceil_div(blocks_per_group) * bytes_per_group + end_size
}

// Returns the map that gives each kept block the next page, from `first_page` on.
pub fn of(kept: [Bool], first_page: Size) -> List<u8> {
  proved require first_page + kept_before(kept, kept.size) < 1 << 32

  claim is_map_of(result, kept, first_page)

  var map = List<u8>(), page = first_page
  for group in 0..kept.size.ceil_div(blocks_per_group) {
    invariant map.size == 8 * group
    invariant page == first_page + kept_before(kept, min(32 * group, kept.size))
    invariant every done in 0..group { has_group(map, kept, first_page, done) }

    flags = flags_of(kept.chunk_up_to(group, blocks_per_group))
    proof flags_count_the_kept(flags, kept, group, 32)
    map.put_le32(u32(page))
    map.put_le32(flags)
    page += ones_below(flags, blocks_per_group)
  }

  map.put_le32(u32(page))
  proof groups_make_the_map(map, kept, first_page)
  map
}

fn flags_of(kept: [Bool]) -> u32 {
  require kept.size <= blocks_per_group

  claim every bit in 0..32 { has_bit(result, bit) == (bit < kept.size and kept[bit]) }

  var flags: u32 = 0
  for k, is_kept in kept {
    if is_kept { flags |= u32(1) << k }
  }

  flags
}

// Whether a map gives out each page from `first_page` to its end once, to blocks that the book has.
pub fn is_possible(map: [u8], block_count: Size, first_page: Size) -> Bool {
  require map.size == size_for(block_count)

  claim result == is_map(map, block_count, first_page)

  if map.load_le32(0) != first_page { return false }
  for group in 0..block_count.ceil_div(blocks_per_group) {
    at = group * bytes_per_group
    (page, flags, next) = (map.load_le32(at), map.load_le32(at + 4), map.load_le32(at + 8))
    stored = ones_below(flags, min(block_count - group * blocks_per_group, blocks_per_group))
    if stored != ones_below(flags, blocks_per_group) or next != page + stored { return false }
  }

  true
}

// Finds a block's page in constant time. It's none if the block is silent.
pub inline fn find(map: [u8], block: Size) -> Size? {
  require (block / blocks_per_group + 1) * bytes_per_group <= map.size

  claim (result is not none) == is_stored(map, block)
  claim if result is some(page) { page == page_at(map, block) }

  (at, k) = (block / blocks_per_group * bytes_per_group, block % blocks_per_group)
  flags = map.load_le32(at + 4)
  if ((flags >> k) & 1) == 0 { return none }
  map.load_le32(at) + ones_below(flags, k)
}

// How many pages the image has, with its directory.
pub fn page_count(map: [u8]) -> Size {
  require map.size >= end_size

  claim result == end_page(map)

  map.load_le32(map.size - end_size)
}

inline fn ones_below(flags: u32, bit: Size) -> Int {
  require bit <= 32

  claim result == bits_below(flags, bit)

  proof ones_are_counted(flags, bit)
  (u64(flags) & ((u64(1) << bit) - 1)).count_ones()
}

// The rest of this file says what a map means, for the claims.

pub spec fn kept_before(kept: [Bool], block: Int) -> Int {
  require 0 <= block <= kept.size

  claim 0 <= result <= block

  if block == 0 { 0 } else { kept_before(kept, block - 1) + Int(kept[block - 1]) }
}

pub spec fn is_stored(map: [u8], block: Int) -> Bool {
  require 0 <= block, 8 * (block / 32) + 8 <= map.size

  has_bit(flags_at(map, block / 32), block % 32)
}

// A stored block's page.
pub spec fn page_at(map: [u8], block: Int) -> Int {
  require 0 <= block, 8 * (block / 32) + 8 <= map.size

  start_page_at(map, block / 32) + bits_below(flags_at(map, block / 32), block % 32)
}

spec fn start_page_at(map: [u8], group: Int) -> Int {
  require 0 <= group, 8 * group + 4 <= map.size

  number_at(map, 8 * group)
}

spec fn flags_at(map: [u8], group: Int) -> u32 {
  require 0 <= group, 8 * group + 8 <= map.size

  u32(number_at(map, 8 * group + 4))
}

spec fn has_bit(flags: u32, bit: Int) -> Bool {
  require 0 <= bit < 32

  ((flags >> bit) & 1) == 1
}

spec fn bits_below(flags: u32, bit: Int) -> Int {
  require 0 <= bit <= 32

  claim 0 <= result <= bit

  if bit == 0 { 0 } else { bits_below(flags, bit - 1) + Int(has_bit(flags, bit - 1)) }
}

// Whether each group starts where the one before it ends, and has no flag past the last block.
pub spec fn is_map(map: [u8], block_count: Int, first_page: Int) -> Bool {
  groups = (block_count + 31) / 32
  block_count >= 0
    and map.size == 8 * groups + 4
    and start_page_at(map, 0) == first_page
    and every group in 0..groups { is_group(map, group, min(block_count - 32 * group, 32)) }
}

spec fn is_group(map: [u8], group: Int, block_count: Int) -> Bool {
  require 0 <= group, 8 * group + 12 <= map.size, 0 <= block_count <= 32

  stored = bits_below(flags_at(map, group), block_count)
  stored == bits_below(flags_at(map, group), 32)
    and start_page_at(map, group + 1) == start_page_at(map, group) + stored
}

// Whether a map gives each kept block the next page, and the others none.
pub spec fn is_map_of(map: [u8], kept: [Bool], first_page: Int) -> Bool {
  is_map(map, kept.size, first_page)
    and end_page(map) == first_page + kept_before(kept, kept.size)
    and every block in 0..kept.size {
      is_stored(map, block) == kept[block]
        and page_at(map, block) == first_page + kept_before(kept, block)
    }
}

pub spec fn end_page(map: [u8]) -> Int {
  require map.size >= 4

  number_at(map, map.size - 4)
}
