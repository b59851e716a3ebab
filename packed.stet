// A packed image is a plain one without the pages of its silent blocks:
//
//   bytes 0 to 3    "MOOP"
//   bytes 4 to 11   the samples per second, and how many calls there are, as in the plain image
//   8 bytes a call  its entry in the plain image, unchanged
//   4 bytes         the sum of the entries' numbers of samples, modulo 2^32
//   the map         which blocks have pages, and where, as page_map.stet describes
//   zeros           up to a whole number of pages, which ends the directory
//   a page a block  each block that isn't silent, in order
//
// The map numbers all of the book's blocks from 0, call after call. An entry's page is still the
// plain image's, so in a book of n calls, a call's first block has that page less
// (12 + 8 * n + 255) / 256, rounded down, as its number. The book's blocks end with the last
// call's.
//
// A silent block plays 496 zeros, or as many as its call has left.

part of book

const packed_signature = "MOOP"
const total_size = 4

pub data ChipTooSmall { needed: Size, chip_size: Int }

ChipTooSmall is Shown {
  fn text(self) -> Text {
    "the book needs {@needed} bytes, but the chip has only {@chip_size}"
  }
}

// Returns the packed image of a plain one, if it fits the chip.
pub fn pack(plain: [u8], chip_size: Int) -> List<u8> fails TooLarge | ChipTooSmall {
  proved require is_book_without_spare(plain)

  spec size = packed_size_of(plain)

  claim (fails TooLarge) == (size >= 256 << 32)
  claim succeeds == (size < 256 << 32 and size <= chip_size)
  claim if fails ChipTooSmall(refusal) { refusal.needed == size and refusal.chip_size == chip_size }
  claim if succeeds { is_packing_of(result, plain) }

  call_count = plain.load_le32(8)
  blocks = plain[directory_pages(call_count) * block_size..]
  kept = List.filled_by(blocks.size / block_size, number => {
    not block.is_silent(blocks.chunk(number, block_size))
  })

  prove kept == kept_in(plain)
  proof page_map.kept_are_counted(kept, kept.size)
  first_stored = packed_directory_pages(call_count, kept.size)
  pages = u32.of(first_stored + kept.count(is_kept => is_kept)) else fail TooLarge {}
  needed = Int(pages) * block_size
  if needed > chip_size { fail ChipTooSmall { needed, chip_size } }

  var image = packed_directory_of(plain, page_map.of(kept, first_stored))
  image.reserve_exact(needed - image.size)
  spec directory = image
  for number, is_kept in kept {
    invariant image == directory + kept_pages(blocks, kept, number)

    if is_kept { image.extend(blocks.chunk(number, block_size)) }
  }

  proof parts_make_the_packing(directory, plain)
  image
}

fn packed_directory_of(plain: [u8], map: [u8]) -> List<u8> {
  proved require has_entries(plain)

  // The condition calls `State.after`, to find the silent blocks, so as a `proved require` it would
  // stop a maker's release. The top of picturebook.stet says why.
  claim if is_map_for(map, plain) {
    result.size == 256 * first_stored_page(plain) and has_packed_directory(result, plain)
  }

  call_count = plain.load_le32(8)
  var image = copy packed_signature.bytes
  image.extend(plain[image.size..entry_at(call_count)])
  image.put_le32(total_of_lengths(plain, call_count))
  image.extend(map)
  image.grow_to(image.size.round_up(block_size), 0)
  image
}

// Returns an image's map, if that's possible and all of its pages are there.
fn checked_map(image: [u8], call_count: u32, block_count: Size) -> [u8] fails BadBook {
  proved require has_entries(image)
    and call_count == number_at(image, 8)
    and block_count == blocks_in(image)

  claim if fails reason { map_fault(image) == reason }
  claim if succeeds { map_fault(image) is none and result == map_in(image) }

  start = entry_at(call_count) + total_size
  map = image.slice(start, start + page_map.size_for(block_count)) else fail :truncated
  total = image.load_le32(entry_at(call_count))
  if total != total_of_lengths(image, call_count) { fail :impossible_directory }
  first_stored = packed_directory_pages(call_count, block_count)
  if not page_map.is_possible(map, block_count, first_stored) { fail :impossible_directory }
  if page_map.page_count(map) * block_size > image.size { fail :truncated }
  map
}

// A silent block has no header to check its call's length against. So without this total, damage
// to an entry could change that length unnoticed, and damage to the count could lose whole calls.
fn total_of_lengths(image: [u8], call_count: u32) -> u32 {
  require entry_at(call_count) <= image.size

  claim result == samples_before(image, call_count) % (1 << 32)

  var total: u32 = 0
  for number in 0..call_count { total = total +% Entry.read(image, number).sample_count }

  total
}

fn packed_directory_pages(call_count: u32, block_count: Size) -> Size {
  (entry_at(call_count) + total_size + page_map.size_for(block_count)).ceil_div(block_size)
}

// The rest of this file says what a packed image means, for the claims.

spec fn is_packed(image: [u8]) -> Bool { image.size >= 12 and image[..4] == "MOOP" }

spec fn is_packed_book(image: [u8]) -> Bool { is_packed(image) and packed_fault(image) is none }

// The first thing that's wrong with a packed image, reading from its start.
spec fn packed_fault(image: [u8]) -> BadBook? {
  require is_packed(image)

  if number_at(image, 4) == 0 { return :impossible_directory }
  if pages_to_list(number_at(image, 8)) * 256 > image.size { return :truncated }
  if not has_calls_in_order(image) { return :impossible_directory }
  map_fault(image)
}

spec fn map_fault(image: [u8]) -> BadBook? {
  require has_entries(image)

  count = number_at(image, 8)
  if map_end(image) > image.size { return :truncated }
  if number_at(image, 12 + 8 * count) != samples_before(image, count) % (1 << 32) {
    return :impossible_directory
  }

  if not page_map.is_map(map_in(image), blocks_in(image), first_stored_page(image)) {
    return :impossible_directory
  }

  if 256 * page_map.end_page(map_in(image)) > image.size { :truncated } else { none }
}

spec fn has_entries(image: [u8]) -> Bool {
  image.size >= 12 and 12 + 8 * number_at(image, 8) <= image.size
}

spec fn has_calls_in_order(image: [u8]) -> Bool {
  has_entries(image) and every number in 0..number_at(image, 8) {
    start_byte_at(image, number) == due_byte_at(image, number)
  }
}

spec fn samples_before(image: [u8], number: Int) -> Int {
  require 0 <= number, 12 + 8 * number <= image.size

  claim result >= 0

  if number == 0 {
    0
  } else {
    samples_before(image, number - 1) + length_at(image, number - 1)
  }
}

// How many blocks a book has, silent or not.
spec fn blocks_in(image: [u8]) -> Int {
  require has_entries(image)

  count = number_at(image, 8)
  max(due_byte_at(image, count) / 256 - pages_to_list(count), 0)
}

spec fn map_end(image: [u8]) -> Int {
  require has_entries(image)

  16 + 8 * number_at(image, 8) + 8 * ((blocks_in(image) + 31) / 32) + 4
}

spec fn map_in(image: [u8]) -> [u8] {
  require has_entries(image), map_end(image) <= image.size

  image[16 + 8 * number_at(image, 8)..map_end(image)]
}

spec fn first_stored_page(image: [u8]) -> Int {
  require has_entries(image)

  (map_end(image) + 255) / 256
}

// Whether this is a plain image, with no spare bytes after it.
spec fn is_book_without_spare(image: [u8]) -> Bool {
  is_book(image) and image.size == 256 * (pages_to_list(number_at(image, 8)) + blocks_in(image))
}

spec fn plain_blocks(plain: [u8]) -> [u8] {
  require is_book_without_spare(plain)

  plain[256 * pages_to_list(number_at(plain, 8))..]
}

// Which of a plain image's blocks aren't silent.
spec fn kept_in(plain: [u8]) -> [Bool] {
  opaque

  require is_book_without_spare(plain)

  claim result.size == blocks_in(plain)

  range_list(0, blocks_in(plain))
    .map(number => not block.has_silent_sound(page_of(plain_blocks(plain), number)))
}

spec fn packed_size_of(plain: [u8]) -> Int {
  require is_book_without_spare(plain)

  256 * (first_stored_page(plain) + kept_before(kept_in(plain), blocks_in(plain)))
}

spec fn is_map_for(map: [u8], plain: [u8]) -> Bool {
  is_book_without_spare(plain) and page_map.is_map_of(map, kept_in(plain), first_stored_page(plain))
}

spec fn has_packed_directory(image: [u8], plain: [u8]) -> Bool {
  require is_book_without_spare(plain)

  count = number_at(plain, 8)
  256 * first_stored_page(plain) <= image.size
    and is_packed(image)
    and (every at in 4..12 + 8 * count { image[at] == plain[at] })
    and number_at(image, 12 + 8 * count) == samples_before(plain, count) % (1 << 32)
    and is_map_for(image[16 + 8 * count..map_end(plain)], plain)
    and every at in map_end(plain)..256 * first_stored_page(plain) { image[at] == 0 }
}

// The pages of those that are kept among the first few blocks.
spec fn kept_pages(blocks: [u8], kept: [Bool], count: Int) -> [u8] {
  require 0 <= count <= kept.size, blocks.size == 256 * kept.size

  claim result.size == 256 * kept_before(kept, count)

  if count == 0 { return [] }
  before = kept_pages(blocks, kept, count - 1)
  if kept[count - 1] { before + page_of(blocks, count - 1) } else { before }
}

// Whether this is the packed image of a plain one. That decides every byte of it.
spec fn is_packing_of(image: [u8], plain: [u8]) -> Bool {
  begins_with_packing(image, plain) and image.size == packed_size_of(plain)
}

spec fn begins_with_packing(chip: [u8], plain: [u8]) -> Bool {
  is_book_without_spare(plain)
    and has_packed_directory(chip, plain)
    and packed_size_of(plain) <= chip.size
    and chip[256 * first_stored_page(plain)..packed_size_of(plain)]
      == kept_pages(plain_blocks(plain), kept_in(plain), blocks_in(plain))
}

// The number that the map has for a call's first block.
spec fn first_block_of(image: [u8], number: Int) -> Int {
  require has_entries(image), 0 <= number < number_at(image, 8)

  start_byte_at(image, number) / 256 - pages_to_list(number_at(image, 8))
}

// Whether this is the call that a packed image lists under a number.
spec fn is_packed_call(found: Call, chip: [u8], number: Int) -> Bool {
  is_packed_book(chip)
    and 0 <= number < number_at(chip, 8)
    and found.sample_count == length_at(chip, number)
    and found.is_packed_in(
      chip[..256 * page_map.end_page(map_in(chip))],
      map_in(chip),
      first_block_of(chip, number),
    )
}

// The size of the packed image of some calls, going by what the encoder reconstructed.
pub spec fn packed_size_for(calls: [Encoded]) -> Int {
  directory = 20 + 8 * calls.size + 8 * ((blocks_before(calls, calls.size) + 31) / 32)
  256 * ((directory + 255) / 256 + sounding_before(calls, calls.size))
}

// How many blocks the first few calls have, and how many of those aren't silent.
pub spec fn blocks_before(calls: [Encoded], number: Int) -> Int {
  require 0 <= number <= calls.size

  claim result >= 0

  if number == 0 { return 0 }
  blocks_before(calls, number - 1) + (calls[number - 1].reconstructed.size + 495) / 496
}

pub spec fn sounding_before(calls: [Encoded], number: Int) -> Int {
  require 0 <= number <= calls.size

  if number == 0 { return 0 }
  samples = calls[number - 1].reconstructed
  sounding_before(calls, number - 1) + sounding_in(samples, (samples.size + 495) / 496)
}

// How many of a sound's first few blocks have a sample that isn't zero.
spec fn sounding_in(samples: [i16], count: Int) -> Int {
  require 0 <= 496 * count < samples.size + 496

  if count == 0 { return 0 }
  sounding_in(samples, count - 1) + Int(part_of(samples, count - 1).any(sample => sample != 0))
}
