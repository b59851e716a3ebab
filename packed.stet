// A packed image is a plain one without the pages of its silent blocks:
//
//   bytes 0 to 3    "MOOP"
//   bytes 4 to 11   the samples per second, and how many calls there are, as in the plain image
//   8 bytes a call  its entry in the plain image, unchanged
//   the map         which blocks have pages, and where, as page_map.stet describes
//   zeros           up to a whole number of pages, which ends the directory
//   a page a block  each block that isn't silent, in order
//
// The map numbers all of the book's blocks from 0, call after call. An entry's page is still the
// plain image's, so in a book of n calls, a call's first block has that page less
// (12 + 8 * n + 255) / 256, rounded down, as its number. The book's blocks end with the last
// call's.
//
// A silent block plays 496 zeros, or as many as its call has left.

part of book

import ./page_map

const packed_signature = "MOOP"

pub data ChipTooSmall { needed: Size, chip_size: Int }

ChipTooSmall is Shown {
  fn text(self) -> Text {
    "the book needs {@needed} bytes, but the chip has only {@chip_size}"
  }
}

// Returns the packed image of a plain one, if it fits the chip.
pub fn pack(plain: [u8], chip_size: Int) -> List<u8> fails TooLarge | ChipTooSmall {
  call_count = plain.load_le32(8)
  blocks = plain[directory_pages(call_count) * block_size..]
  kept = List.filled_by(blocks.size / block_size, number => {
    not block.plays_only_zeros(blocks.chunk(number, block_size))
  })

  first_stored = packed_directory_pages(call_count, kept.size)
  pages = u32.of(first_stored + kept.count(is_kept => is_kept)) else fail TooLarge {}
  needed = Int(pages) * block_size
  if needed > chip_size { fail ChipTooSmall { needed, chip_size } }

  var image = copy packed_signature.bytes
  image.reserve_exact(needed - image.size)
  image.extend(plain[image.size..entry_at(call_count)])
  image.extend(page_map.of(kept, first_stored))
  image.grow_to(first_stored * block_size, 0)
  for number, is_kept in kept {
    if is_kept { image.extend(blocks.chunk(number, block_size)) }
  }

  image
}

fn packed_directory_pages(call_count: u32, block_count: Size) -> Size {
  (entry_at(call_count) + page_map.size_for(block_count)).ceil_div(block_size)
}
