// Why a packed image opens, and has the same calls as the plain one.

part of book

proof fn calls_are_in_order(image: [u8], count: Int) {
  require has_calls_in_order(image), 0 <= count <= number_at(image, 8)

  claim every number in 0..=count {
    due_byte_at(image, 0) <= due_byte_at(image, number) <= due_byte_at(image, count)
  }

  if count > 0 { calls_are_in_order(image, count - 1) }
}

proof fn call_is_in_the_book(image: [u8], number: Int) {
  require has_calls_in_order(image), 0 <= number < number_at(image, 8)

  claim 0 <= first_block_of(image, number)
  claim first_block_of(image, number) + (length_at(image, number) + 495) / 496 <= blocks_in(image)

  calls_are_in_order(image, number_at(image, 8))
}

proof fn packed_call_has_its_pages(image: [u8], number: Int) {
  require is_packed_book(image), 0 <= number < number_at(image, 8)

  spec map = map_in(image)

  claim call.has_pages(
    image[..256 * page_map.end_page(map)],
    map,
    first_block_of(image, number),
    length_at(image, number),
  )

  call_is_in_the_book(image, number)
  page_map.pages_are_in_order(map, blocks_in(image), first_stored_page(image), blocks_in(image))
}

proof fn parts_make_the_packing(directory: [u8], plain: [u8]) {
  require is_book_without_spare(plain),
    has_packed_directory(directory, plain),
    directory.size == 256 * first_stored_page(plain)

  spec pages = kept_pages(plain_blocks(plain), kept_in(plain), blocks_in(plain))

  claim is_packing_of(directory + pages, plain)
}

pub proof fn packing_stays(image: [u8], spare: [u8], plain: [u8]) {
  require is_packing_of(image, plain)

  claim begins_with_packing(image + spare, plain)
}

proof fn entries_are_the_same(chip: [u8], plain: [u8], count: Int) {
  require 0 <= count, 12 + 8 * count <= min(chip.size, plain.size)
  require every at in 4..12 + 8 * count { chip[at] == plain[at] }

  claim samples_before(chip, count) == samples_before(plain, count)
  claim every number in 0..count {
    start_byte_at(chip, number) == start_byte_at(plain, number)
      and length_at(chip, number) == length_at(plain, number)
  }

  if count > 0 { entries_are_the_same(chip, plain, count - 1) }
}

pub proof fn packing_opens(chip: [u8], plain: [u8]) {
  require begins_with_packing(chip, plain)

  claim number_at(chip, 4) == number_at(plain, 4) and number_at(chip, 8) == number_at(plain, 8)
  claim is_packed_book(chip) and blocks_in(chip) == blocks_in(plain)

  entries_are_the_same(chip, plain, number_at(plain, 8))
  prove has_calls_in_order(chip)
}

proof fn kept_page_is_there(blocks: [u8], kept: [Bool], count: Int, number: Int) {
  require 0 <= number < count <= kept.size, blocks.size == 256 * kept.size, kept[number]

  claim kept_before(kept, number) < kept_before(kept, count)
    and page_of(kept_pages(blocks, kept, count), kept_before(kept, number))
      == page_of(blocks, number)

  if number < count - 1 { kept_page_is_there(blocks, kept, count - 1, number) }
}

proof fn packing_has_the_block(chip: [u8], plain: [u8], number: Int) {
  require begins_with_packing(chip, plain), 0 <= number < blocks_in(plain)

  spec map = chip[16 + 8 * number_at(plain, 8)..map_end(plain)]

  claim call.stands_for(
    chip[..packed_size_of(plain)],
    map,
    number,
    page_of(plain_blocks(plain), number),
  )

  if kept_in(plain)[number] {
    kept_page_is_there(plain_blocks(plain), kept_in(plain), blocks_in(plain), number)
  }
}

pub proof fn packing_has_the_call(
  chip: [u8],
  plain: [u8],
  number: Size,
  found: Call,
  encoded: Encoded,
) {
  require begins_with_packing(chip, plain),
    is_packed_call(found, chip, number),
    entry_finds_call(plain, number, encoded)

  claim found.plays(encoded.reconstructed)

  packing_opens(chip, plain)
  (image, map, first) = (chip[..packed_size_of(plain)], map_in(chip), first_block_of(plain, number))
  prove every k in 0..encoded.blocks.size / 256 {
    call.stands_for(image, map, first + k, page_of(encoded.blocks, k))
  } by {
    packing_has_the_block(chip, plain, first + k)
    prove page_of(encoded.blocks, k) == page_of(plain_blocks(plain), first + k)
  }

  call.packing_keeps_the_sound(found, image, map, first, encoded.blocks, encoded.reconstructed)
}

proof fn blocks_are_counted(calls: [Encoded], count: Int) {
  require 0 <= count <= calls.size

  claim first_page(lengths_of_calls(calls), count)
    == pages_to_list(calls.size) + blocks_before(calls, count)

  if count > 0 { blocks_are_counted(calls, count - 1) }
}

// A block is kept exactly when the encoder reconstructed a sample of it that isn't zero.
proof fn sounding_blocks_are_kept(plain: [u8], number: Size, encoded: Encoded, count: Int) {
  require is_book_without_spare(plain),
    number < number_at(plain, 8),
    entry_finds_call(plain, number, encoded)

  spec first = first_block_of(plain, number)

  require 0 <= 256 * count <= encoded.blocks.size, 0 <= first, first + count <= blocks_in(plain)

  claim kept_before(kept_in(plain), first + count)
    == kept_before(kept_in(plain), first) + sounding_in(encoded.reconstructed, count)

  if count > 0 {
    last = count - 1
    sounding_blocks_are_kept(plain, number, encoded, last)
    page = page_of(encoded.blocks, last)
    prove page == page_of(plain_blocks(plain), first + last)
  }
}

proof fn sounding_calls_are_kept(plain: [u8], sample_rate: u32, calls: [Encoded], count: Int) {
  require is_book_without_spare(plain), is_laid_out(plain, sample_rate, lengths_of_calls(calls))
  require 0 <= count <= calls.size,
    every number in 0..calls.size { entry_finds_call(plain, number, calls[number]) }

  claim blocks_before(calls, count) <= blocks_in(plain)
    and kept_before(kept_in(plain), blocks_before(calls, count)) == sounding_before(calls, count)

  if count > 0 {
    last = count - 1
    sounding_calls_are_kept(plain, sample_rate, calls, last)
    blocks_are_counted(calls, last)
    sounding_blocks_are_kept(plain, last, calls[last], calls[last].blocks.size / 256)
  }
}

pub proof fn packed_size_follows_the_calls(plain: [u8], sample_rate: u32, calls: [Encoded]) {
  require is_book_without_spare(plain), is_laid_out(plain, sample_rate, lengths_of_calls(calls))
  require every number in 0..calls.size { entry_finds_call(plain, number, calls[number]) }

  claim packed_size_of(plain) == packed_size_for(calls)

  blocks_are_counted(calls, calls.size)
  sounding_calls_are_kept(plain, sample_rate, calls, calls.size)
}

// In any packed image that opens, even one that no packer wrote, each stored block has a page of
// its own. It's after the directory's, and after those of the blocks before it.
pub proof fn no_page_is_shared(chip: [u8], earlier: Int, later: Int) {
  require is_packed_book(chip), 0 <= earlier <= later < blocks_in(chip)

  spec map = map_in(chip)

  require page_map.is_stored(map, earlier), page_map.is_stored(map, later)

  claim map_end(chip) <= 256 * page_map.page_at(map, later)
  claim earlier == later or page_map.page_at(map, earlier) < page_map.page_at(map, later)

  page_map.pages_are_in_order(map, blocks_in(chip), first_stored_page(chip), later)
}

pub proof fn only_one_packing(a: [u8], b: [u8], plain: [u8]) {
  require is_packing_of(a, plain), is_packing_of(b, plain)

  claim a == b

  (start, end) = (16 + 8 * number_at(plain, 8), map_end(plain))
  page_map.only_one_map(a[start..end], b[start..end], kept_in(plain), first_stored_page(plain))
}
