// Why a packed image opens, and has the same calls as the plain one.

part of book

proof fn calls_are_in_order(image: [u8], count: Int) {
  require has_calls_in_order(image), 0 <= count <= number_at(image, 8)

  claim every number in 0..=count {
    due_at(image, 0) <= due_at(image, number) <= due_at(image, count)
  }

  if count > 0 { calls_are_in_order(image, count - 1) }
}

// The number that the map has for a call's first block.
spec fn first_block_of(image: [u8], number: Int) -> Int {
  require has_entries(image), 0 <= number < number_at(image, 8)

  start_at(image, number) / 256 - pages_to_list(number_at(image, 8))
}

proof fn call_is_in_the_book(image: [u8], number: Int) {
  require has_calls_in_order(image), 0 <= number < number_at(image, 8)

  claim 0 <= first_block_of(image, number)
  claim first_block_of(image, number) + (length_at(image, number) + 495) / 496 <= blocks_in(image)

  calls_are_in_order(image, number_at(image, 8))
  prove due_at(image, 0) <= due_at(image, number)
  prove due_at(image, number + 1) <= due_at(image, number_at(image, 8))
}

proof fn packed_call_has_its_pages(image: [u8], number: Int) {
  require is_packed_book(image), 0 <= number < number_at(image, 8)

  spec map = map_in(image)

  claim call.has_pages(
    image[..256 * page_map.end_page(map)],
    map,
    first_block_of(image, number),
    length_at(image, number),
  )

  call_is_in_the_book(image, number)
  page_map.pages_are_in_order(map, blocks_in(image), (map_end(image) + 255) / 256, blocks_in(image))
}
