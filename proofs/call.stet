// How a call's samples, taken one at a time, go with its blocks.

part of call

proof fn block_is_heard(blocks: [u8], number: Int, out: [i16]) {
  require is_playable(blocks, number, out.size)

  claim is_part_filled(out, blocks, number) == block_plays_its_part(blocks, number, out)
}

pub proof fn only_one_sound(blocks: [u8], a: [i16], b: [i16]) {
  require a.size == b.size, holds_sound(blocks, a), holds_sound(blocks, b)

  claim a == b

  prove every at in 0..a.size { a[at] == b[at] } by {
    prove block_plays_its_part(blocks, at / 496, a) and block_plays_its_part(blocks, at / 496, b)
  }
}

proof fn packed_block_is_found(sound: Call, number: Int) {
  require sound.packing is not none, 0 <= 496 * number < sound.sample_count

  claim if sound.place_at(number) is some(place) {
    sound.is_on_page(number, place)
  } else {
    sound.has_silent_block(number)
  }

  page = page_of(sound.blocks(), number)
  prove every at in 0..256 { page[at] == sound.byte_of(number, at) }
  if sound.place_at(number) is none { single.rest_is_silent(page, count_in(page)) }
}

// Whether a packed image has this page for a block, or else has none and the page is silent.
pub spec fn stands_for(image: [u8], map: [u8], number: Int, page: [u8]) -> Bool {
  if number < 0 or 8 * (number / 32) + 8 > map.size or page.size != 256 { return false }
  if not page_map.is_stored(map, number) { return block.has_silent_sound(page) }
  place = page_map.page_at(map, number)
  256 * place + 256 <= image.size and page_of(image, place) == page
}

pub proof fn packing_keeps_the_sound(
  sound: Call,
  image: [u8],
  map: [u8],
  first_block: Int,
  blocks: [u8],
  samples: [i16],
) {
  require sound.is_packed_in(image, map, first_block), sound.sample_count == samples.size
  require blocks.size == 256 * ((samples.size + 495) / 496), holds_sound(blocks, samples)
  require every number in 0..blocks.size / 256 {
    stands_for(image, map, first_block + number, page_of(blocks, number))
  }

  claim sound.plays(samples)

  prove every number in 0..blocks.size / 256 {
    block_plays_its_part(sound.blocks(), number, samples)
  } by {
    packed_block_is_found(sound, number)
  }
}
