// How a call's samples, taken one at a time, go with its blocks.

part of call

proof fn block_is_heard(blocks: [u8], number: Int, out: [i16]) {
  require is_playable(blocks, number, out.size)

  claim has_block(out, blocks, number) == holds_block(blocks, number, out)
}

pub proof fn one_more_block(before: [u8], blocks: [u8], start: State, samples: [i16], number: Int) {
  require has_encoded(before, start, samples, number), 496 * number < samples.size
  require 256 * number + 256 <= blocks.size, blocks[..256 * number] == before[..256 * number]
  require encodes(
    page_of(blocks, number),
    state_after(before, start, number),
    part_of(samples, number),
  )

  claim has_encoded(blocks, start, samples, number + 1)
}

pub proof fn only_one_encoding(a: [u8], b: [u8], start: State, samples: [i16], count: Int) {
  require has_encoded(a, start, samples, count), has_encoded(b, start, samples, count)

  claim a[..256 * count] == b[..256 * count]

  if count > 0 {
    only_one_encoding(a, b, start, samples, count - 1)
    last = count - 1
    block.only_one_block_encodes(
      page_of(a, last),
      page_of(b, last),
      state_after(a, start, last),
      part_of(samples, last),
    )
  }
}

pub proof fn only_one_sound(blocks: [u8], a: [i16], b: [i16]) {
  require a.size == b.size, holds_sound(blocks, a), holds_sound(blocks, b)

  claim a == b

  prove every at in 0..a.size { a[at] == b[at] } by {
    prove holds_block(blocks, at / 496, a) and holds_block(blocks, at / 496, b)
  }
}

// Restarting at a header changes nothing in a call that the encoder wrote.
pub proof fn restarting_changes_nothing(encoded: Encoded, at: Int) {
  require 0 <= at < encoded.reconstructed.size

  spec page = page_of(encoded.blocks, at / 496)

  claim has_possible_header(page)
    and played_through(encoded.blocks, at + 1) == state_at(page, at % 496 + 1)
  claim played_through(encoded.blocks, at + 1).latest == encoded.reconstructed[at]

  if at > 0 { restarting_changes_nothing(encoded, at - 1) }

  prove played_through(encoded.blocks, at) == state_at(page, at % 496)
}

proof fn packed_block_is_found(sound: Call, number: Int) {
  require sound.packing is not none, 0 <= 496 * number < sound.sample_count

  claim if sound.place_at(number) is some(place) {
    sound.is_on_page(number, place)
  } else {
    sound.is_rest(number)
  }

  page = page_of(sound.blocks(), number)
  prove every at in 0..256 { page[at] == sound.byte_of(number, at) }
  if sound.place_at(number) is none { single.rest_is_silent(page, count_in(page)) }
}

// Whether a packed image has this page for a block, or else has none and the page is silent.
pub spec fn stands_for(image: [u8], map: [u8], number: Int, page: [u8]) -> Bool {
  if number < 0 or 8 * (number / 32) + 8 > map.size or page.size != 256 { return false }
  if not page_map.is_stored(map, number) { return block.has_only_zeros(page) }
  place = page_map.page_at(map, number)
  256 * place + 256 <= image.size and page_of(image, place) == page
}

pub proof fn packing_keeps_the_sound(
  sound: Call,
  image: [u8],
  map: [u8],
  first_block: Int,
  encoded: Encoded,
) {
  require sound.is_packed_in(image, map, first_block),
    sound.sample_count == encoded.reconstructed.size
  require every number in 0..encoded.blocks.size / 256 {
    stands_for(image, map, first_block + number, page_of(encoded.blocks, number))
  }

  claim sound.plays(encoded.reconstructed)

  prove every number in 0..encoded.blocks.size / 256 {
    holds_block(sound.blocks(), number, encoded.reconstructed)
  } by {
    packed_block_is_found(sound, number)
  }
}
