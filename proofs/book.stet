// Why the choruses fill in the image that encoding the calls one by one would give.

part of book

pub proof fn pages_are_in_order(lengths: [Int], count: Int) {
  require 0 <= count <= lengths.size

  claim every number in 0..=count { first_page(lengths, number) <= first_page(lengths, count) }

  if count > 0 { pages_are_in_order(lengths, count - 1) }
}

// Whether these are the places where each chorus starts, and then where the last one ends.
spec fn are_bounds_of(bounds: [Int], sounds: [List<i16>]) -> Bool {
  bounds.size == (sounds.size + 31) / 32 + 1 and every k in 0..bounds.size {
    bounds[k] == 256 * first_page(lengths_of_sounds(sounds), min(32 * k, sounds.size))
  }
}

// A chorus puts its sounds where the directory says that they are.
proof fn chorus_has_its_pages(sounds: [List<i16>], k: Int, count: Int) {
  require 0 <= 32 * k < sounds.size, 0 <= count <= min(32, sounds.size - 32 * k)

  spec lengths = lengths_of_sounds(sounds)
  spec own = sounds[32 * k..min(32 * k + 32, sounds.size)]

  claim every j in 0..=count {
    256 * first_page(lengths, 32 * k + j)
      == 256 * first_page(lengths, 32 * k) + bytes_before(own, j)
  }

  if count > 0 { chorus_has_its_pages(sounds, k, count - 1) }
}

// Filling in one chorus's part of the image gives its calls, and keeps those before them.
proof fn chorus_is_added(before: [u8], blocks: [u8], sounds: [List<i16>], k: Int) {
  require 0 <= 32 * k < sounds.size

  spec lengths = lengths_of_sounds(sounds)
  spec next = min(32 * k + 32, sounds.size)
  spec own = sounds[32 * k..next]
  spec start = 256 * first_page(lengths, 32 * k)
  spec end = 256 * first_page(lengths, next)

  require start <= end <= before.size, blocks.size == end - start
  require every number in 0..32 * k { has_encoded_sound(before, sounds, number) }
  require every j in 0..own.size {
    own[j].size <= Size.max_items()
      and is_encoding(blocks_of(blocks, own, j), opening.state_for(own[j]), own[j])
  }

  spec image = before[..start] + blocks + before[end..]

  claim every number in 0..next { has_encoded_sound(image, sounds, number) }

  chorus_has_its_pages(sounds, k, own.size)

  prove every number in 32 * k..next { has_encoded_sound(image, sounds, number) }
}

proof fn laid_out_is_a_book(image: [u8], sample_rate: SampleRate, lengths: [Int]) {
  require is_laid_out(image, sample_rate, lengths)

  claim is_book(image)
}

proof fn only_one_directory(a: [u8], b: [u8], sample_rate: u32, lengths: [Int]) {
  require has_directory(a, sample_rate, lengths), has_directory(b, sample_rate, lengths)

  claim every at in 0..256 * pages_to_list(lengths.size) { a[at] == b[at] }

  prove every at in 0..12 + 8 * lengths.size { a[at] == b[at] } by {
    prove number_at(a, 4 * (at / 4)) == number_at(b, 4 * (at / 4))
  }
}

proof fn first_calls_are_the_same(
  a: [u8],
  b: [u8],
  sample_rate: u32,
  sounds: [List<i16>],
  count: Int,
) {
  require is_image_of(a, sample_rate, sounds),
    is_image_of(b, sample_rate, sounds),
    0 <= count <= sounds.size

  spec lengths = lengths_of_sounds(sounds)
  spec end = 256 * first_page(lengths, count)

  claim end <= a.size and a[..end] == b[..end]

  if count == 0 {
    only_one_directory(a, b, sample_rate, lengths)
  } else {
    first_calls_are_the_same(a, b, sample_rate, sounds, count - 1)
    start = 256 * first_page(lengths, count - 1)
    only_one_encoding(
      a[start..end],
      b[start..end],
      opening.state_for(sounds[count - 1]),
      sounds[count - 1],
      (end - start) / 256,
    )
  }
}

pub proof fn only_one_image(a: [u8], b: [u8], sample_rate: u32, sounds: [List<i16>]) {
  require is_image_of(a, sample_rate, sounds), is_image_of(b, sample_rate, sounds)

  claim a == b

  first_calls_are_the_same(a, b, sample_rate, sounds, sounds.size)
}

// Spare bytes after an image change neither its directory nor its calls.
pub proof fn chip_holds_the_call(
  image: [u8],
  spare: [u8],
  sample_rate: SampleRate,
  sounds: [List<i16>],
  number: Size,
  encoded: Encoded,
) {
  require is_image_of(image, sample_rate, sounds),
    number < sounds.size,
    image.size + spare.size <= 1 << 48
  require is_encoding(encoded.blocks, opening.state_for(sounds[number]), sounds[number]),
    encoded.reconstructed.size == sounds[number].size

  claim is_book(image + spare) and has_preamble(image + spare, sample_rate, sounds.size)
  claim entry_finds_call(image + spare, number, encoded)

  lengths = lengths_of_sounds(sounds)
  own = image[256 * first_page(lengths, number)..256 * first_page(lengths, number + 1)]
  only_one_encoding(
    own,
    encoded.blocks,
    opening.state_for(sounds[number]),
    sounds[number],
    own.size / 256,
  )
}

// Each call wastes less than a block.
pub proof fn pages_hold_the_samples(lengths: [Int], count: Int) {
  require 0 <= count <= lengths.size, every length in lengths { length >= 0 }

  claim 496 * (first_page(lengths, count) - pages_to_list(lengths.size))
    <= lengths[..count].sum() + 495 * count

  if count > 0 { pages_hold_the_samples(lengths, count - 1) }
}
