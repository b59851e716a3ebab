import random
import ./call { BadCall }
import ./picturebook { chip_image, encode_book, encode_packed_book, hushed, packed_chip_image }
import ./sounds {
  Decoder, block_refusal, buzz, buzz_with_hiss, decoded, double_buzz, medley, zeros,
}

const any_chip = 1 << 30

fn packed_alone(samples: [i16]) -> List<u8> { encode_packed_book(22_050, [samples], any_chip) }

// The plain image's pages for some of a sound's blocks.
fn pages_of(samples: [i16], numbers: [Int]) -> List<u8> {
  plain = encode_book(22_050, [samples])
  numbers.flat_map(number => copy plain.chunk(1 + number, 256))
}

test "the packed format, worked by hand" {
  image = encode_packed_book(22_050, [double_buzz(), [], buzz()], any_chip)
  expect image[..12] == ['M', 'O', 'O', 'P', 0x22, 0x56, 0, 0, 3, 0, 0, 0]
  expect image[12..36].load_le32s(word => word) == [1, 8000, 18, 0, 18, 1200]
  expect image[36..52].load_le32s(word => word) == [9200, 1, 0b1110_0001_1100_0000_0111, 10]
  expect image[52..256].all(byte => byte == 0) and image.size == 2560
}

test "only the blocks that aren't silent have pages, on any chip that has room" {
  expect encode_book(22_050, [double_buzz()]).size == 4608
  image = encode_packed_book(22_050, [double_buzz()], each(1792, 4096, Int.max_value()))
  expect image.size == 1792 and image == packed_alone(double_buzz())
  expect image[256..] == pages_of(double_buzz(), [0, 1, 2, 10, 11, 12])
}

test "a chip that's one byte short is refused, with both sizes" {
  expect encode_packed_book(22_050, [double_buzz()], 1791) fails ChipTooSmall {
    needed: 1792,
    chip_size: 1791,
  }

  expect packed_chip_image(22_050, [Encoded.of(double_buzz())], 1791) fails ChipTooSmall {
    needed: 1792,
    chip_size: 1791,
  }

  expect "{ChipTooSmall { needed: 1792, chip_size: 1791 }}"
    == "the book needs 1792 bytes, but the chip has only 1791"
}

test "a block that a sound rings on into keeps its page" {
  sound = buzz()[..992] + zeros(992)
  expect Encoded.of(sound).reconstructed[992..996] == [18, 15, 13, 11]
  image = packed_alone(sound)
  expect image.size == 1024 and image[256..] == pages_of(sound, [0, 1, 2])
}

test "one faint sample keeps its block's page, wherever it is" {
  var sound = zeros(1000)
  at = each(0, 495, 496, 991, 999)
  sound[at] = i16(each(-1, 1))
  expect packed_alone(sound)[256..] == pages_of(sound, [at / 496])
}

test "hiss takes pages until it's hushed" {
  var sound = buzz_with_hiss()
  expect packed_alone(sound).size == 3328 and packed_alone(hushed(sound, 19)).size == 3328
  expect packed_alone(hushed(sound, 20)).size == 1024

  sound[3000] = -21
  expect packed_alone(hushed(sound, 20)).size == 1280
}

// Calls with pauses at their starts, middles and ends. Some are empty, and some all silence.
fn sounds_with_pauses(count: u8, seed: u32) -> List<List<i16>> {
  var rng = random.new(seed)
  List.filled_by(count, _ => {
    var samples = List<i16>()
    for _ in 0..rng.below(5) {
      size = rng.below(2000)
      samples.append(if rng.chance(0.6) { zeros(size) } else { medley(size, rng.below(1000)) })
    }

    samples
  })
}

test "both ways to pack keep just the blocks that weren't reconstructed as zeros" (
  count: u8,
  seed: u32,
) {
  sounds = sounds_with_pauses(count % 40, seed)
  calls = sounds.map(samples => Encoded.of(samples))
  var pages = List<u8>(), allowance = 32
  for encoded in calls {
    allowance += 24 + encoded.blocks.size / 256
    for number in 0..encoded.blocks.size / 256 {
      if encoded.reconstructed.chunk_up_to(number, 496).any(sample => sample != 0) {
        pages.extend(encoded.blocks.chunk(number, 256))
      }
    }
  }

  image = packed_chip_image(8000, calls, allowance.round_up(256) + pages.size)
  expect image == encode_packed_book(8000, sounds, image.size)
  expect image[256 * Int(image.load_le32(16 + 8 * calls.size))..] == pages
}

// Plays a call whole by both decoders, and then by blocks in a shuffled order.
fn expect_to_play(sound: Call, samples: [i16]) {
  expect sound.sample_count == samples.size
  var fast = List.filled(samples.size + 1, i16(77)), plain = List.filled(samples.size + 1, i16(77))
  sound.decode(edit fast)
  sound.decode_in_sequence(edit plain)
  expect fast == samples + [77] and plain == fast

  var rng = random.new(1), numbers = List.filled_by(sound.block_count(), number => number)
  rng.shuffle(edit numbers)
  for number in numbers {
    expect_block(sound, number, samples.chunk_up_to(number, 496))
  }
}

fn expect_block(sound: Call, number: Int, samples: [i16]) {
  var out = [i16(77); 500]
  count = sound.decode_block(number, edit out)
  expect out[..count] == samples and out[count..].all(sample => sample == 77)
}

test "the double buzz plays from a packed book as it does from the plain one" {
  (image, plain) = (packed_alone(double_buzz()), encode_book(22_050, [double_buzz()]))
  sound = try Book.open(image).call(0)
  expect_to_play(sound, decoded(try Book.open(plain).call(0)))
  expect_block(sound, 5, zeros(496))
  expect_block(sound, 16, zeros(64))
}

test "each call of a generated packed book plays as the plain one does, whatever follows it" (
  count: u8,
  seed: u32,
  spare: List<u8>,
) {
  sounds = sounds_with_pauses(count % 40, seed)
  (chip, plain) = (encode_packed_book(8000, sounds, any_chip) + spare, encode_book(8000, sounds))
  (book, plain_book) = (Book.open(chip), Book.open(plain))
  expect book.sample_rate == 8000 and book.call_count == sounds.size
  expect book.call(-1) is none and book.call(sounds.size) is none
  for number in 0..sounds.size {
    expect_to_play(try book.call(number), decoded(try plain_book.call(number)))
  }
}

test "a packed call with pauses among several groups of lanes plays what was reconstructed" {
  sound = sounds_with_pauses(60, 1).flat_map(samples => samples)
  image = packed_alone(sound)
  expect image.size > 100 * 256
  expect_to_play(try Book.open(image).call(0), Encoded.of(sound).reconstructed)
}

test "a book with no calls packs into a page, and opens" {
  image = encode_packed_book(22_050, [], 256)
  expect image.size == 256 and Book.open(image).call_count == 0
}

test "a book with no calls doesn't fit a chip of no bytes" {
  expect encode_packed_book(22_050, [], 0) fails ChipTooSmall { needed: 256, chip_size: 0 }
  expect packed_chip_image(22_050, [], 0) fails ChipTooSmall { needed: 256, chip_size: 0 }
  expect "{ChipTooSmall { needed: 256, chip_size: 0 }}"
    == "the book needs 256 bytes, but the chip has only 0"
}

test "ten million zeros take only their part of the directory" {
  set_time_limit(120s)
  image = encode_packed_book(22_050, [[], zeros(10_000_000), double_buzz()], 22_016)
  book = Book.open(image)
  expect (try book.call(0)).block_count() == 0 and (try book.call(1)).block_count() == 20_162
  expect_block(try book.call(1), 20_161, zeros(144))
  expect_to_play(try book.call(2), Encoded.of(double_buzz()).reconstructed)
}

test "a packed call refuses a block that it doesn't have, and a buffer that's too short" {
  image = packed_alone(double_buzz())
  sound = try Book.open(image).call(0)
  expect "{try block_refusal(sound, 17)}" == "block 17: the call has no such block"
  expect "{try block_refusal(sound, -1)}" == "block -1: the call has no such block"
  expect "{try each(Decoder.all).refusal(sound, 7999)}"
    == "the call has 8000 samples, but there's room for only 7999"
}

test "a page that's been zeroed or erased is refused by its block's number, and isn't silence" {
  var image = packed_alone(double_buzz())
  image.chunk(5, 256).fill(u8(each(0, 0xff)))
  sound = try Book.open(image).call(0)
  expect "{try block_refusal(sound, 11)}" == "block 11: the block's header is impossible"
  expect each(Decoder.all).refusal(sound, 8000) == block_refusal(sound, 11)
  expect_block(sound, 5, zeros(496))
  expect_block(sound, 12, Encoded.of(double_buzz()).reconstructed.chunk(12, 496))
}

test "a packed book that's cut short anywhere is refused" {
  // The second book's map runs on past the page that its entries end in.
  image = encode_packed_book(22_050, List.filled(each(1, 30), double_buzz()), any_chip)
  for size in 0..image.size { expect Book.open(image[..size]) fails :truncated }
  expect "{BadBook.truncated}" == "the book is cut short"
}

test "a packed directory that disagrees with itself is refused" {
  var image = encode_packed_book(22_050, [double_buzz(), double_buzz(), buzz()], any_chip)
  expect image[40..60].load_le32s(word => word) == [1, 0x380e_1c07, 13, 0b11100, 16]
  (at, word) = each(
    (4, 0),  // No samples per second.
    (8, 0),  // Fewer calls than it lists.
    (8, 2),
    (8, 4),         // More calls than it lists.
    (20, 17),       // A call that starts inside another.
    (16, 8001),     // A call whose last silence has grown.
    (40, 0),        // A block in the directory's page.
    (48, 12),       // Two blocks on one page.
    (48, 14),       // A page that no block has.
    (52, 0b01100),  // A stored block that's called silent.
    (52, 0b11110),  // A silent block that's called stored.
  )

  image.store_le32(at, u32(word))
  expect Book.open(image) fails :impossible_directory
}

test "a packed book is refused with any bit flipped, from its count of calls to its map's end" {
  var chip = encode_packed_book(22_050, List.filled(each(1, 3), double_buzz()), any_chip)
  end = 20 + 8 * Int(chip[8]) + 8 * (17 * Int(chip[8])).ceil_div(32)
  chip.grow_to(8192, 0xff)
  for bit in 8 * 8..8 * end {
    chip[bit / 8] ^= u8(1) << (bit % 8)
    expect Book.open(chip) fails :impossible_directory | :truncated
    chip[bit / 8] ^= u8(1) << (bit % 8)
  }
}
