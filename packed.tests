import random
import ./picturebook { chip_image, encode_book, encode_packed_book, hushed, packed_chip_image }
import ./sounds { buzz, buzz_with_hiss, medley, zeros }

const any_chip = 1 << 30

fn double_buzz() -> List<i16> { buzz() + zeros(3760) + buzz() + zeros(1840) }

fn packed_alone(samples: [i16]) -> List<u8> { encode_packed_book(22_050, [samples], any_chip) }

// The plain image's pages for some of a sound's blocks.
fn pages_of(samples: [i16], numbers: [Int]) -> List<u8> {
  plain = encode_book(22_050, [samples])
  numbers.flat_map(number => copy plain.chunk(1 + number, 256))
}

test "the packed format, worked by hand" {
  image = encode_packed_book(22_050, [double_buzz(), [], buzz()], any_chip)
  expect image[..12] == ['M', 'O', 'O', 'P', 0x22, 0x56, 0, 0, 3, 0, 0, 0]
  expect image[12..36].load_le32s(word => word) == [1, 8000, 18, 0, 18, 1200]
  expect image[36..48].load_le32s(word => word) == [1, 0b1110_0001_1100_0000_0111, 10]
  expect image[48..256].all(byte => byte == 0) and image.size == 2560
}

test "only the blocks that aren't silent have pages, on any chip that has room" {
  expect encode_book(22_050, [double_buzz()]).size == 4608
  image = encode_packed_book(22_050, [double_buzz()], each(1792, 4096, Int.max_value()))
  expect image.size == 1792 and image == packed_alone(double_buzz())
  expect image[256..] == pages_of(double_buzz(), [0, 1, 2, 10, 11, 12])
}

test "a chip that's one byte short is refused, with both sizes" {
  expect encode_packed_book(22_050, [double_buzz()], 1791) fails ChipTooSmall {
    needed: 1792,
    chip_size: 1791,
  }

  expect packed_chip_image(22_050, [Encoded.of(double_buzz())], 1791) fails ChipTooSmall {
    needed: 1792,
    chip_size: 1791,
  }

  expect "{ChipTooSmall { needed: 1792, chip_size: 1791 }}"
    == "the book needs 1792 bytes, but the chip has only 1791"
}

test "a block that a sound rings on into keeps its page" {
  sound = buzz()[..992] + zeros(992)
  expect Encoded.of(sound).reconstructed[992..996] == [18, 15, 13, 11]
  image = packed_alone(sound)
  expect image.size == 1024 and image[256..] == pages_of(sound, [0, 1, 2])
}

test "one faint sample keeps its block's page, wherever it is" {
  var sound = zeros(1000)
  at = each(0, 495, 496, 991, 999)
  sound[at] = i16(each(-1, 1))
  expect packed_alone(sound)[256..] == pages_of(sound, [at / 496])
}

test "hiss takes pages until it's hushed" {
  var sound = buzz_with_hiss()
  expect packed_alone(sound).size == 3328 and packed_alone(hushed(sound, 19)).size == 3328
  expect packed_alone(hushed(sound, 20)).size == 1024

  sound[3000] = -21
  expect packed_alone(hushed(sound, 20)).size == 1280
}

// Calls with pauses at their starts, middles and ends. Some are empty, and some all silence.
fn sounds_with_pauses(count: u8, seed: u32) -> List<List<i16>> {
  var rng = random.new(seed)
  List.filled_by(count, _ => {
    var samples = List<i16>()
    for _ in 0..rng.below(5) {
      size = rng.below(2000)
      samples.append(if rng.chance(0.6) { zeros(size) } else { medley(size, rng.below(1000)) })
    }

    samples
  })
}

test "both ways to pack keep just the blocks that weren't reconstructed as zeros" (
  count: u8,
  seed: u32,
) {
  sounds = sounds_with_pauses(count % 40, seed)
  calls = sounds.map(samples => Encoded.of(samples))
  var pages = List<u8>(), allowance = 32
  for encoded in calls {
    allowance += 24 + encoded.blocks.size / 256
    for number in 0..encoded.blocks.size / 256 {
      if encoded.reconstructed.chunk_up_to(number, 496).any(sample => sample != 0) {
        pages.extend(encoded.blocks.chunk(number, 256))
      }
    }
  }

  image = packed_chip_image(8000, calls, allowance.round_up(256) + pages.size)
  expect image == encode_packed_book(8000, sounds, image.size)
  expect image[256 * Int(image.load_le32(12 + 8 * calls.size))..] == pages
}
