import crc
import ./sounds { Decoder, Hertz, block_refusal, buzz, decoded, medley, old_buzz_chip }
import ./test/support/signals { signal_to_noise, tone }

// These test that a call plays what the encoder reconstructed.

test "the decoder produces what the encoder reconstructed" (samples: List<i16>) {
  encoded = encode(samples)
  expect encoded.reconstructed.size == samples.size
  expect decoded(encoded.call()) == encoded.reconstructed
}

test "calls that end at each side of a block's edge play what was reconstructed" {
  (size, blocks) = each((0, 0), (1, 1), (495, 1), (496, 1), (497, 2), (992, 2), (993, 3))
  encoded = encode(medley(size, size))
  expect encoded.blocks.size == 256 * blocks and encoded.call().block_count() == blocks
  expect decoded(encoded.call()) == encoded.reconstructed
}

test "a block decoded alone matches the same block in sequence" (seed: u32) {
  encoded = encode(medley(1700, seed))
  in_sequence = decoded(encoded.call())
  var out = [i16(0); samples_per_block]
  for number in reverse 0..4 {
    expected = in_sequence[number * 496..min(number * 496 + 496, 1700)]
    page = copy encoded.blocks[number * 256..number * 256 + 256]
    count = decode_block(page, edit out)
    expect out[..count] == expected

    out.fill(0)
    expect encoded.call().decode_block(number, edit out) == count
    expect out[..count] == expected
  }
}

test "nothing is written past the last sample" {
  encoded = encode(medley(5, 1))
  var out = [i16(77); 500]
  encoded.call().decode(edit out)
  expect encoded.call().decode_block(0, edit out) == 5
    and decode_block(encoded.blocks, edit out) == 5
  expect out[5..].all(sample => sample == 77)
}

// These test how near that comes to the original. opening.tests does so for a call's first samples.

test "silence is stored exactly, and comes back after a loud sound" {
  quiet = List.filled(1000, i16(0))
  expect encode(quiet).reconstructed == quiet
  expect encode(tone(700, 0.03, 30_000.0) + quiet).reconstructed[1000..] == quiet[300..]
}

test "tones of any pitch and loudness stay clear" {
  samples = tone(5000, each(0.002, 0.02, 0.1, 0.2, 0.3, 0.4, 0.48), each(50.0, 2000.0, 32_767.0))
  expect signal_to_noise(samples, encode(samples).reconstructed) > 30.0
}

type Loudness = Int where 0 <= it <= 32_767

// An average hides a click, so this looks at each sample after the opening.
// The codec's ordinary noise can reach an eighth of the loudness, or a few units in a faint tone.
test "no sample of a steady tone is off by a fifth of its loudness, wherever the tone ends" (
  pitch: Hertz,
  loudness: Loudness,
  delay: u8,
  tail: u8,
) {
  wave = tone(256 + 2 * 496, F64(pitch) / 22_050.0, F64(loudness))[delay..]
  for size in [497, 498, 499, 500, 501 + Int(tail), 992] {
    heard = encode(wave[..size]).reconstructed
    for at in 100..size { expect (Int(heard[at]) - wave[at]).abs() <= loudness / 5 + 3 }
  }
}

test "a hum that ends one sample into a block doesn't end in a click" {
  heard = encode(List.filled(497, i16(20_000))).reconstructed
  expect 19_900 <= heard[496] <= 20_100
}

// These test that chips keep their bytes and their sound.

test "five buzzes that open at different places keep their bytes, however their image is made" {
  sounds = [0, 10, 20, 30, 50].map(skipped => copy buzz()[skipped..])
  calls = sounds.map(samples => encode(samples))
  for plain in [encode_book(22_050, sounds), chip_image(22_050, calls)] {
    expect plain.size == 4096 and crc.crc32(0, plain) == 0xadda_aaaf
  }

  for packed in [encode_packed_book(22_050, sounds, 4096), packed_chip_image(22_050, calls, 4096)] {
    expect packed.size == 4096 and crc.crc32(0, packed) == 0x81e0_b02a
  }
}

test "an old chip plays as it did" {
  (chip, join) = (old_buzz_chip(), [i16(9419), 9609, 9785, -8, -35, -107])
  sound = try Book.open(chip).call(0)
  expect decoded(sound)[..3] == [-8, -35, -107]

  var out = [i16(0); 6]
  sound.decode_repeating(1197, edit out)
  expect out == join
}

// The rest are tests of refusals.

test "a call that's cut short anywhere is refused, and nothing is played" {
  blocks = encode(medley(1000, 1)).blocks
  var out = [i16(77); 1000]
  for size in 0..blocks.size {
    cut = Call.new(blocks[..size], 1000)
    expect cut.decode(edit out) fails BadCall { block: size / 256, reason: :truncated }
    expect cut.decode_block(2, edit out) fails BadCall { block: 2, reason: :truncated }
  }

  expect decode_block(blocks[..255], edit out) fails :truncated
  expect out.all(sample => sample == 77)
}

test "an impossible header is refused, and the other blocks still play" {
  encoded = encode(medley(1000, 1))
  var blocks = copy encoded.blocks, out = [i16(77); 1000]

  // The first is a count of 495, which only a call's last block could have.
  (at, byte) = each((0, 0xef), (1, 2), (2, 16), (3, 104))
  blocks[256 + at] = u8(byte)
  damaged = Call.new(blocks, 1000)
  expect damaged.decode(edit out) fails BadCall { block: 1, reason: :impossible_header }
  expect damaged.decode_block(1, edit out) fails BadCall { block: 1, reason: :impossible_header }
  expect out.all(sample => sample == 77)

  expect damaged.decode_block(2, edit out) == 8
  expect out[..8] == encoded.reconstructed[992..]
}

test "a failure says what went wrong, and where" {
  expect "{BadCall { block: 3, reason: :truncated }}" == "block 3: the block is cut short"
}

// A chip whose only call is the buzz, as it's encoded today, and is otherwise erased. Byte 17 is
// part of the call's length.
fn buzz_chip(byte_17: u8? = none) -> List<u8> {
  var chip = encode_book(22_050, [buzz()])
  chip.grow_to(4096, 0xff)
  if byte_17 is some(byte) { chip[17] = byte }
  chip
}

test "a call that the chip makes too long is refused for that, before its bad block" {
  (decoder, chip) = (each(Decoder.all), buzz_chip(byte_17: 0x0c))
  sound = try Book.open(chip).call(0)
  expect "{try decoder.refusal(sound, 2000)}"
    == "the call has 3248 samples, but there's room for only 2000"
  expect "{try decoder.refusal(sound, 3248)}" == "block 2: the block's header is impossible"
}

test "a call is refused by a buffer that's one sample short, and then plays into one that fits" {
  (decoder, chip) = (each(Decoder.all), buzz_chip())
  sound = try Book.open(chip).call(0)
  expect "{try decoder.refusal(sound, 1199)}"
    == "the call has 1200 samples, but there's room for only 1199"

  var out = [i16(77); 1200]
  decoder.play(sound, edit out)
  expect out == encode(buzz()).reconstructed
}

test "an empty buffer has room for only an empty call" {
  (decoder, chip) = (each(Decoder.all), buzz_chip())
  expect "{try decoder.refusal(try Book.open(chip).call(0), 0)}"
    == "the call has 1200 samples, but there's room for only 0"
  expect decoder.refusal(encode([]).call(), 0) is none
}

test "a call that's too long has a reason of its own, and names the first block that doesn't fit" {
  (decoder, encoded) = (each(Decoder.all), encode(buzz()))
  (room, number) = each((0, 0), (495, 0), (496, 1), (1199, 2))
  expect decoder.refusal(encoded.call(), u16(room))
    == BadCall { block: number, reason: :too_long(1200, room) }
}

test "a block that the chip leaves out of a call is refused" {
  chip = buzz_chip(byte_17: 0x00)
  sound = try Book.open(chip).call(0)
  expect "{try block_refusal(sound, 2)}" == "block 2: the call has no such block"
  expect "{try block_refusal(sound, 0)}" == "block 0: the block's header is impossible"
}

test "any number past a call's last block is refused, and the last block still plays" {
  (number, chip) = (each(3, 4_294_967_295, Int.max_value()), buzz_chip())
  sound = try Book.open(chip).call(0)
  expect "{try block_refusal(sound, number)}" == "block {number}: the call has no such block"

  var out = [i16(77); samples_per_block]
  expect sound.decode_block(2, edit out) == 208
  expect out[..208] == encode(buzz()).reconstructed[992..]
}

test "an empty call has no first block" {
  expect "{try block_refusal(encode([]).call(), 0)}" == "block 0: the call has no such block"
}

test "a player that asks for the last block survives a chip that makes the call empty" {
  var chip = buzz_chip(byte_17: 0x00)
  chip[16] = 0
  sound = try Book.open(chip).call(0)
  expect "{try block_refusal(sound, sound.block_count() - 1)}"
    == "block -1: the call has no such block"
}

test "a call has no block past its length, even if its bytes go on" {
  encoded = encode(buzz())
  sound = Call.new(encoded.blocks, 992)
  var out = [i16(77); samples_per_block]
  expect sound.decode_block(1, edit out) == 496
  expect out == encoded.reconstructed[496..992]
  expect "{try block_refusal(sound, 2)}" == "block 2: the call has no such block"
}

test "a block that the call doesn't have isn't mistaken for one that's cut short" {
  blocks = encode(buzz()).blocks
  cut = Call.new(blocks[..512], 1200)
  expect block_refusal(cut, 2) == BadCall { block: 2, reason: :truncated }
  expect block_refusal(cut, 3) == BadCall { block: 3, reason: :no_such_block }
}
