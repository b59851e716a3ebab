import random
import ./picturebook { Book, encode, encode_book, encode_packed_book }
import ./sounds {
  any_block, block_refusal, buzz, decoded, double_buzz, medley, old_buzz_chip, played_into, zeros,
}

// Tests that name the buzz's samples use these, which don't depend on the encoder's choices.
fn old_buzz_blocks() -> List<u8> { copy old_buzz_chip()[256..] }

// What a held button fills a buffer with.
fn held(sound: Call, position: Position, size: Size) -> List<i16> {
  played_into(size, out => sound.decode_repeating(position, edit out))
}

test "each round of a held button is the whole call" {
  blocks = old_buzz_blocks()
  sound = Call.new(blocks, 1200)
  heard = held(sound, each(0, 1200), 1200)
  expect heard == decoded(sound) and heard[..3] == [-8, -35, -107]
}

test "a fill may start inside a block and end in the next, or be empty" {
  blocks = old_buzz_blocks()
  expect held(Call.new(blocks, 1200), 494, 4) == [8787, 8991, 9191, 9384]
  expect held(Call.new(blocks, 1200), 494, 0) == []
}

test "the first sample comes straight after the last" {
  expect held(Call.new(old_buzz_blocks(), 1200), 1197, 6) == [9419, 9609, 9785, -8, -35, -107]
}

test "ten buffers in any order hold what one long one does" (seed: u32) {
  encoded = encode(buzz())
  whole = decoded(encoded.call())
  var rng = random.new(seed), positions = List.filled_by(10, turn => 512 * turn)
  rng.shuffle(edit positions)
  var heard = zeros(5120)
  for at in positions {
    encoded.call().decode_repeating(at, edit heard[at..at + 512])
  }

  expect heard == whole.repeat(4) + whole[..320]
  expect held(encoded.call(), 0, 5120) == heard
}

test "a position may be a million million, or the largest Int" {
  blocks = old_buzz_blocks()
  sound = Call.new(blocks, 1200)
  expect held(sound, 1_000_000_000_000, 3) == [9516, 8374, 5439]
  expect held(sound, Int.max_value(), 2000) == decoded(sound).repeat(3)[607..2607]
}

test "a short call goes round many times in one buffer" {
  expect held(encode([10, -20, 30]).call(), 2, 8) == [30, 10, -20, 30, 10, -20, 30, 10]
  expect held(encode([5]).call(), 0, 1000) == List.filled(1000, i16(5))
}

test "a plain book and a packed one repeat their silence alike" {
  sounds = [double_buzz()]
  image = each(encode_book(22_050, sounds), encode_packed_book(22_050, sounds, 4096))
  sound = try Book.open(image).call(0)
  expect held(sound, 2000, 512) == zeros(512)
  expect held(sound, 4958, 4) == [0, 0, -8, -35]
  expect held(sound, 7998, 5) == [0, 0, -9998, -9797, -9601]
}

test "an empty call fills only an empty buffer" {
  (encoded, position) = (encode([]), each(0, 1000))
  expect held(encoded.call(), position, 0) == []
  expect held(encoded.call(), position, 1) fails BadCall { block: 0, reason: :no_such_block }
}

test "a fill is refused for the first bad block that it would play, and for no other" {
  encoded = encode(buzz())
  var blocks = copy encoded.blocks[..767]
  blocks[3] = 104
  damaged = Call.new(blocks, 1200)
  expect held(damaged, 496, 496) == encoded.reconstructed[496..992]
  expect held(damaged, 100, 0) == []
  size = each(497, 5000)
  expect held(damaged, 495, size) fails BadCall { block: 0, reason: :impossible_header }
  expect held(damaged, 496, size) fails BadCall { block: 2, reason: :truncated }
}

test "nothing is written when the bad block comes after the call's end" {
  var blocks = old_buzz_blocks()
  blocks[3] = 104
  damaged = Call.new(blocks, 1200)
  expect held(damaged, 1197, 3) == [9419, 9609, 9785]
  expect held(damaged, 1197, 4) fails BadCall { block: 0, reason: :impossible_header }
}

test "the longest call that can be named plays the blocks that it has" {
  encoded = encode(buzz()[..992])
  sound = Call.new(encoded.blocks, 1 << 56)
  expect held(sound, 1 << 56, 992) == encoded.reconstructed
  last = sound.block_count() - 1
  expect held(sound, Int.max_value(), 2) fails BadCall { block: last, reason: :truncated }
}

// A slow player, which decodes a block for each sample. Fills have to give its samples, or its
// refusal.
fn expect_slow_fill(sound: Call, position: Position, size: Size) {
  var expected = List<i16>(), samples = [i16(0); 496]
  for i in 0..size {
    at = (position + i) % sound.sample_count
    _ = sound.decode_block(at / 496, edit samples) catch bad {
      expect held(sound, position, size) fails BadCall { block: bad.block, reason: bad.reason }
      return
    }

    expected.push(samples[at % 496])
  }

  expect held(sound, position, size) == expected
}

test "buffers of any sizes join up, in blocks that no encoder wrote" (seed: u32) {
  var rng = random.new(seed), blocks = List<u8>(), heard = List<i16>()
  edges = [1, 2, 495, 496, 497, 992, 993, 1 + rng.below(2000)]
  sample_count = edges[rng.below(8)]
  for start in 0..sample_count by 496 {
    blocks.append(any_block(min(sample_count - start, 496), edit rng))
  }

  sound = Call.new(blocks, sample_count)
  for _ in 0..10 { heard.append(held(sound, heard.size, edges[rng.below(8)])) }
  expect heard == decoded(sound).repeat(heard.size.ceil_div(sample_count))[..heard.size]
}

test "a book with erased pages fills or refuses as a slow player does" (
  is_packed: Bool,
  position: u32,
  seed: u32,
) {
  var rng = random.new(seed)
  sounds = [buzz(), medley(1 + rng.below(1200), seed) + zeros(rng.below(1500))]
  var chip = if is_packed {
    encode_packed_book(8000, sounds, 4096)
  } else {
    encode_book(8000, sounds)
  }

  for page in 1..chip.size / 256 {
    if rng.chance(0.2) { chip.chunk(page, 256).fill(0xff) }
  }

  expect_slow_fill(try Book.open(chip).call(1), position, rng.below(1 << rng.below(13)))
}
