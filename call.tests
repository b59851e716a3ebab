import random
import ./encoded { Encoded }
import ./sounds { any_block, decoded, medley }

// Blocks that no encoder would write: any header that's possible, and random codes. The codes in
// some blocks are only small ones, so that steps reach both ends of their table.
fn wild_blocks(sample_count: Size, seed: Int) -> List<u8> {
  var rng = random.new(seed), blocks = List<u8>()
  for start in 0..sample_count by 496 {
    blocks.put_le16(u16(min(sample_count - start, 496)))
    blocks.extend([u8(rng.below(16)), u8(rng.below(104))])
    blocks.extend(rng.bytes(4))
    (lowest, choices) = if rng.chance(0.5) { (0, 16) } else { (3, 10) }
    for _ in 0..248 {
      blocks.push(u8(lowest + rng.below(choices) + 16 * (lowest + rng.below(choices))))
    }
  }

  blocks
}

// A slow decoder that follows the format's description, and shares nothing with the real ones. It
// takes the last two samples and the step from the first header alone, unless it's told to restart.
fn model(blocks: [u8], restarts: Bool) -> List<i16> {
  latest_weights = [0, 60, 80, 126, 122, 116, 108, 98, 84, 68, 50, 28, 0, -36, -76, -112]
  earlier_weights = [0, 0, -36, -63, -62] + List.filled(11, -60)
  moves = [-2, -1, -1, 0, 1, 3, 6, 10]
  var samples = List<i16>(), latest = 0, earlier = 0, step = 0
  for page in blocks.chunks(256) {
    if restarts or samples.is_empty() {
      step = page[3]
      latest = i16.wrap(page.load_le16(4))
      earlier = i16.wrap(page.load_le16(6))
    }

    codes = page[8..].flat_map(byte => [Int(byte) % 16, Int(byte) / 16])
    for code in codes[..page.load_le16(0)] {
      guess = (latest_weights[page[2]] * latest + earlier_weights[page[2]] * earlier).floor_div(64)
      half_steps = 2 * code - 15
      correction = (half_steps * (8 + step % 8) * 2.pow(step / 8)).floor_div(16)
      (latest, earlier) = ((guess + correction).clamp(-32_768, 32_767), latest)
      step = (step + moves[half_steps.abs() / 2]).clamp(0, 103)
      samples.push(i16(latest))
    }
  }

  samples
}

test "any possible blocks decode as the model says, at each edge of a group" {
  sample_count = each(1, 4, 5, 15, 16, 17, 31, 32, 33, 36, 37, 64) * 496 + each(0, 1, 495)
  blocks = wild_blocks(sample_count, sample_count)
  expect decoded(Call.new(blocks, sample_count)) == model(blocks, restarts: true)
}

test "generated blocks decode as the model says" (seed: u32, extra: u8) {
  sample_count = 16 * 496 + 7 * Int(extra)
  blocks = wild_blocks(sample_count, seed)
  expect decoded(Call.new(blocks, sample_count)) == model(blocks, restarts: true)
}

test "quieter blocks, with rests among them, decode as the model says" (seed: u32, count: u8) {
  var rng = random.new(seed), blocks = List<u8>()
  for _ in 0..count % 80 {
    rest: List<u8> = [0xf0, 1, u8(rng.below(16)), 0, 0, 0, 0, 0] + List.filled(248, u8(0x88))
    blocks.append(if rng.chance(0.2) { rest } else { any_block(496, edit rng) })
  }

  expect decoded(Call.new(blocks, blocks.size / 256 * 496)) == model(blocks, restarts: true)
}

test "the plain decoder plays generated blocks as the model says" (seed: u32, extra: u8) {
  sample_count = 7 * Int(extra)
  blocks = wild_blocks(sample_count, seed)
  var out = List.filled(sample_count, i16(77))
  Call.new(blocks, sample_count).decode_in_sequence(edit out)
  expect out == model(blocks, restarts: true)
}

test "restarting at each block changes nothing that the encoder wrote" {
  encoded = Encoded.of(medley(9000, each(0..4)))
  expect model(encoded.blocks, restarts: false) == encoded.reconstructed
  expect decoded(encoded.call()) == encoded.reconstructed
}

test "a long call with one bad block writes nothing" {
  (blocks, number) = (wild_blocks(9000, 1), each(0, 15, 16, 18))
  var damaged = copy blocks, out = List.filled(9001, i16(77))
  damaged[256 * number + 3] = 104
  expect Call.new(damaged, 9000).decode(edit out) fails BadCall {
    block: number,
    reason: :impossible_header,
  }

  expect Call.new(blocks[..256 * number + 255], 9000).decode(edit out) fails BadCall {
    block: number,
    reason: :truncated,
  }

  expect out.all(sample => sample == 77)

  Call.new(blocks, 9000).decode(edit out)
  expect out[9000] == 77
}
