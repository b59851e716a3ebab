// Decodes a group of blocks side by side, one in each lane of a vector. Within a block each sample
// waits for the one before it, but no block waits for another.

must not panic

import ./adpcm { moves, predictors, step_count, weight_bits }
import ./block { Header, block_size, header_size, samples_per_block }

pub const group_size = 32

// A group takes as long however few of its lanes are used, so fewer blocks are quicker alone.
pub const fewest_blocks = 5

// A full block of a call, whose header has been read.
pub data Member { number: Size, header: Header }

// Blocks are read in tiles of eight words, and each pair of words gives eight samples.
const codes_per_word = 4
const words_per_tile = 8
const samples_per_pair = 2 * codes_per_word

type Weight = i16 where -128 <= it <= 128
type Step = i16 where 0 <= it < step_count

// The state of each lane's decoder, and its predictor.
type Lanes {
  on_latest: [Weight; group_size] = [0; group_size],
  on_earlier: [Weight; group_size] = [0; group_size],
  latest: [i16; group_size] = [0; group_size],
  earlier: [i16; group_size] = [0; group_size],
  step: [Step; group_size] = [0; group_size],
}

// Decodes some of a call's blocks, each into its own part of the call's samples.
pub simd fn play(group: [Member], blocks: [u8], edit out: [i16]) {
  require 1 <= group.size <= group_size
  require every k in 0..group.size { (group[k].number + 1) * block_size <= blocks.size }
  require every k in 0..group.size { (group[k].number + 1) * samples_per_block <= out.size }

  // Lanes that are left over repeat the last block.
  var lanes = Lanes {}
  var sources: [Size; group_size] = [0; group_size], targets: [Size; group_size] = [0; group_size]
  for k in 0..group_size {
    Member { number, header } = group[min(k, group.size - 1)]
    (sources[k], targets[k]) = (number * block_size, number * samples_per_block)
    lanes.on_latest[k] = i16(predictors[header.predictor].latest)
    lanes.on_earlier[k] = i16(predictors[header.predictor].earlier)
    (lanes.latest[k], lanes.earlier[k]) = (header.start.latest, header.start.earlier)
    lanes.step[k] = i16(header.start.step)
  }

  var words = [[u16(0); group_size]; words_per_tile]
  for at in 0..samples_per_block by samples_per_pair {
    word = (header_size + at / 2) / 2
    if at == 0 or word % words_per_tile == 0 {
      var by_block = [[u16(0); words_per_tile]; group_size]
      for k in 0..group_size {
        tile = sources[k] + word / words_per_tile * 2 * words_per_tile
        for j in 0..words_per_tile { by_block[k][j] = blocks.load_le16(tile + 2 * j) }
      }

      words = transposed(by_block, 0)
    }

    var rows = [[i16(0); group_size]; samples_per_pair]
    for j in 0..samples_per_pair {
      lanes.advance(words[(word + j / codes_per_word) % words_per_tile], j % codes_per_word)
      rows[j] = lanes.latest
    }

    samples = transposed(rows, 0)
    for k in 0..group_size {
      for j in 0..samples_per_pair { out[targets[k] + at + j] = samples[k][j] }
    }
  }
}

// This is `State.after` for one code of each lane's word.
inline fn Lanes.advance(edit self, words: [u16; group_size], place: Size) {
  require place < codes_per_word

  // A correction is `(2 * code - 15) / 16` of the step's size. It needs 17 bits, so it's worked out
  // as a sign and the 16 bits below it. The sign is that ratio's whole part, which is -1 or 0.
  var signs: [Sign; group_size] = [0; group_size], low_bits = [u16(0); group_size]
  for k in 0..group_size {
    code_on_top = words[k] <<% (12 - 4 * place)
    signs[k] = ~(i16.wrap(code_on_top) >> 15)
    fraction = ((code_on_top <<% 1) & 0xe000) | 0x1000
    size = u16(8 | (@step[k] & 7)) << Int(@step[k] >> 3)
    low_bits[k] = u16((u32(fraction) * u32(size)) >> 16) -% (size & u16.wrap(signs[k]))
    @step[k] = (@step[k] + wide_moves[code_on_top >> 12]).clamp(0, step_count - 1)
  }

  for k in 0..group_size {
    weighted = i32(@on_latest[k]) * i32(@latest[k]) + i32(@on_earlier[k]) * i32(@earlier[k])
    sample = (weighted >> weight_bits) + ((i32(signs[k]) << 16) | i32(low_bits[k]))
    (@latest[k], @earlier[k]) = (i16(sample.clamp(-32_768, 32_767)), @latest[k])
  }
}

type Sign = i16 where -1 <= it <= 0
type Move = i16 where -2 <= it <= 10

const wide_moves = widened_moves()

fn widened_moves() -> [Move; 16] {
  var wide: [Move; 16] = [0; 16]
  for code in 0..16 { wide[code] = moves[code] }
  wide
}

// `zero` only fills the result until it's written.
pub inline fn transposed<T: Plain, height, width>(
  rows: [[T; width]; height],
  zero: T,
) -> [[T; height]; width] {
  var columns = [[zero; height]; width]
  for x in 0..width {
    for y in 0..height { columns[x][y] = rows[y][x] }
  }

  columns
}
