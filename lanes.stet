// Decodes a group of blocks side by side, one in each lane of a vector. Within a block each sample
// waits for the one before it, but no block waits for another.

part proofs/lanes

must not panic

import ./adpcm { Code, Predictor, State, moves, predictors, step_count, weight_bits }
import ./block {
  Header, block_size, code_at, has_possible_header, header_size, heard_at, page_of,
  samples_per_block, state_at,
}

// A group has at most this many blocks.
pub const lane_count = 32

// A group takes as long however few of its lanes are used, so fewer blocks are quicker alone.
pub const fewest_blocks = 5

// A full block of a call, whose header has been read. Its `place` says which page it's on.
pub data Member { number: Size, place: Size, header: Header }

// This only fills a group until it's written.
pub const no_member = Member {
  number: 0,
  place: 0,
  header: Header { count: samples_per_block, predictor: 0, start: adpcm.silence },
}

// Blocks are read in tiles of eight words, and each pair of words gives eight samples.
const codes_per_word = 4
const words_per_tile = 8
const samples_per_pair = 2 * codes_per_word

type Weight = i16 where -128 <= it <= 128
type LaneStepIndex = i16 where 0 <= it < step_count

// Where each lane's block is, or where its samples go.
type Places = [Size; lane_count]

// Row j has word j of each lane's tile.
type Tile = [[u16; lane_count]; words_per_tile]

// The state of each lane's decoder, and its predictor.
type Lanes {
  on_latest: [Weight; lane_count] = [0; lane_count],
  on_earlier: [Weight; lane_count] = [0; lane_count],
  latest: [i16; lane_count] = [0; lane_count],
  earlier: [i16; lane_count] = [0; lane_count],
  step: [LaneStepIndex; lane_count] = [0; lane_count],
}

// Decodes some of a call's blocks, each into its own part of the call's samples.
pub simd fn play(group: [Member], pages: [u8], edit out: [i16], blocks: ProofOnly<List<u8>>) {
  require 1 <= group.size <= lane_count
  require every k in 0..group.size { (group[k].place + 1) * block_size <= pages.size }
  require every k in 0..group.size { (group[k].number + 1) * samples_per_block <= out.size }
  proved require every member in group { member.is_in(pages, blocks) }

  claim every member in group { is_part_filled(out, blocks, member.number) }
  claim is_no_worse(out, old out, blocks)

  // Lanes that are left over repeat the last block.
  var lanes = Lanes {}, sources: Places = [0; lane_count], targets: Places = [0; lane_count]
  spec numbers = range_list(0, 32).map(k => Int(group[min(k, group.size - 1)].number))
  spec places = range_list(0, 32).map(k => Int(group[min(k, group.size - 1)].place))
  for k in 0..lane_count {
    // Each lane so far starts where its block's header says.
    invariant every done in 0..k { lanes.is_at(done, blocks, numbers[done], 0) }
    invariant every done in 0..k {
      sources[done] == 256 * places[done] and targets[done] == 496 * numbers[done]
    }

    Member { number, place, header } = group[min(k, group.size - 1)]
    (sources[k], targets[k]) = (place * block_size, number * samples_per_block)
    lanes.on_latest[k] = i16(predictors[header.predictor].latest)
    lanes.on_earlier[k] = i16(predictors[header.predictor].earlier)
    (lanes.latest[k], lanes.earlier[k]) = (header.start.latest, header.start.earlier)
    lanes.step[k] = i16(header.start.step)
  }

  var words: Tile = [[0; lane_count]; words_per_tile]
  for pair in 0..samples_per_block / samples_per_pair {
    // Each lane is where the plain decoder would be in its block.
    invariant every k in 0..32 { lanes.is_at(k, blocks, numbers[k], 8 * pair) }
    invariant pair == 0 or is_tile(words, pages, sources, (2 * pair + 2) / 8)
    invariant every k in 0..32 {
      every i in targets[k]..targets[k] + 8 * pair { out[i] == heard_at(blocks, i) }
    }

    at = pair * samples_per_pair
    word = (header_size + at / 2) / 2
    if at == 0 or word % words_per_tile == 0 {
      words = tile_of(pages, sources, word / words_per_tile)
    }

    prove is_tile(words, pages, sources, word / 8)

    var rows = [[i16(0); lane_count]; samples_per_pair]
    for j in 0..samples_per_pair {
      invariant every k in 0..32 { lanes.is_at(k, blocks, numbers[k], at + j) }
      invariant every done in 0..j {
        every k in 0..32 { rows[done][k] == heard_at(blocks, targets[k] + at + done) }
      }

      spec before = lanes
      lanes.advance(words[(word + j / codes_per_word) % words_per_tile], j % codes_per_word)
      prove every k in 0..32 {
        lanes.is_at(k, blocks, numbers[k], at + j + 1)
          and lanes.latest[k] == heard_at(blocks, targets[k] + at + j)
      } by {
        tile_has_the_code(words, pages, sources, k, places[k], pair, j)
        lane_moves_on(before, lanes, k, blocks, numbers[k], at + j)
      }

      rows[j] = lanes.latest
    }

    store(transposed(rows, 0), targets, at, edit out, blocks)
  }

  prove every k in 0..group.size { is_part_filled(out, blocks, group[k].number) } by {
    prove targets[k] == 496 * group[k].number
  }
}

// Reads eight words of each lane's block.
inline fn tile_of(blocks: [u8], sources: Places, tile: Size) -> Tile {
  require tile < 16, every k in 0..lane_count { sources[k] + block_size <= blocks.size }

  claim is_tile(result, blocks, sources, tile)

  var by_block = [[u16(0); words_per_tile]; lane_count]
  for k in 0..lane_count {
    start = sources[k] + tile * 2 * words_per_tile
    for j in 0..words_per_tile { by_block[k][j] = blocks.load_le16(start + 2 * j) }
  }

  transposed(by_block, 0)
}

// Writes eight samples of each lane's block. Spare lanes write the last block's samples again.
inline fn store(
  samples: [[i16; samples_per_pair]; lane_count],
  targets: Places,
  at: Size,
  edit out: [i16],
  _blocks: ProofOnly<List<u8>>,
) {
  require every k in 0..lane_count { targets[k] + at + samples_per_pair <= out.size }

  // This calls `State.after`, by way of `heard_at`, so as a `proved require` it would stop a
  // player's release. The top of picturebook.stet says why.
  spec are_right = every k in 0..32 {
    every j in 0..8 { samples[k][j] == heard_at(_blocks, targets[k] + at + j) }
  }

  claim if are_right {
    every k in 0..32 {
      every i in targets[k] + at..targets[k] + at + 8 { out[i] == heard_at(_blocks, i) }
    }
  }

  claim if are_right { is_no_worse(out, old out, _blocks) }

  for k in 0..lane_count {
    for j in 0..samples_per_pair { out[targets[k] + at + j] = samples[k][j] }
  }
}

// This is `State.after` for one code of each lane's word.
inline fn Lanes.advance(edit self, words: [u16; lane_count], place: Size) {
  require place < codes_per_word

  claim every k in 0..32 {
    @state(k) == (old self).state(k).after(@predictor(k), code_in(words[k], place))
  }

  claim @on_latest == old @on_latest and @on_earlier == old @on_earlier

  var signs: [Sign; lane_count] = [0; lane_count], low_bits = [u16(0); lane_count]
  for k in 0..lane_count {
    code_on_top = words[k] <<% (12 - 4 * place)
    (signs[k], low_bits[k]) = split_correction(code_on_top, @step[k])
    @step[k] = (@step[k] + wide_moves[code_on_top >> 12]).clamp(0, step_count - 1)
  }

  for k in 0..lane_count {
    weighted = i32(@on_latest[k]) * i32(@latest[k]) + i32(@on_earlier[k]) * i32(@earlier[k])
    sample = (weighted >> weight_bits) + joined(signs[k], low_bits[k])
    (@latest[k], @earlier[k]) = (i16(sample.clamp(-32_768, 32_767)), @latest[k])
  }
}

// A correction is `(2 * code - 15) / 16` of the step's size. It needs 17 bits, so it's worked out
// as a sign and the 16 bits below it. The sign is that ratio's whole part, which is -1 or 0.
inline fn split_correction(code_on_top: u16, step: LaneStepIndex) -> (Sign, u16) {
  claim 65_536 * result.0 + result.1 == adpcm.correction(code_on_top >> 12, adpcm.steps[step])

  sign = ~(i16.wrap(code_on_top) >> 15)
  fraction = ((code_on_top <<% 1) & 0xe000) | 0x1000
  size = u16(8 | (step & 7)) << Int(step >> 3)
  prove size == adpcm.steps[step]
  (sign, u16((u32(fraction) * u32(size)) >> 16) -% (size & u16.wrap(sign)))
}

inline fn joined(sign: Sign, low_bits: u16) -> i32 {
  claim result == 65_536 * sign + low_bits

  (i32(sign) << 16) | i32(low_bits)
}

type Sign = i16 where -1 <= it <= 0
type Move = i16 where -2 <= it <= 10

const wide_moves = widened_moves()

fn widened_moves() -> [Move; 16] {
  var wide: [Move; 16] = [0; 16]
  for code in 0..16 { wide[code] = moves[code] }
  wide
}

// `zero` only fills the result until it's written.
pub inline fn transposed<T: Plain, height, width>(
  rows: [[T; width]; height],
  zero: T,
) -> [[T; height]; width] {
  claim every x in 0..width {
    every y in 0..height { identical(result[x][y], rows[y][x]) }
  }

  var columns = [[zero; height]; width]
  for x in 0..width {
    for y in 0..height { columns[x][y] = rows[y][x] }
  }

  columns
}

// The rest of this file says what a group does, for the claims.

// Whether a member's block is there, is on its page, and begins with its header.
pub spec fn Member.is_in(self, pages: [u8], blocks: [u8]) -> Bool {
  256 * @number + 256 <= blocks.size
    and 256 * @place + 256 <= pages.size
    and page_of(pages, @place) == page_of(blocks, @number)
    and has_possible_header(page_of(blocks, @number))
    and @header.is_header_of(page_of(blocks, @number))
}

// Whether a block's part of a buffer has what's heard there. This doesn't check the block itself.
pub spec fn is_part_filled(out: [i16], blocks: [u8], number: Int) -> Bool {
  require 0 <= number

  every i in 496 * number..min(496 * number + 496, out.size) { out[i] == heard_at(blocks, i) }
}

// Whether each sample that has changed is now right.
pub spec fn is_no_worse(out: [i16], before: [i16], blocks: [u8]) -> Bool {
  out.size == before.size
    and every i in 0..out.size { out[i] == before[i] or out[i] == heard_at(blocks, i) }
}
