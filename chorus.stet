// Encodes several calls side by side, one in each lane of a vector. Within a call each sample waits
// for the one before it, but no call waits for another.

must not panic

import ./adpcm { PredictorIndex, State, moves, predictors, step_count, weight_bits }
import ./block { Header, block_size, header_size, samples_per_block }
import ./call { blocks_for }
import ./coder
import ./fit
import ./lanes { transposed }

pub const most_calls = 32

// The lanes take as long however few of them are used, so fewer calls are quicker alone.
const fewest_calls = 5

// Fills `blocks` with the blocks of each sound in turn.
pub fn encode(sounds: [List<i16>], edit blocks: [u8]) {
  require sounds.size <= most_calls
  proved require blocks.size == size_of(sounds)

  lengths = sounds.map(samples => full_blocks(samples)).sorted()
  together = lengths.get(lengths.size - fewest_calls) else 0
  var states = [adpcm.silence; most_calls]
  if together > 0 { encode_together(sounds, together, edit states, edit blocks) }

  // What's left is each call's last part of a block, and the ends of the few longest.
  starts = starts_of(sounds)
  for k, samples in sounds {
    for number in min(together, full_blocks(samples))..blocks_for(samples.size) {
      var part = copy samples.chunk_up_to(number, samples_per_block)
      at = starts[k] + number * block_size
      blocks[at..at + block_size].copy_from(coder.encode(edit states[k], edit part))
    }
  }
}

// Encodes each sound's first few blocks, or as many of them as are full.
fn encode_together(
  sounds: [List<i16>],
  count: Size,
  edit states: [State; most_calls],
  edit blocks: [u8],
) {
  require sounds.size <= most_calls
  proved require blocks.size == size_of(sounds)

  starts = starts_of(sounds)
  var lanes = Lanes {}
  for number in 0..count {
    for k, samples in sounds {
      if number < full_blocks(samples) { lanes.load(k, samples.chunk(number, samples_per_block)) }
    }

    lanes.encode()
    for k, samples in sounds {
      if number < full_blocks(samples) {
        at = starts[k] + number * block_size
        lanes.unload(k, edit states[k], edit blocks[at..at + block_size])
      }
    }
  }
}

// How many bytes the sounds' blocks take.
pub fn size_of(sounds: [List<i16>]) -> Int {
  require sounds.size <= most_calls

  starts_of(sounds)[sounds.size]
}

// Where each sound's blocks start, and then where the last one's end.
fn starts_of(sounds: [List<i16>]) -> [Int; most_calls + 1] {
  require sounds.size <= most_calls

  claim 0 <= result[sounds.size]
  claim every k in 0..sounds.size {
    0 <= result[k] and result[k] + blocks_for(sounds[k].size) * block_size <= result[sounds.size]
  }

  var starts = [0; most_calls + 1]
  for k, samples in sounds {
    starts[k + 1] = starts[k] + blocks_for(samples.size) * block_size
  }

  starts
}

fn full_blocks(samples: [i16]) -> Size { samples.size / samples_per_block }

const codes_per_word = 8
const words_per_block = samples_per_block / codes_per_word

type Weight = i32 where -128 <= it <= 128
type Sample = i32 where -32_768 <= it <= 32_767
type Step = i32 where 0 <= it < step_count

// Each lane's current block, its codes, and the state of its encoder, which starts in silence.
type Lanes {
  samples: [[i16; samples_per_block]; most_calls] = [[0; samples_per_block]; most_calls],
  predictor: [PredictorIndex; most_calls] = [0; most_calls],
  on_latest: [Weight; most_calls] = [0; most_calls],
  on_earlier: [Weight; most_calls] = [0; most_calls],
  words: [[u32; most_calls]; words_per_block] = [[0; most_calls]; words_per_block],
  latest: [Sample; most_calls] = [0; most_calls],
  earlier: [Sample; most_calls] = [0; most_calls],
  step: [Step; most_calls] = [0; most_calls],
}

fn Lanes.load(edit self, k: Size, samples: [i16]) {
  require k < most_calls, samples.size == samples_per_block

  @samples[k].copy_from(samples)
  index = fit.best_predictor(samples)
  @predictor[k] = index
  (@on_latest[k], @on_earlier[k]) = (i32(predictors[index].latest), i32(predictors[index].earlier))
}

// Writes a lane's block, which starts in `state`, and moves that on to the block's end.
fn Lanes.unload(self, k: Size, edit state: State, edit page: [u8]) {
  require k < most_calls, page.size == block_size

  Header { count: samples_per_block, predictor: @predictor[k], start: state }.write(edit page)
  for word in 0..words_per_block { page.store_le32(header_size + 4 * word, @words[word][k]) }
  state = State { latest: i16(@latest[k]), earlier: i16(@earlier[k]), step: @step[k] }
}

// This is `State.code_for` and `State.after`, for a block in every lane.
simd fn Lanes.encode(edit self) {
  var latest = copy @latest, earlier = copy @earlier, step = copy @step
  for word in 0..words_per_block {
    var by_call = [[i16(0); codes_per_word]; most_calls]
    for k in 0..most_calls {
      for j in 0..codes_per_word { by_call[k][j] = @samples[k][word * codes_per_word + j] }
    }

    rows = transposed(by_call, 0)
    var codes = [u32(0); most_calls]
    for j in 0..codes_per_word {
      for k in 0..most_calls {
        prediction = (@on_latest[k] * latest[k] + @on_earlier[k] * earlier[k]) >> weight_bits
        code = nearest_code(i32(rows[j][k]) - prediction, step[k])
        size = (8 | (step[k] & 7)) << Int(step[k] >> 3)
        heard = prediction + (((2 * code - 15) * size) >> 4)
        (latest[k], earlier[k]) = (heard.clamp(-32_768, 32_767), latest[k])
        move = outer_moves[(if code < 8 { 7 - code } else { code }) & 7]
        step[k] = (step[k] + move).clamp(0, step_count - 1)
        codes[k] |= u32(code) << (4 * j)
      }
    }

    @words[word] = codes
  }

  (@latest, @earlier, @step) = (latest, earlier, step)
}

// A step's size is a number from 8 to 15 times a power of two, so dividing by it takes a shift and
// one of eight reciprocals. Twelve bits of those are exact for any quotient that's a code.
inline fn nearest_code(difference: i32, step: Step) -> i32 {
  require -(1 << 18) <= difference <= 1 << 18

  shifted = (8 * difference + 4) >> Int(step >> 3)
  (((shifted + 8 * (8 | (step & 7))) * reciprocals[step & 7]) >> 12).clamp(0, 15)
}

type Reciprocal = i32 where 0 <= it <= 512
const reciprocals: [Reciprocal; 8] = [512, 456, 410, 373, 342, 316, 293, 274]

// A move depends only on how far its code is from the middle, so half the table will do, and that
// fits in a register.
type Move = i32 where -2 <= it <= 10
const outer_moves = upper_half_of_moves()

fn upper_half_of_moves() -> [Move; 8] {
  var half: [Move; 8] = [0; 8]
  for i in 0..8 { half[i] = moves[8 + i] }
  half
}
