// Encodes several calls side by side, one in each lane of a vector. Within a call each sample waits
// for the one before it, but no call waits for another.

part proofs/chorus

must not panic

import ./adpcm {
  Code, Predictor, PredictorIndex, State, moves, predictors, step_count, weight_bits,
}
import ./block {
  Header, block_size, blocks_for, chosen_code, code_at, encoder_at, encodes, end_of,
  has_possible_header, header_size, is_best, samples_per_block,
}
import ./coder
import ./encoding_spec { has_encoded, is_encoding, part_of, state_after }
import ./fit
import ./lanes { transposed }
import ./opening

pub const most_calls = 32

// The lanes take as long however few of them are used, so fewer calls are quicker alone.
const fewest_calls = 5

// Fills `blocks` with the blocks of each sound in turn.
pub fn encode(sounds: [List<i16>], edit blocks: [u8]) {
  require sounds.size <= most_calls

  // A call of `size_of` here would stop a maker's release. The top of picturebook.stet says why.
  proved require blocks.size == bytes_before(sounds, sounds.size)

  claim every k in 0..sounds.size {
    is_encoding(blocks_of(blocks, sounds, k), opening.state_for(sounds[k]), sounds[k])
  }

  lengths = sounds.map(samples => full_blocks(samples)).sorted()
  together = lengths.get(lengths.size - fewest_calls) else 0
  var states = [adpcm.silence; most_calls]
  for k, samples in sounds { states[k] = opening.state_for(samples) }

  spec openings = states
  if together > 0 { encode_together(sounds, together, edit states, edit blocks) }

  // What's left is each call's last part of a block, and the ends of the few longest.
  starts = starts_of(sounds)
  for k, samples in sounds {
    for number in min(together, full_blocks(samples))..blocks_for(samples.size) {
      invariant has_reached(blocks, sounds, k, openings[k], number, states[k])
      invariant every j in 0..sounds.size {
        j == k
          or has_reached(
            blocks,
            sounds,
            j,
            openings[j],
            if j < k { blocks_for(sounds[j].size) } else { min(together, sounds[j].size / 496) },
            states[j],
          )
      }

      spec (before, start) = (blocks, states[k])
      var part = copy samples.chunk_up_to(number, samples_per_block)
      at = starts[k] + number * block_size
      blocks[at..at + block_size].copy_from(coder.encode(edit states[k], edit part))
      proof block_is_added(before, blocks, sounds, k, openings[k], number, start)
    }
  }
}

// Encodes each sound's first few blocks, or as many of them as are full. Each starts in its own one
// of the states, which is moved on to where those blocks end.
fn encode_together(
  sounds: [List<i16>],
  count: Size,
  edit states: [State; most_calls],
  edit blocks: [u8],
) {
  require sounds.size <= most_calls
  proved require blocks.size == bytes_before(sounds, sounds.size)

  claim every k in 0..sounds.size {
    has_reached(blocks, sounds, k, (old states)[k], min(count, sounds[k].size / 496), states[k])
  }

  starts = starts_of(sounds)
  var lanes = Lanes.starting_in(states)
  for number in 0..count {
    invariant every k in 0..sounds.size {
      number > sounds[k].size / 496 or lanes.state(k) == states[k]
    }

    for k, samples in sounds {
      invariant every j in 0..k {
        if number < sounds[j].size / 496 {
          lanes.samples[j] == part_of(sounds[j], number)
            and is_best(lanes.predictor[j], states[j], lanes.samples[j])
            and lanes.has_weights(j)
        }
      }

      if number < full_blocks(samples) {
        lanes.load(k, states[k], samples.chunk(number, samples_per_block))
      }
    }

    lanes.encode()
    spec block_starts = states

    // Each lane that was loaded now has the plain encoder's codes for its block.
    prove every j in 0..sounds.size {
      if number < sounds[j].size / 496 {
        lanes.samples[j] == part_of(sounds[j], number)
          and is_best(lanes.predictor[j], block_starts[j], lanes.samples[j])
          and lanes.has_encoded(j, block_starts[j])
      }
    }

    for k, samples in sounds {
      invariant every j in 0..sounds.size {
        has_reached(
          blocks,
          sounds,
          j,
          (old states)[j],
          min(if j < k { number + 1 } else { number }, sounds[j].size / 496),
          states[j],
        )
      }

      invariant every j in 0..sounds.size {
        states[j]
          == if j < k and number < sounds[j].size / 496 { lanes.state(j) } else { block_starts[j] }
      }

      if number < full_blocks(samples) {
        at = starts[k] + number * block_size
        spec before = blocks
        lanes.unload(k, edit states[k], edit blocks[at..at + block_size])
        proof block_is_added(before, blocks, sounds, k, (old states)[k], number, block_starts[k])
      }
    }
  }
}

// How many bytes the sounds' blocks take.
pub fn size_of(sounds: [List<i16>]) -> Int {
  require sounds.size <= most_calls

  claim result == bytes_before(sounds, sounds.size)

  starts_of(sounds)[sounds.size]
}

// Where each sound's blocks start, and then where the last one's end.
fn starts_of(sounds: [List<i16>]) -> [Int; most_calls + 1] {
  require sounds.size <= most_calls

  claim 0 <= result[sounds.size]
  claim every k in 0..sounds.size {
    0 <= result[k] and result[k] + blocks_for(sounds[k].size) * block_size <= result[sounds.size]
  }

  claim every k in 0..=sounds.size { result[k] == bytes_before(sounds, k) }

  var starts = [0; most_calls + 1]
  for k, samples in sounds {
    starts[k + 1] = starts[k] + blocks_for(samples.size) * block_size
  }

  starts
}

fn full_blocks(samples: [i16]) -> Size { samples.size / samples_per_block }

const codes_per_word = 8
const words_per_block = samples_per_block / codes_per_word

type Weight = i32 where -128 <= it <= 128
type Sample = i32 where -32_768 <= it <= 32_767
type LaneStepIndex = i32 where 0 <= it < step_count

// Each lane's current block, its codes, and the state of its encoder.
type Lanes {
  samples: [[i16; samples_per_block]; most_calls] = [[0; samples_per_block]; most_calls],
  predictor: [PredictorIndex; most_calls] = [0; most_calls],
  on_latest: [Weight; most_calls] = [0; most_calls],
  on_earlier: [Weight; most_calls] = [0; most_calls],
  words: [[u32; most_calls]; words_per_block] = [[0; most_calls]; words_per_block],
  latest: [Sample; most_calls] = [0; most_calls],
  earlier: [Sample; most_calls] = [0; most_calls],
  step: [LaneStepIndex; most_calls] = [0; most_calls],
}

fn Lanes.starting_in(states: [State; most_calls]) -> Lanes {
  claim every k in 0..32 { result.state(k) == states[k] }

  var lanes = Lanes {}
  for k, state in states {
    (lanes.latest[k], lanes.earlier[k]) = (state.latest, state.earlier)
    lanes.step[k] = i32(state.step)
  }

  lanes
}

fn Lanes.load(edit self, k: Size, start: State, samples: [i16]) {
  require k < most_calls, samples.size == samples_per_block

  claim @samples[k] == samples and is_best(@predictor[k], start, samples) and @has_weights(k)
  claim every other in 0..32 {
    other == k
      or (@samples[other] == (old @samples)[other]
        and @predictor[other] == (old @predictor)[other]
        and @weights(other) == (old self).weights(other))
  }

  claim @latest == old @latest and @earlier == old @earlier and @step == old @step

  @samples[k].copy_from(samples)
  index = fit.best_predictor(start, samples)
  @predictor[k] = index
  (@on_latest[k], @on_earlier[k]) = (i32(predictors[index].latest), i32(predictors[index].earlier))
}

// Writes a lane's block, which starts in `state`, and moves that on to the block's end.
fn Lanes.unload(self, k: Size, edit state: State, edit page: [u8]) {
  require k < most_calls, page.size == block_size

  claim if @has_encoded(k, old state) and is_best(@predictor[k], old state, @samples[k]) {
    encodes(page, old state, @samples[k]) and state == end_of(page)
  }

  claim state == @state(k)

  header = Header { count: samples_per_block, predictor: @predictor[k], start: state }
  header.write(edit page)
  for word in 0..words_per_block {
    invariant has_possible_header(page) and header.is_header_of(page)
    invariant every done in 0..word { page.load_le32(8 + 4 * done) == @words[done][k] }

    page.store_le32(header_size + 4 * word, @words[word][k])
  }

  prove every at in 0..496 { code_at(page, at) == code_in(@words[at / 8][k], at % 8) } by {
    word_has_the_code(page, at / 8, at % 8)
  }

  proof if @has_encoded(k, state) and is_best(@predictor[k], state, @samples[k]) {
    block.decoder_follows_encoder(page, state, @samples[k], 496)
  }

  state = State { latest: i16(@latest[k]), earlier: i16(@earlier[k]), step: @step[k] }
}

// This is `State.code_for` and `State.after`, for a block in every lane.
simd fn Lanes.encode(edit self) {
  claim every k in 0..32 {
    if @has_weights(k) { @has_encoded(k, (old self).state(k)) }
  }

  claim @samples == old @samples and @predictor == old @predictor
  claim @on_latest == old @on_latest and @on_earlier == old @on_earlier

  spec was = self
  var latest = copy @latest, earlier = copy @earlier, step = copy @step
  for word in 0..words_per_block {
    invariant every done in 0..word {
      every k in 0..32 {
        if was.has_weights(k) { was.is_word(k, done, @words[done][k], 8) }
      }
    }

    rows = @rows(word)
    var codes = [u32(0); most_calls]
    for j in 0..codes_per_word {
      invariant every k in 0..32 {
        if was.has_weights(k) {
          state_in(latest, earlier, step, k) == was.state_at(k, 8 * word + j)
            and was.is_word(k, word, codes[k], j)
        }
      }

      spec before = (latest, earlier, step, codes)
      @encode_row(rows[j], j, edit latest, edit earlier, edit step, edit codes)
      prove every k in 0..32 {
        if was.has_weights(k) {
          state_in(latest, earlier, step, k) == was.state_at(k, 8 * word + j + 1)
            and was.is_word(k, word, codes[k], j + 1)
        }
      } by {
        one_more_code(was, k, word, j, before.3[k])
      }
    }

    @words[word] = codes
  }

  (@latest, @earlier, @step) = (latest, earlier, step)
}

// Returns the samples for a word of codes. Row j has each lane's sample j.
inline fn Lanes.rows(self, word: Size) -> [[i16; most_calls]; codes_per_word] {
  require word < words_per_block

  claim every j in 0..8 {
    every k in 0..32 { result[j][k] == @samples[k][8 * word + j] }
  }

  var by_call = [[i16(0); codes_per_word]; most_calls]
  for k in 0..most_calls {
    for j in 0..codes_per_word { by_call[k][j] = @samples[k][word * codes_per_word + j] }
  }

  transposed(by_call, 0)
}

// Encodes one sample in each lane, as code j of its word.
inline fn Lanes.encode_row(
  self,
  row: [i16; most_calls],
  j: Size,
  edit latest: [Sample; most_calls],
  edit earlier: [Sample; most_calls],
  edit step: [LaneStepIndex; most_calls],
  edit codes: [u32; most_calls],
) {
  require j < codes_per_word

  claim every k in 0..32 {
    before = state_in(old latest, old earlier, old step, k)
    code = before.code_for(@weights(k), row[k])
    state_in(latest, earlier, step, k) == before.after(@weights(k), code)
      and codes[k] == with_code((old codes)[k], code, j)
  }

  for k in 0..most_calls {
    invariant every done in 0..k {
      before = state_in(old latest, old earlier, old step, done)
      code = before.code_for(@weights(done), row[done])
      state_in(latest, earlier, step, done) == before.after(@weights(done), code)
        and codes[done] == with_code((old codes)[done], code, j)
    }

    invariant every left in k..32 {
      latest[left] == (old latest)[left]
        and earlier[left] == (old earlier)[left]
        and step[left] == (old step)[left]
        and codes[left] == (old codes)[left]
    }

    prediction = (@on_latest[k] * latest[k] + @on_earlier[k] * earlier[k]) >> weight_bits
    code = nearest_code(i32(row[k]) - prediction, step[k])
    size = (8 | (step[k] & 7)) << Int(step[k] >> 3)
    prove size == adpcm.steps[step[k]]
    heard = prediction + (((2 * code - 15) * size) >> 4)
    (latest[k], earlier[k]) = (heard.clamp(-32_768, 32_767), latest[k])
    move = outer_moves[(if code < 8 { 7 - code } else { code }) & 7]
    prove move == moves[code]
    step[k] = (step[k] + move).clamp(0, step_count - 1)
    codes[k] |= u32(code) << (4 * j)
  }
}

// A step's size is a number from 8 to 15 times a power of two, so dividing by it takes a shift and
// one of eight reciprocals. Twelve bits of those are exact for any quotient that's a code.
inline fn nearest_code(difference: i32, step: LaneStepIndex) -> i32 {
  require -(1 << 18) <= difference <= 1 << 18

  claim result == ((8 * Int(difference) + 4).floor_div(adpcm.steps[step]) + 8).clamp(0, 15)

  shifted = (8 * difference + 4) >> Int(step >> 3)
  (((shifted + 8 * (8 | (step & 7))) * reciprocals[step & 7]) >> 12).clamp(0, 15)
}

type Reciprocal = i32 where 0 <= it <= 512
const reciprocals: [Reciprocal; 8] = [512, 456, 410, 373, 342, 316, 293, 274]

// A move depends only on how far its code is from the middle, so half the table will do, and that
// fits in a register.
type Move = i32 where -2 <= it <= 10
const outer_moves = upper_half_of_moves()

fn upper_half_of_moves() -> [Move; 8] {
  var half: [Move; 8] = [0; 8]
  for i in 0..8 { half[i] = moves[8 + i] }
  half
}

// The rest of this file says where each sound's blocks are, for the claims.

pub spec fn bytes_before(sounds: [List<i16>], count: Int) -> Int {
  require 0 <= count <= sounds.size

  claim result >= 0

  if count == 0 { return 0 }
  bytes_before(sounds, count - 1) + 256 * ((sounds[count - 1].size + 495) / 496)
}

pub spec fn blocks_of(blocks: [u8], sounds: [List<i16>], k: Int) -> [u8] {
  require 0 <= k < sounds.size

  blocks[min(bytes_before(sounds, k), blocks.size)..min(bytes_before(sounds, k + 1), blocks.size)]
}
