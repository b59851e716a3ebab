// Why each lane follows the plain encoder through its own call.

part of chorus

spec fn state_in(
  latest: [Sample; 32],
  earlier: [Sample; 32],
  step: [LaneStepIndex; 32],
  k: Int,
) -> State {
  require 0 <= k < 32

  State { latest: i16(latest[k]), earlier: i16(earlier[k]), step: step[k] }
}

spec fn Lanes.state(self, k: Int) -> State {
  require 0 <= k < 32

  state_in(@latest, @earlier, @step, k)
}

spec fn Lanes.weights(self, k: Int) -> Predictor {
  require 0 <= k < 32

  Predictor { latest: @on_latest[k], earlier: @on_earlier[k] }
}

spec fn Lanes.has_weights(self, k: Int) -> Bool {
  require 0 <= k < 32

  @weights(k) == predictors[@predictor[k]]
}

// Where the plain encoder would be after the first few samples that a lane has been loaded with.
spec fn Lanes.state_at(self, k: Int, taken: Int) -> State {
  require 0 <= k < 32, 0 <= taken <= 496

  encoder_at(@state(k), @predictor[k], @samples[k], taken)
}

// Whether these are the first few codes that the plain encoder would put in a word, and no more.
spec fn Lanes.is_word(self, k: Int, word: Int, codes: u32, count: Int) -> Bool {
  require 0 <= k < 32, 0 <= word < 62

  every j in 0..8 {
    code_in(codes, j)
      == if j < count {
        chosen_code(@state(k), @predictor[k], @samples[k], 8 * word + j)
      } else {
        0
      }
  }
}

// Whether a lane has the plain encoder's codes for its samples, and ends where that would.
spec fn Lanes.has_encoded(self, k: Int, start: State) -> Bool {
  require 0 <= k < 32

  @state(k) == encoder_at(start, @predictor[k], @samples[k], 496) and every word in 0..62 {
    every j in 0..8 {
      code_in(@words[word][k], j) == chosen_code(start, @predictor[k], @samples[k], 8 * word + j)
    }
  }
}

spec fn code_in(codes: u32, j: Int) -> Int {
  require 0 <= j < 8

  (codes >> (4 * j)) & 15
}

spec fn with_code(codes: u32, code: Code, j: Int) -> u32 {
  require 0 <= j < 8

  codes | (u32(code) << (4 * j))
}

proof fn code_is_added(codes: u32, code: Code, j: Int, other: Int) {
  require 0 <= j < 8, 0 <= other < 8, code_in(codes, j) == 0

  claim code_in(with_code(codes, code, j), other)
    == if other == j { code } else { code_in(codes, other) } by bits
}

proof fn one_more_code(lanes: Lanes, k: Int, word: Int, j: Int, codes: u32) {
  require 0 <= k < 32, 0 <= word < 62, 0 <= j < 8, lanes.is_word(k, word, codes, j)

  spec code = chosen_code(lanes.state(k), lanes.predictor[k], lanes.samples[k], 8 * word + j)

  claim lanes.is_word(k, word, with_code(codes, code, j), j + 1)

  prove every other in 0..8 {
    code_in(with_code(codes, code, j), other)
      == if other == j { code } else { code_in(codes, other) }
  } by {
    code_is_added(codes, code, j, other)
  }
}

proof fn word_has_the_code(page: [u8], word: Int, j: Int) {
  require page.size == 256, 0 <= word < 62, 0 <= j < 8

  claim code_at(page, 8 * word + j) == code_in(page.load_le32(8 + 4 * word), j)
}

// Whether a sound's first few blocks are written from the `first` state, and leave off in `state`.
spec fn has_reached(
  blocks: [u8],
  sounds: [List<i16>],
  k: Int,
  first: State,
  count: Int,
  state: State,
) -> Bool {
  require 0 <= k < sounds.size

  own = blocks_of(blocks, sounds, k)
  has_encoded(own, first, sounds[k], count) and state == state_after(own, first, count)
}

pub proof fn sounds_are_in_order(sounds: [List<i16>], count: Int) {
  require 0 <= count <= sounds.size

  claim every k in 0..=count { bytes_before(sounds, k) <= bytes_before(sounds, count) }

  if count > 0 { sounds_are_in_order(sounds, count - 1) }
}

// Writing one sound's next block disturbs none of the others.
proof fn block_is_added(
  before: [u8],
  blocks: [u8],
  sounds: [List<i16>],
  k: Int,
  first: State,
  number: Int,
  start: State,
) {
  require 0 <= k < sounds.size, 0 <= 496 * number < sounds[k].size
  require before.size == blocks.size == bytes_before(sounds, sounds.size)
  require has_reached(before, sounds, k, first, number, start)

  spec at = bytes_before(sounds, k) + 256 * number

  require at + 256 <= blocks.size, encodes(blocks[at..at + 256], start, part_of(sounds[k], number))
  require blocks[..at] == before[..at], blocks[at + 256..] == before[at + 256..]

  claim has_reached(blocks, sounds, k, first, number + 1, end_of(blocks[at..at + 256]))
  claim every j in 0..sounds.size {
    j == k or blocks_of(blocks, sounds, j) == blocks_of(before, sounds, j)
  }

  sounds_are_in_order(sounds, k)
  encoding_spec.one_more_block(
    blocks_of(before, sounds, k),
    blocks_of(blocks, sounds, k),
    first,
    sounds[k],
    number,
  )
}
