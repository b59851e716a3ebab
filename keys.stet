// Works out the step of each of a block's codes, all at once.
//
// The block is taken as 64 words of four bytes, with a lane for each. Whatever step a run of codes
// starts at, it ends at `(step + total).clamp(low, high)`, for three numbers that depend on the run
// alone. So each lane finds those for its own word, and six rounds of joining runs then give the
// step at which every word starts.

part proofs/keys

must not panic

import ./adpcm { Nibble, StepIndex, correction, moves, step_count, steps }
import ./block { block_size, code_at, has_possible_header, header_size, state_at }

pub const codes_per_word = 8
const words = block_size / 4
const header_words = header_size / 4

// A key is a step's place in its table, times 16, plus a code. Row j has each word's code j.
pub const key_count = 16 * step_count
pub type Key = u16 where it < key_count
pub type Keys = [[Key; words]; codes_per_word]

pub type Correction = Int where -57_600 <= it <= 57_600
pub const corrections = correction_table()

fn correction_table() -> [Correction; key_count] {
  var table: [Correction; key_count] = [0; key_count]
  for key in 0..table.size { table[key] = correction(key % 16, steps[key / 16]) }
  table
}

// Returns what a code adds to its prediction. Here the words are counted from the first code.
pub inline fn correction_at(keys: Keys, word: Size, j: Size) -> Correction {
  require word < words - header_words, j < codes_per_word

  corrections[keys[j][header_words + word]]
}

type LaneStepIndex = i8 where 0 <= it < step_count
const last_step: LaneStepIndex = step_count - 1

// Row j has each word's code j.
type Codes = [[Nibble; words]; codes_per_word]

// The three numbers for the run of codes that ends with each word.
type Runs { total: [i8; words], low: [LaneStepIndex; words], high: [LaneStepIndex; words] }

pub inline fn of(first_step: StepIndex, block: [u8]) -> Keys {
  require block.size == block_size
  proved require has_possible_header(block) and first_step == block[3]

  claim are_keys_of(result, block)

  codes = codes_of(block)
  var runs = Runs.of_words(first_step, codes)
  prove every k in 0..words { runs.covers(block, k, 1) } by { word_is_a_run(block, codes, k, 8) }
  for round in 0..6 {
    invariant every k in 0..words { runs.covers(block, k, 1 << round) }

    runs.join(1 << round)
  }

  // Every run now reaches back to the header, so it ends at `low`, where the next word starts.
  keys_from(shifted(runs.low, 1), codes)
}

inline fn codes_of(block: [u8]) -> Codes {
  require block.size == block_size

  claim are_codes_of(result, block)

  var bytes = [[u8(0); words]; 4]
  for j in 0..4 {
    for k in 0..words { bytes[j][k] = block[4 * k + j] }
  }

  var codes: Codes = [[0; words]; codes_per_word]
  for j in 0..4 {
    for k in 0..words {
      (codes[2 * j][k], codes[2 * j + 1][k]) = (bytes[j][k] & 15, bytes[j][k] >> 4)
    }
  }

  codes
}

// Returns runs of one word each.
inline fn Runs.of_words(first_step: StepIndex, codes: Codes) -> Runs {
  claim every k in 0..words {
    result.total[k] == total_of(codes, k, 8)
      and result.low[k] == (if k < header_words { first_step } else { moved(0, codes, k, 8) })
      and result.high[k] == (if k < header_words { first_step } else { moved(103, codes, k, 8) })
  }

  var total = [i8(0); words]
  var low: [LaneStepIndex; words] = [0; words]
  var high: [LaneStepIndex; words] = [last_step; words]
  for j in 0..codes_per_word {
    invariant every k in 0..words {
      total[k] == total_of(codes, k, j)
        and low[k] == moved(0, codes, k, j)
        and high[k] == moved(103, codes, k, j)
    }

    for k in 0..words {
      move = moves[codes[j][k]]
      total[k] = total[k].saturating_add(move)
      low[k] = (low[k] + move).clamp(0, last_step)
      high[k] = (high[k] + move).clamp(0, last_step)
    }
  }

  // The header is a run that always ends at the block's first step.
  for k in 0..words {
    low[k] = if k < header_words { i8(first_step) } else { low[k] }
    high[k] = if k < header_words { i8(first_step) } else { high[k] }
  }

  Runs { total, low, high }
}

// Joins each run to the one before it, when they're all this many words long.
inline fn Runs.join(edit self, length: Size) {
  claim every k in 0..words {
    @is_join_of(old self, k, if k >= length { k - length } else { k })
  }

  total_before = shifted(@total, length)
  low_before = shifted(@low, length)
  high_before = shifted(@high, length)
  for k in 0..words {
    (@low[k], @high[k]) = (
      min(max(low_before[k].saturating_add(@total[k]), @low[k]), @high[k]),
      min(max(high_before[k].saturating_add(@total[k]), @low[k]), @high[k]),
    )

    // A total can saturate harmlessly, since a run that crosses the whole table has `low == high`.
    @total[k] = @total[k].saturating_add(total_before[k])
  }
}

// Follows each word's codes from the step that it starts at.
inline fn keys_from(starts: [LaneStepIndex; words], codes: Codes) -> Keys {
  claim every j in 0..codes_per_word {
    every k in 0..words {
      result[j][k] == 16 * moved(starts[k], codes, k, j) + codes[j][k]
    }
  }

  var step = starts, keys: Keys = [[0; words]; codes_per_word]
  for j in 0..codes_per_word {
    invariant every k in 0..words { step[k] == moved(starts[k], codes, k, j) }

    for k in 0..words { keys[j][k] = (u16(step[k]) << 4) + u16(codes[j][k]) }
    for k in 0..words { step[k] = (step[k] + moves[codes[j][k]]).clamp(0, last_step) }
  }

  keys
}

// Moves each lane's value to a later lane. The first few lanes keep their own.
inline fn shifted<T: Plain>(row: [T; words], distance: Size) -> [T; words] {
  claim every k in 0..words {
    identical(result[k], row[if k >= distance { k - distance } else { k }])
  }

  var later = row
  for k in 0..words {
    later[k] = if k >= distance { row[k - distance] } else { row[k] }
  }

  later
}

// Whether each of a block's codes has the key of the step that the plain decoder plays it at.
pub spec fn are_keys_of(keys: Keys, block: [u8]) -> Bool {
  require block.size == 256, has_possible_header(block)

  every i in 0..496 {
    keys[i % 8][2 + i / 8] == 16 * state_at(block, i).step + code_at(block, i)
  }
}
