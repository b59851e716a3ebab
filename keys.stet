// Works out the step of each of a block's codes, all at once.
//
// The block is taken as 64 words of four bytes, with a lane for each. Whatever step a run of codes
// starts at, it ends at `(step + total).clamp(low, high)`, for three numbers that depend on the run
// alone. So each lane finds those for its own word, and six rounds of joining runs then give the
// step at which every word starts.

must not panic

import ./adpcm { Nibble, StepIndex, correction, moves, step_count, steps }
import ./block { block_size, header_size }

pub const codes_per_word = 8
const words = block_size / 4
const header_words = header_size / 4

// A key is a step's place in its table, times 16, plus a code. Row j has each word's code j.
pub const key_count = 16 * step_count
pub type Key = u16 where it < key_count
pub type Keys = [[Key; words]; codes_per_word]

pub type Correction = Int where -57_600 <= it <= 57_600
pub const corrections = correction_table()

fn correction_table() -> [Correction; key_count] {
  var table: [Correction; key_count] = [0; key_count]
  for key in 0..table.size { table[key] = correction(key % 16, steps[key / 16]) }
  table
}

// Returns what a code adds to its prediction. Here the words are counted from the first code.
pub inline fn correction_at(keys: Keys, word: Size, j: Size) -> Correction {
  require word < words - header_words, j < codes_per_word

  corrections[keys[j][header_words + word]]
}

type Step = i8 where 0 <= it < step_count
const last_step: Step = step_count - 1

pub inline fn of(first_step: StepIndex, block: [u8]) -> Keys {
  require block.size == block_size

  var bytes = [[u8(0); words]; 4]
  for j in 0..4 {
    for k in 0..words { bytes[j][k] = block[4 * k + j] }
  }

  var codes: [[Nibble; words]; codes_per_word] = [[0; words]; codes_per_word]
  for j in 0..4 {
    for k in 0..words {
      (codes[2 * j][k], codes[2 * j + 1][k]) = (bytes[j][k] & 15, bytes[j][k] >> 4)
    }
  }

  var total = [i8(0); words]
  var low: [Step; words] = [0; words]
  var high: [Step; words] = [last_step; words]
  for j in 0..codes_per_word {
    for k in 0..words {
      move = moves[codes[j][k]]
      total[k] = total[k].saturating_add(move)
      low[k] = (low[k] + move).clamp(0, last_step)
      high[k] = (high[k] + move).clamp(0, last_step)
    }
  }

  // The header is a run that always ends at the block's first step.
  for k in 0..words {
    low[k] = if k < header_words { i8(first_step) } else { low[k] }
    high[k] = if k < header_words { i8(first_step) } else { high[k] }
  }

  // A total can saturate harmlessly, since a run that crosses the whole table has `low == high`.
  for round in 0..6 {
    total_before = shifted(total, 1 << round)
    low_before = shifted(low, 1 << round)
    high_before = shifted(high, 1 << round)
    for k in 0..words {
      (low[k], high[k]) = (
        min(max(low_before[k].saturating_add(total[k]), low[k]), high[k]),
        min(max(high_before[k].saturating_add(total[k]), low[k]), high[k]),
      )
      total[k] = total[k].saturating_add(total_before[k])
    }
  }

  var step = shifted(low, 1), keys: Keys = [[0; words]; codes_per_word]
  for j in 0..codes_per_word {
    for k in 0..words { keys[j][k] = (u16(step[k]) << 4) + u16(codes[j][k]) }
    for k in 0..words { step[k] = (step[k] + moves[codes[j][k]]).clamp(0, last_step) }
  }

  keys
}

// Moves each lane's value to a later lane. The first few lanes keep their own.
inline fn shifted<T: Plain>(row: [T; words], distance: Size) -> [T; words] {
  var later = row
  for k in 0..words {
    later[k] = if k >= distance { row[k - distance] } else { row[k] }
  }

  later
}
