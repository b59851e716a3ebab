// Decodes a group of blocks side by side, one in each lane of a vector. Within a block each sample
// waits for the one before it, but no block waits for another.

must not panic

import ./adpcm { moves, predictors, step_count, weight_bits }
import ./block { Header, block_size, header_size, samples_per_block }

pub const group_size = 16
const codes_per_word = 8
const zeros = [i32(0); group_size]

// Decodes a group of full blocks, whose headers have been read.
pub simd fn play(headers: [Header; group_size], blocks: [u8], edit out: [i16]) {
  require blocks.size == group_size * block_size, out.size == group_size * samples_per_block

  // A move depends only on how far its code is from the middle, so half the table will do, and that
  // fits in a register.
  var outer_moves = [i32(0); 8]
  for i in 0..8 { outer_moves[i] = moves[8 + i] }

  var latest_weight = zeros, earlier_weight = zeros, latest = zeros, earlier = zeros, step = zeros
  for k, header in headers {
    latest_weight[k] = i32(predictors[header.predictor].latest)
    earlier_weight[k] = i32(predictors[header.predictor].earlier)
    latest[k] = header.start.latest
    earlier[k] = header.start.earlier
    step[k] = i32(header.start.step)
  }

  for word in 0..samples_per_block / codes_per_word {
    var codes = [u32(0); group_size]
    for k in 0..group_size {
      codes[k] = blocks.load_le32(k * block_size + header_size + 4 * word)
    }

    var rows = [[i16(0); group_size]; codes_per_word]
    for j in 0..codes_per_word {
      // This is `State.after`, with the step worked out instead of looked up. No number here needs
      // more than 25 bits, so the wrapping operators only spare the tests for overflow.
      for k in 0..group_size {
        code = i32((codes[k] >> (4 * j)) & 15)
        size = (8 | (step[k] & 7)) <<% Int((step[k] >> 3) & 15)
        weighted = latest_weight[k] *% latest[k] +% earlier_weight[k] *% earlier[k]
        sample = (weighted >> weight_bits) +% (((2 * code - 15) *% size) >> 4)
        earlier[k] = latest[k]
        latest[k] = min(max(sample, -32_768), 32_767)
        distance = if code < 8 { 7 - code } else { code - 8 }
        step[k] = min(max(step[k] +% outer_moves[Int(distance & 7)], 0), step_count - 1)
        rows[j][k] = i16.wrap(latest[k])
      }
    }

    for k in 0..group_size {
      for j in 0..codes_per_word {
        out[k * samples_per_block + word * codes_per_word + j] = rows[j][k]
      }
    }
  }
}
