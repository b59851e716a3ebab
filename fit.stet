// Chooses a block's predictor without trying them all. `block.best_predictor` is the plain version.
//
// A predictor's error is the sum of the sizes of its misses. Adding up its misses with any choice
// of signs can only give less, and three sums of samples give that for every predictor. With the
// signs of the sound itself, it's usually enough to rule out all but two or three.

part proofs/fit

must not panic

import ./adpcm { PredictorIndex, State, predictor_count, predictors, weight_bits }
import ./block { error_of, error_of_first_two, is_best, rank, samples_per_block }

// Each sample but the first two is predicted from within the block. Those are taken in rows, and
// the last row is moved back to end with the block, so its first few are repeats that mustn't
// count.
const predicted = samples_per_block - 2
const row_size = 32
const rows = predicted.ceil_div(row_size)
const repeats = rows * row_size - predicted
const lanes = row_size / 2

// No sample is missed by more than this.
const largest_miss = 5 * 32_768
type Miss = u32 where it <= largest_miss
type LaneError = u32 where it <= 2 * rows * largest_miss

type Sign = i16 where -1 <= it <= 1

// An error times 16, plus its predictor's place, so that the least rank is the one to choose.
type Rank = u32
const tried = Rank.max_value()

// Returns the predictor that would miss the samples by the least, or the first of those that tie.
pub simd fn best_predictor(start: State, samples: [i16]) -> PredictorIndex {
  require samples.size <= samples_per_block

  claim is_best(result, start, samples)
  claim same as block.best_predictor

  if samples.size < samples_per_block { return block.best_predictor(start, samples) }

  var floors = least_possible_ranks(samples, proof_only(start)), best = tried
  for _pass in 0..predictor_count {
    invariant best == tried or best == rank(best % 16, start, samples)
    invariant every k in 0..16 {
      if floors[k] == tried {
        best <= rank(k, start, samples)
      } else {
        is_floor(floors[k], k, start, samples)
      }
    }

    // Each pass tries another predictor, so if the loop runs out, all have been tried.
    invariant floors.count(floor => floor == tried) >= _pass

    var next = tried
    for k in 0..predictor_count {
      invariant every done in 0..k { next <= floors[done] }
      invariant next == tried or floors[next % 16] == next

      next = min(next, floors[k])
    }

    if next >= best { break }
    best = min(best, rank_of(next % 16, start, samples))
    for k in 0..predictor_count {
      floors[k] = if floors[k] == next { tried } else { floors[k] }
    }
  }

  best % 16
}

inline fn rank_of(index: PredictorIndex, start: State, samples: [i16]) -> Rank {
  require samples.size == samples_per_block

  claim result == rank(index, start, samples)

  on_latest = i16(predictors[index].latest)
  on_earlier = i16(predictors[index].earlier)
  first_two = error_of_first_two(index, start, samples)
  var errors: [LaneError; lanes] = [0; lanes]
  for row in 0..rows {
    invariant first_two + errors.sum() == error_of(index, start, samples, 2 + covered(row, 0))

    var misses: [[Miss; lanes]; 2] = [[0; lanes]; 2]
    for j in 0..2 {
      for k in 0..lanes {
        at = start_of(row) + 2 * k + j
        weighted = i32(on_earlier) * i32(samples[at]) + i32(on_latest) * i32(samples[at + 1])
        miss = (i32(samples[at + 2]) - (weighted >> weight_bits)).abs()
        misses[j][k] = if is_repeat(row, 2 * k) { 0 } else { miss }
      }
    }

    prove every j in 0..2 {
      every k in 0..lanes {
        misses[j][k]
          == if is_repeat(row, 2 * k) {
            0
          } else {
            miss_at(index, samples, start_of(row) + 2 * k + j)
          }
      }
    }

    for k in 0..lanes {
      invariant first_two + errors.sum() == error_of(index, start, samples, 2 + covered(row, k))

      errors[k] += misses[0][k] + misses[1][k]
    }
  }

  var error: u32 = 0
  for k in 0..lanes { error += errors[k] }
  16 * (u32(first_two) + error) + u32(index)
}

inline fn least_possible_ranks(
  samples: [i16],
  _start: ProofOnly<State>,
) -> [Rank; predictor_count] {
  require samples.size == samples_per_block

  claim every index in 0..16 { is_floor(result[index], index, _start, samples) }

  earlier = signed_sum(samples, 0)
  latest = signed_sum(samples, 1)
  now = signed_sum(samples, 2)
  var ranks = [u32(0); predictor_count]
  for index, predictor in predictors {
    proof signed_misses_are_less(index, _start, samples, 494)
    miss = now - ((predictor.latest * latest + predictor.earlier * earlier) >> weight_bits)

    // Rounding each prediction down can bring it up to a unit nearer.
    ranks[index] = u32(16 * max(miss.abs() - samples_per_block, 0) + index)
  }

  ranks
}

// Each prediction involves three samples. This adds up the first, second or third of every such
// three, with the sign of the second.
inline fn signed_sum(samples: [i16], which: Size) -> Int {
  require samples.size == samples_per_block, which < 3

  claim result.abs() <= rows * row_size * 32_768
  claim result == signed_total(samples, which, 494)

  var sums = [i32(0); lanes]
  for row in 0..rows {
    invariant sums.sum() == signed_total(samples, which, covered(row, 0))

    at = start_of(row)
    var signs: [Sign; row_size] = [0; row_size]
    for k in 0..row_size {
      signs[k] = if is_repeat(row, k) { 0 } else { max(min(samples[at + k + 1], 1), -1) }
    }

    for k in 0..lanes {
      invariant sums.sum() == signed_total(samples, which, covered(row, k))

      sums[k] += i32(signs[2 * k]) * i32(samples[at + which + 2 * k])
        + i32(signs[2 * k + 1]) * i32(samples[at + which + 2 * k + 1])
    }
  }

  var sum: i32 = 0
  for k in 0..lanes { sum += sums[k] }
  sum
}

inline fn start_of(row: Size) -> Size { min(row * row_size, predicted - row_size) }
inline fn is_repeat(row: Size, place: Size) -> Bool { row == rows - 1 and place < repeats }
