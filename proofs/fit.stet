// Why the lanes add up to a predictor's error, and why no error is below its floor.

part of fit

// How many predictions come before a lane's two in a row, not counting repeats.
spec fn covered(row: Int, lane: Int) -> Int {
  if row < 15 { 32 * row + 2 * lane } else if row == 15 { max(462 + 2 * lane, 480) } else { 494 }
}

spec fn is_floor(floor: Int, index: PredictorIndex, start: State, samples: [i16]) -> Bool {
  floor % 16 == index and floor <= rank(index, start, samples)
}

// The miss in predicting from the two samples that start here.
spec fn miss_at(index: PredictorIndex, samples: [i16], at: Int) -> Int {
  require 0 <= at, at + 2 < samples.size

  (samples[at + 2] - predictors[index].predict(samples[at + 1], samples[at])).abs()
}

spec fn signed(sample: Int, by: Int) -> Int {
  if by > 0 { sample } else if by < 0 { -sample } else { 0 }
}

// What `signed_sum` adds up, for the first few predictions.
spec fn signed_total(samples: [i16], which: Int, count: Int) -> Int {
  require 0 <= which < 3, count + 2 <= samples.size

  if count <= 0 { return 0 }
  signed_total(samples, which, count - 1) + signed(samples[count - 1 + which], samples[count])
}

// In 64ths, with 63 of them to spare for rounding each prediction.
proof fn signed_misses_are_less(index: PredictorIndex, start: State, samples: [i16], count: Int) {
  require 0 <= count, count + 2 <= samples.size

  spec predictor = predictors[index]
  spec weighted = predictor.latest * signed_total(samples, 1, count)
    + predictor.earlier * signed_total(samples, 0, count)

  claim (64 * signed_total(samples, 2, count) - weighted).abs()
    <= 64 * error_of(index, start, samples, count + 2) + 63 * count

  if count > 0 { signed_misses_are_less(index, start, samples, count - 1) }
}
