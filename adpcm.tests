const hold = Predictor { latest: 64, earlier: 0 }

expect steps[..10] == [8, 9, 10, 11, 12, 13, 14, 15, 16, 18] and steps[step_count - 1] == 61_440

test "a sample, worked by hand" {
  // The prediction is (126 * 1000 - 63 * 900) / 64 = 1082.8. Step 24 is 8 units, and code 14 adds
  // 6.5 of them.
  state = State { latest: 1000, earlier: 900, step: 24 }
  expect state.after(predictors[3], 14) == State { latest: 1082 + 52, earlier: 1000, step: 30 }
  expect state.code_for(predictors[3], 1135) == 14
}

test "the smallest step is exact" {
  sample = i16(each(-8..8))
  expect silence.after(hold, silence.code_for(hold, sample)).latest == sample
}

test "silence stays silent with every predictor" {
  predictor = predictors[each(0..predictor_count)]
  expect silence.after(predictor, silence.code_for(predictor, 0)) == silence
}

test "a sound that overshoots is clipped, and the step stays in its table" {
  top = State { latest: 32_000, earlier: 0, step: step_count - 1 }
  expect top.after(hold, 15) == State { latest: 32_767, earlier: 32_000, step: step_count - 1 }
  expect State { ..top, latest: -32_000 }.after(hold, 0).latest == -32_768
}

test "the step catches up with a leap to full scale in a dozen samples" {
  var state = silence
  for _ in 0..12 { state = state.after(hold, state.code_for(hold, 32_767)) }
  expect state.latest > 31_000
}
