import random
import ./sounds { medley }
import ./test/support/signals { tone }

fn expect_plain_choice(samples: [i16], start: State = adpcm.silence) {
  expect best_predictor(start, samples) == block.best_predictor(start, samples)
}

test "generated sounds get the predictor that trying them all finds" (start: State, seed: u32) {
  expect_plain_choice(medley(496, seed), start)
}

test "tones of every pitch get the best predictor, down to ones that rounding decides" {
  amplitude = each(0.75, 1.5, 4.0, 30.0, 2000.0, 90_000.0)
  for pitch in 0..=100 {
    expect_plain_choice(tone(496, F64(pitch) / 200.0, amplitude))
  }
}

test "a lone click gets the best predictor, wherever it is" {
  for at in 0..496 {
    var samples = List.filled(496, i16(0))
    samples[at..min(at + 2, 496)].fill(1000)
    expect_plain_choice(samples)
  }
}

test "sounds that only jump between the extremes get the best predictor" (seed: u32, odds: u8) {
  var rng = random.new(seed), sample = i16(32_767)
  expect_plain_choice(List.filled_by(496, _ => {
    if rng.below(255) < odds { sample = -1 - sample }
    sample
  }))
}

test "no predictor's error is below its floor" (start: State, seed: u32) {
  samples = medley(496, seed)
  for index, floor in least_possible_ranks(samples, proof_only(start)) {
    expect floor <= rank_of(index, start, samples)
  }
}
