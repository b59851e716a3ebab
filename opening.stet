// Chooses the state that a call's first block starts in. From silence, a call that opens loudly
// would take a dozen samples to catch up, and a held one would tick at every round. So it starts as
// if it had been sounding all along. The header holds the state, so a player needs none of this.

must not panic

import ./adpcm { Predictor, State, StepIndex, clipped, predictors, step_count, steps }
import ./block { samples_per_block }
import ./fit

// A call whose first two samples are no further from zero than this starts from silence.
const quiet = 7

// A call's first few samples, and zeros if it hasn't that many.
const first_size = 4
type First = [i16; first_size]

// A high tone swells and fades from one sample to the next, so fewer can suggest too small a step.
const samples_for_step = 8

// If a tone repeats itself every few samples, the encoder can settle into a cycle with almost no
// noise, and then the ordinary noise before that stands out. So such an opening is tried first.
const longest_period = 16
const opening_size = 100
const trial_size = 120

// The trial moves up to four places along the step table, which is half an octave, nearest first.
// That's a margin, and not a proved bound: of twenty million tones that repeat exactly, none needed
// more than two. It stops there because a sound that no step suits pays for every try. Another
// reach or order would change some chips' bytes.
const nudges = [0, -1, 1, -2, 2, -3, 3, -4, 4]

// Every encoder starts a call in this state, and the claims name it too. They can only do that
// because it's proved to return.
pub fn state_for(samples: [i16]) -> State {
  claim never panics
  claim terminates
  claim if every i in 0..min(samples.size, 2) { -7 <= samples[i] <= 7 } { result == adpcm.silence }

  first = first_of(samples)
  if is_quiet(first) { return adpcm.silence }
  start = led_up_to(first)

  // The step makes no difference to the choice, so this is the predictor that the block will get.
  predictor = predictors[fit.best_predictor(start, samples.first_items(samples_per_block))]
  fitted = State { ..start, step: step_for(predictor, start, samples) }
  if samples.size < trial_size or not repeats_soon(samples, fitted.step) { return fitted }
  nudged_until_clear(predictor, fitted, samples[..trial_size])
}

fn first_of(samples: [i16]) -> First {
  var first: First = [0; first_size]
  for i in 0..min(samples.size, first_size) { first[i] = samples[i] }
  first
}

fn is_quiet(first: First) -> Bool { -quiet <= first[0] <= quiet and -quiet <= first[1] <= quiet }

// Continues a tone backward. In a tone, the sum of each sample's two neighbors is the same multiple
// of that sample, from -2 to 2. Here that's `sides / middles`, which fits the samples best.
fn led_up_to(first: First) -> State {
  (a, b, c, d) = (Int(first[0]), Int(first[1]), Int(first[2]), Int(first[3]))
  middles = max(b * b + c * c, 1)
  sides = (b * (a + c) + c * (b + d)).clamp(-2 * middles, 2 * middles)
  latest = clipped(sides * a / middles - b)
  State { latest, earlier: clipped(sides * latest / middles - a), step: 0 }
}

// The step at which the predictor's average miss is 3.5 steps, since that code keeps it steady.
fn step_for(predictor: Predictor, start: State, samples: [i16]) -> StepIndex {
  first = samples.first_items(samples_for_step)
  var latest = start.latest, earlier = start.earlier, missed = 0
  for sample in first {
    missed += (sample - predictor.predict(latest, earlier)).abs()
    (latest, earlier) = (sample, latest)
  }

  steps[..step_count - 1].partition_point(size => 7 * size * first.size < 16 * missed)
}

// Whether the first two samples come round again, but for rounding and a sixteenth of a step.
fn repeats_soon(samples: [i16], step: StepIndex) -> Bool {
  require samples.size >= longest_period + 2

  slack = 2 + steps[step] / 128
  any period in 2..=longest_period {
    (Int(samples[period]) - samples[0]).abs() <= slack
      and (Int(samples[period + 1]) - samples[1]).abs() <= slack
  }
}

// Tries the steps around the fitted one until one opens clearly, and otherwise keeps that one.
fn nudged_until_clear(predictor: Predictor, fitted: State, samples: [i16]) -> State {
  for nudge in nudges {
    nudged = State { ..fitted, step: StepIndex.of(fitted.step + nudge) else continue }
    if opens_clearly(predictor, nudged, samples) { return nudged }
  }

  fitted
}

// Whether no miss in the opening is over four times the worst one after it, plus 2% of the height.
// More samples could only make that easier to meet. Rounding can put the peak above the height.
fn opens_clearly(predictor: Predictor, start: State, samples: [i16]) -> Bool {
  var state = start, in_opening = 0, after = 0, peak = 0
  for i, sample in samples {
    state = state.after(predictor, state.code_for(predictor, sample))
    miss = (Int(sample) - state.latest).abs()
    if i < opening_size { in_opening = max(in_opening, miss) } else { after = max(after, miss) }
    peak = max(peak, Int(sample).abs())
  }

  50 * (in_opening - 4 * after) < peak
}
