// Sounds and measurements that several modules' tests share.

import math { tau }
import random
import ./call { Call }

pub fn decoded(sound: Call) -> List<i16> {
  var out = List.filled(sound.sample_count, i16(0))
  sound.decode(edit out)
  out
}

pub fn tone(size: Size, cycles_per_sample: F64, amplitude: F64) -> List<i16> {
  List.filled_by(size, i => {
    i16((amplitude * (tau * cycles_per_sample * F64(i)).sin()).to_int_clamped(-32_768, 32_767))
  })
}

// Stretches of tones, noise, clipping and silence, so that the step and the predictor keep
// changing.
pub fn medley(size: Size, seed: Int) -> List<i16> {
  var rng = random.new(seed), samples = List<i16>()
  while samples.size < size {
    length = 1 + rng.below(900)
    peak = (1 << rng.below(16)) - 1
    samples.append(match rng.below(3) {
      0 => List.filled_by(length, _ => i16(rng.between(-peak, peak)))
      1 => tone(length, rng.float() / 2.0, F64(peak))
      else => tone(length, rng.float() / 20.0, 4.0 * F64(peak))
    })
  }

  samples.truncate(size)
  samples
}

// How far the error is below the sound, in decibels.
pub fn signal_to_noise(original: [i16], heard: [i16]) -> F64 {
  var signal = 0, noise = 0
  for i, sample in original {
    signal += Int(sample).pow(2)
    noise += (Int(sample) - heard[i]).pow(2)
  }

  10.0 * (F64(signal) / F64(noise)).log10()
}
