// Makes tones and measures errors, for both the .tests files and the programs in test/.

import math { tau }

// The phase at which a tone starts at zero and rises.
pub const rising = -0.25

// A cosine, rounded to the nearest and clipped. Its pitch is in cycles a sample, and its phase is
// how many cycles past a peak it starts.
pub fn tone(size: Size, pitch: F64, height: F64, phase: F64 = rising) -> List<i16> {
  List.filled_by(size, i => {
    sample = height * (tau * (pitch * F64(i) + phase)).cos()
    i16(sample.round().to_int_clamped(-32_768, 32_767))
  })
}

pub fn worst_miss(original: [i16], heard: [i16]) -> Int {
  var worst = 0
  for i, sample in original { worst = max(worst, (Int(sample) - heard[i]).abs()) }
  worst
}

// How far the error is below the sound, in decibels.
pub fn signal_to_noise(original: [i16], heard: [i16]) -> F64 {
  var signal = 0, noise = 0
  for i, sample in original {
    signal += Int(sample).pow(2)
    noise += (Int(sample) - heard[i]).pow(2)
  }

  10.0 * (F64(signal) / F64(noise)).log10()
}
