// Turns the hiss in a recording's pauses into silence, which a packed book leaves out.

must not panic

import ./block { blocks_for, samples_per_block }

pub type HushLevel = Int where 0 <= it <= 32_767

pub fn hushed(samples: [i16], level: HushLevel) -> List<i16> {
  claim result.size == samples.size
  claim every at in 0..samples.size {
    result[at] == if is_hiss(samples, at / 496, level) { 0 } else { samples[at] }
  }

  // Nothing that's louder than the level is ever lost.
  claim every at in 0..samples.size { result[at] == samples[at] or Int(samples[at]).abs() <= level }

  var sound = copy samples
  for number in 0..blocks_for(samples.size) {
    invariant sound.size == samples.size and every at in 0..samples.size {
      sound[at]
        == if at < 496 * number and is_hiss(samples, at / 496, level) { 0 } else { samples[at] }
    }

    if samples.chunk_up_to(number, samples_per_block).all(sample => -level <= sample <= level) {
      sound.chunk_up_to(number, samples_per_block).fill(0)
    }
  }

  sound
}

// Whether no sample in a block's worth is further from zero than the level.
spec fn is_hiss(samples: [i16], number: Int, level: Int) -> Bool {
  require 0 <= number

  every at in 496 * number..min(496 * number + 496, samples.size) {
    Int(samples[at]).abs() <= level
  }
}
