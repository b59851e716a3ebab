// Says what it means for a row of blocks to be the encoding of a call's samples, for the claims.
// Every encoder is proved against this, and none of it runs.

part proofs/encoding_spec

must not panic

import ./adpcm { State }
import ./block { code_at, encodes, end_of, page_of, start_of }

// A block's part of a call's samples.
pub spec fn part_of(samples: [i16], number: Int) -> [i16] {
  require 0 <= 496 * number <= samples.size

  samples[496 * number..min(496 * number + 496, samples.size)]
}

// Where the first few blocks leave off.
pub spec fn state_after(blocks: [u8], start: State, count: Int) -> State {
  require 0 <= 256 * count <= blocks.size

  if count == 0 { start } else { end_of(page_of(blocks, count - 1)) }
}

// Whether each of the first few blocks encodes its part, from where the one before it left off.
pub spec fn has_encoded(blocks: [u8], start: State, samples: [i16], count: Int) -> Bool {
  0 <= 256 * count <= blocks.size
    and 496 * count < samples.size + 496
    and every number in 0..count {
      encodes(page_of(blocks, number), state_after(blocks, start, number), part_of(samples, number))
    }
}

// Whether these are the blocks for some samples. That decides every byte of them.
pub spec fn is_encoding(blocks: [u8], start: State, samples: [i16]) -> Bool {
  count = (samples.size + 495) / 496
  blocks.size == 256 * count and has_encoded(blocks, start, samples, count)
}

// Whether each header but the first starts where the block before ends.
pub spec fn carries_on(blocks: [u8]) -> Bool {
  every number in 1..blocks.size / 256 {
    start_of(page_of(blocks, number)) == end_of(page_of(blocks, number - 1))
  }
}

// The state of a decoder that starts at the first header and never restarts, once it has played a
// call's first few codes. It takes nothing from the other headers but the predictor.
pub spec fn played_through(blocks: [u8], played: Int) -> State {
  require 0 <= played <= 496 * (blocks.size / 256)

  if played == 0 { return start_of(blocks) }
  page = page_of(blocks, (played - 1) / 496)
  played_through(blocks, played - 1)
    .after(adpcm.predictors[page[2] % 16], code_at(page, (played - 1) % 496))
}
