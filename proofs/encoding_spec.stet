// How an encoding grows by a block, and why a call has only one.

part of encoding_spec

pub proof fn one_more_block(before: [u8], blocks: [u8], start: State, samples: [i16], number: Int) {
  require has_encoded(before, start, samples, number), 496 * number < samples.size
  require 256 * number + 256 <= blocks.size, blocks[..256 * number] == before[..256 * number]
  require encodes(
    page_of(blocks, number),
    state_after(before, start, number),
    part_of(samples, number),
  )

  claim has_encoded(blocks, start, samples, number + 1)
}

pub proof fn only_one_encoding(a: [u8], b: [u8], start: State, samples: [i16], count: Int) {
  require has_encoded(a, start, samples, count), has_encoded(b, start, samples, count)

  claim a[..256 * count] == b[..256 * count]

  if count > 0 {
    only_one_encoding(a, b, start, samples, count - 1)
    last = count - 1
    block.only_one_block_encodes(
      page_of(a, last),
      page_of(b, last),
      state_after(a, start, last),
      part_of(samples, last),
    )
  }
}
