// What follows from a block's being the one that encodes some samples.

part of block

pub proof fn decoder_follows_encoder(block: [u8], start: State, samples: [i16], count: Int) {
  require encodes(block, start, samples), 0 <= count <= samples.size

  claim every i in 0..=count {
    state_at(block, i) == encoder_at(start, block[2], samples, i)
  }

  if count > 0 { decoder_follows_encoder(block, start, samples, count - 1) }
}

pub proof fn only_one_block_encodes(a: [u8], b: [u8], start: State, samples: [i16]) {
  require encodes(a, start, samples), encodes(b, start, samples)

  claim a == b

  prove every at in 8..256 { a[at] == b[at] } by {
    prove code_at(a, 2 * (at - 8)) == code_at(b, 2 * (at - 8))
    prove code_at(a, 2 * (at - 8) + 1) == code_at(b, 2 * (at - 8) + 1)
  }
}
