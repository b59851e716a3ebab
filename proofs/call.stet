// How a call's samples, taken one at a time, go with its blocks.

part of call

proof fn block_is_heard(blocks: [u8], number: Int, out: [i16]) {
  require is_playable(blocks, number, out.size)

  claim has_block(out, blocks, number) == holds_block(blocks, number, out)

  prove every at in 496 * number..min(496 * number + 496, out.size) {
    heard_at(blocks, at) == sound_of(page_of(blocks, number))[at - 496 * number]
  } by {
    unfold heard_at(blocks, at)
  }
}
