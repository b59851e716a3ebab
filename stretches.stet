// Encodes one call on several cores, and gets exactly the bytes that one core would.
//
// A block starts in the state that the block before it ends in, so each stretch of blocks but the
// first has to start from a guess. It's then encoded again from its true state. Two encoders that
// follow the same sound usually fall into step within a few blocks, and from there on the first try
// is already right.

must not panic

import parallel
import ./adpcm { State }
import ./block { Header, block_size, samples_per_block }
import ./coder

// More stretches than this, or shorter ones, spend more in being redone than they save.
const most_stretches = 4
const fewest_blocks = 12

// Fills in a call's blocks, which must be blank, and the samples that they'll decode to.
pub fn encode(samples: [i16], edit blocks: [u8], edit heard: [i16]) {
  require heard.size == samples.size
  require blocks.size == samples.size.ceil_div(samples_per_block) * block_size

  block_count = blocks.size / block_size
  if block_count < 2 * fewest_blocks {
    _ = encode_from(adpcm.silence, samples, edit blocks, edit heard)
    return
  }

  length = max(block_count.ceil_div(most_stretches), fewest_blocks)
  count = block_count.ceil_div(length)
  (sample_count, byte_count) = (length * samples_per_block, length * block_size)
  var ends = [adpcm.silence; most_stretches]
  for k in 0..count { ends[k] = guess_after(samples.chunk_up_to(k, sample_count)) }

  // The first round starts from the guesses, and the second from where the first one ended.
  for _ in 0..2 {
    before = copy ends
    parallel.each_index(count, k => {
      ends[k] = encode_from(
        if k == 0 { adpcm.silence } else { before[k - 1] },
        samples.chunk_up_to(k, sample_count),
        edit blocks.chunk_up_to(k, byte_count),
        edit heard.chunk_up_to(k, sample_count),
      ) else before[k]
    })
  }

  // If a stretch never fell into step, its end has moved again. Going in order settles that.
  for k in 1..count {
    ends[k] = encode_from(
      ends[k - 1],
      samples.chunk_up_to(k, sample_count),
      edit blocks.chunk_up_to(k, byte_count),
      edit heard.chunk_up_to(k, sample_count),
    ) else ends[k]
  }
}

fn guess_after(samples: [i16]) -> State {
  [.., earlier, latest] = samples else return adpcm.silence
  State { latest, earlier, step: 0 }
}

// Encodes a stretch, and returns the state that it ends in. It stops and returns none at a block
// that's been encoded from the same state before, since that one and the rest would be unchanged.
fn encode_from(start: State, samples: [i16], edit blocks: [u8], edit heard: [i16]) -> State? {
  require heard.size == samples.size
  require blocks.size == samples.size.ceil_div(samples_per_block) * block_size

  var state = start
  for number in 0..blocks.size / block_size {
    edit page = blocks.chunk(number, block_size)
    if starts_in(page, state) { return none }
    edit part = heard.chunk_up_to(number, samples_per_block)
    part.copy_from(samples.chunk_up_to(number, samples_per_block))
    page.copy_from(coder.encode(edit state, edit part))
  }

  state
}

// A blank page has no header, so it starts in no state.
fn starts_in(page: [u8], state: State) -> Bool {
  header = Header.read(page) catch _ { return false }
  header.start == state
}
