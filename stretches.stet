// Encodes one call on several cores, and gets exactly the bytes that one core would.
//
// A block starts in the state that the block before it ends in, so each stretch of blocks but the
// first has to start from a guess. It's then encoded again from its true state. Two encoders that
// follow the same sound usually fall into step within a few blocks, and from there on the first try
// is already right.

part proofs/stretches

must not panic

import parallel
import ./adpcm { State }
import ./block {
  Header, block_size, encodes, end_of, has_possible_header, page_of, samples_per_block, sound_of,
  start_of,
}
import ./call { holds_sound }
import ./coder
import ./encoding_spec { is_encoding, part_of, state_after }

// More stretches than this, or shorter ones, spend more in being redone than they save.
const most_stretches = 4
const fewest_blocks = 12

// Fills in a call's blocks, which must be blank, and the samples that they'll decode to.
pub fn encode(start: State, samples: [i16], edit blocks: [u8], edit heard: [i16]) {
  require heard.size == samples.size
  require blocks.size == samples.size.ceil_div(samples_per_block) * block_size
  proved require is_blank(blocks)

  claim is_encoding(blocks, start, samples) and holds_sound(blocks, heard)

  block_count = blocks.size / block_size
  if block_count < 2 * fewest_blocks {
    _ = encode_from(start, samples, edit blocks, edit heard)
    return
  }

  length = max(block_count.ceil_div(most_stretches), fewest_blocks)
  count = block_count.ceil_div(length)
  (sample_count, byte_count) = (length * samples_per_block, length * block_size)
  var ends = [adpcm.silence; most_stretches]
  for k in 0..count { ends[k] = guess_after(samples.chunk_up_to(k, sample_count)) }

  spec cut = Cut { samples, length, count }

  // The first round starts from the guesses, and the second from where the first one ended.
  for _round in 0..2 {
    // However bad its guess was, a stretch is a true encoding from that state, and its end is
    // known.
    invariant every k in 0..count {
      if _round == 0 { is_blank(cut.blocks(blocks, k)) } else { cut.has(blocks, heard, k, ends[k]) }
    }

    invariant _round == 0 or first_state(cut.blocks(blocks, 0)) == start

    before = copy ends
    parallel.each_index(count, k => {
      invariant every j in 0..k { cut.has(blocks, heard, j, ends[j]) }
      invariant every j in k..count {
        if _round == 0 {
          is_blank(cut.blocks(blocks, j))
        } else {
          cut.has(blocks, heard, j, before[j])
        }
      }

      invariant k == 0 or first_state(cut.blocks(blocks, 0)) == start

      ends[k] = encode_from(
        if k == 0 { start } else { before[k - 1] },
        samples.chunk_up_to(k, sample_count),
        edit blocks.chunk_up_to(k, byte_count),
        edit heard.chunk_up_to(k, sample_count),
      ) else before[k]
    })
  }

  // If a stretch never fell into step, its end has moved again. Going in order settles that.
  for k in 1..count {
    invariant every j in 0..count { cut.has(blocks, heard, j, ends[j]) }

    // Those before this one start from their true states.
    invariant every j in 0..k {
      first_state(cut.blocks(blocks, j)) == if j == 0 { start } else { ends[j - 1] }
    }

    ends[k] = encode_from(
      ends[k - 1],
      samples.chunk_up_to(k, sample_count),
      edit blocks.chunk_up_to(k, byte_count),
      edit heard.chunk_up_to(k, sample_count),
    ) else ends[k]
  }

  proof stretches_join(cut, blocks, heard, ends)
  proof stretch_is_an_encoding(blocks, heard, samples, start)
}

fn guess_after(samples: [i16]) -> State {
  [.., earlier, latest] = samples else return adpcm.silence
  State { latest, earlier, step: 0 }
}

// Encodes a stretch, and returns the state that it ends in. It stops and returns none at a block
// that's been encoded from the same state before, since that one and the rest would be unchanged.
fn encode_from(start: State, samples: [i16], edit blocks: [u8], edit heard: [i16]) -> State? {
  require heard.size == samples.size
  require blocks.size == samples.size.ceil_div(samples_per_block) * block_size

  // That's only sound if the blocks are blank, or are all there from an earlier try.
  spec was_stretch = is_stretch(old blocks, old heard, samples)

  claim if is_blank(old blocks) or was_stretch {
    is_stretch(blocks, heard, samples)
      and (blocks.size == 0 or first_state(blocks) == start)
      and if result is some(end) {
        blocks.size == 0 or end == last_state(blocks)
      } else {
        not is_blank(old blocks) and last_state(blocks) == last_state(old blocks)
      }
  }

  var state = start
  for number in 0..blocks.size / block_size {
    invariant state == state_after(blocks, start, number)
    invariant every done in 0..number {
      is_done(blocks, heard, samples, done)
        and start_of(page_of(blocks, done)) == state_after(blocks, start, done)
    }

    invariant every left in number..blocks.size / 256 {
      page_of(blocks, left) == page_of(old blocks, left)
        and part_of(heard, left) == part_of(old heard, left)
    }

    edit page = blocks.chunk(number, block_size)
    if starts_in(page, state) { return none }
    edit part = heard.chunk_up_to(number, samples_per_block)
    part.copy_from(samples.chunk_up_to(number, samples_per_block))
    page.copy_from(coder.encode(edit state, edit part))
  }

  state
}

// A blank page has no header, so it starts in no state.
fn starts_in(page: [u8], state: State) -> Bool {
  claim result == (has_possible_header(page) and start_of(page) == state)

  header = Header.read(page) catch _ { return false }
  header.start == state
}

spec fn is_blank(blocks: [u8]) -> Bool {
  every byte in blocks { byte == 0 }
}
