// Encodes one call. encoding_spec.stet says which blocks it must give, and call.stet plays them.

part proofs/encoded

must not panic

import ./block { block_size, blocks_for, has_possible_header, page_of, samples_per_block, state_at }
import ./call { Call, block_plays_its_part, holds_sound, only_one_sound }
import ./encoding_spec {
  carries_on, has_encoded, is_encoding, only_one_encoding, played_through, state_after,
}
import ./opening
import ./stretches

// A call as the encoder made it.
pub type Encoded {
  pub readonly blocks: List<u8>,
  pub readonly reconstructed: List<i16>,  // These are the samples that the decoder will produce.
}
  claim @blocks.size == blocks_for(@reconstructed.size) * block_size
  claim holds_sound(@blocks, @reconstructed)
  claim carries_on(@blocks)

pub fn Encoded.of(samples: [i16]) -> Encoded {
  claim result.reconstructed.size == samples.size
  claim is_encoding(result.blocks, opening.state_for(samples), samples)
  claim same as Encoded.in_sequence

  var blocks = List.filled(blocks_for(samples.size) * block_size, u8(0))
  var reconstructed = List.filled(samples.size, i16(0))
  start = opening.state_for(samples)
  stretches.encode(start, samples, edit blocks, edit reconstructed)
  spec plain = Encoded.in_sequence(samples)
  proof only_one_encoding(blocks, plain.blocks, start, samples, blocks_for(samples.size))
  proof only_one_sound(blocks, reconstructed, plain.reconstructed)
  Encoded { blocks, reconstructed }
}

// The plain version of `of`, which says what stretches.stet has to do.
fn Encoded.in_sequence(samples: [i16]) -> Encoded {
  claim result.reconstructed.size == samples.size
  claim is_encoding(result.blocks, opening.state_for(samples), samples)

  var blocks = List<u8>(), reconstructed = copy samples, state = opening.state_for(samples)
  for number in 0..blocks_for(samples.size) {
    // Encoding a block disturbs none of those before it.
    invariant blocks.size == 256 * number and reconstructed.size == samples.size
    invariant every done in 0..number { block_plays_its_part(blocks, done, reconstructed) }
    invariant has_encoded(blocks, opening.state_for(samples), samples, number)
      and state == state_after(blocks, opening.state_for(samples), number)
    invariant every at in 496 * number..samples.size { reconstructed[at] == samples[at] }

    start = number * samples_per_block
    end = min(start + samples_per_block, samples.size)
    blocks.extend(block.encode(edit state, edit reconstructed[start..end]))
  }

  Encoded { blocks, reconstructed }
}

pub fn Encoded.call(self) -> Call { Call.new(@blocks, @reconstructed.size) }
