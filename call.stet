// A call is one sound, stored as a row of blocks. Every block but the last is full.

must not panic

import ./adpcm
import ./block { BadBlock, Header, block_size, samples_per_block }

// Says which of a call's blocks was refused, counting from 0.
pub data BadCall { block: Size, reason: BadBlock }

BadCall is Shown {
  fn text(self) -> Text { "block {@block}: {@reason}" }
}

// A call as the encoder made it.
pub type Encoded {
  pub readonly blocks: List<u8>,
  pub readonly reconstructed: List<i16>,  // These are the samples that the decoder will produce.
}

pub fn Encoded.of(samples: [i16]) -> Encoded {
  var blocks = List<u8>(), reconstructed = copy samples, state = adpcm.silence
  for number in 0..blocks_for(samples.size) {
    start = number * samples_per_block
    end = min(start + samples_per_block, samples.size)
    blocks.extend(block.encode(edit state, edit reconstructed[start..end]))
  }

  Encoded { blocks, reconstructed }
}

pub fn Encoded.call(self) -> Call { Call.new(@blocks, @reconstructed.size) }

// A call that can be played. It borrows its blocks, and checks each one as it's decoded.
pub type Call { blocks: [u8], pub readonly sample_count: Size }

// Knowing the call's length lets it notice blocks that are missing altogether.
pub fn Call.new(blocks: [u8], sample_count: Size) -> Call { Call { blocks, sample_count } }

pub fn Call.block_count(self) -> Size { blocks_for(@sample_count) }

// Decodes one block into the start of `out`, and returns how many samples it had. They belong at
// `number * samples_per_block` in the call. If it fails, `out` is untouched.
pub fn Call.decode_block(self, number: Size, edit out: [i16]) -> Size fails BadCall {
  require number < @block_count(), out.size >= samples_per_block

  claim never allocates

  header = @header(number)
  block.play(header, @blocks[number * block_size..], edit out[..header.count])
  header.count
}

// Decodes the whole call into the start of `out`. If it fails, `out` is untouched.
pub fn Call.decode(self, edit out: [i16]) fails BadCall {
  require out.size >= @sample_count

  claim never allocates

  for number in 0..@block_count() { _ = @header(number) }
  for number in 0..@block_count() {
    header = @header(number)
    start = number * samples_per_block
    block.play(header, @blocks[number * block_size..], edit out[start..start + header.count])
  }
}

// A header is also impossible if its count doesn't fit the block's place in the call.
fn Call.header(self, number: Size) -> Header fails BadCall {
  require number < @block_count()

  start = number * block_size
  if start > @blocks.size { fail BadCall { block: number, reason: :truncated } }
  header = Header.read(@blocks[start..]) catch reason { fail BadCall { block: number, reason } }
  if header.count != min(@sample_count - number * samples_per_block, samples_per_block) {
    fail BadCall { block: number, reason: :impossible_header }
  }

  header
}

pub fn blocks_for(sample_count: Size) -> Size { sample_count.ceil_div(samples_per_block) }
