// A call is one sound, stored as a row of blocks. Every block but the last is full.

must not panic

import ./adpcm
import ./block { BadBlock, Header, block_size, samples_per_block }
import ./lanes { group_size }

// Says which of a call's blocks was refused, counting from 0.
pub data BadCall { block: Size, reason: BadBlock }

BadCall is Shown {
  fn text(self) -> Text { "block {@block}: {@reason}" }
}

// A call as the encoder made it.
pub type Encoded {
  pub readonly blocks: List<u8>,
  pub readonly reconstructed: List<i16>,  // These are the samples that the decoder will produce.
}

pub fn Encoded.of(samples: [i16]) -> Encoded {
  var blocks = List<u8>(), reconstructed = copy samples, state = adpcm.silence
  for number in 0..blocks_for(samples.size) {
    start = number * samples_per_block
    end = min(start + samples_per_block, samples.size)
    blocks.extend(block.encode(edit state, edit reconstructed[start..end]))
  }

  Encoded { blocks, reconstructed }
}

pub fn Encoded.call(self) -> Call { Call.new(@blocks, @reconstructed.size) }

// A call that can be played. It borrows its blocks, and checks each one as it's decoded.
pub type Call { blocks: [u8], pub readonly sample_count: Size }

// Knowing the call's length lets it notice blocks that are missing altogether.
pub fn Call.new(blocks: [u8], sample_count: Size) -> Call { Call { blocks, sample_count } }

pub fn Call.block_count(self) -> Size { blocks_for(@sample_count) }

// Decodes one block into the start of `out`, and returns how many samples it had. They belong at
// `number * samples_per_block` in the call. If it fails, `out` is untouched.
pub fn Call.decode_block(self, number: Size, edit out: [i16]) -> Size fails BadCall {
  require number < @block_count(), out.size >= samples_per_block

  claim never allocates

  header = @header(number)
  block.play(header, @page(number), edit out[..header.count])
  header.count
}

// Decodes the whole call into the start of `out`. If it fails, `out` is untouched.
pub fn Call.decode(self, edit out: [i16]) fails BadCall {
  require out.size >= @sample_count

  claim never allocates
  tested claim same as Call.decode_in_sequence

  full_blocks = @sample_count / samples_per_block
  if full_blocks < group_size { return @decode_in_sequence(edit out) }

  @check_headers()

  // The last group is moved back to end at the last full block, which decodes a few of them twice.
  for next in 0..full_blocks by group_size {
    @play_group(min(next, full_blocks - group_size), edit out)
  }

  if full_blocks < @block_count() { @play_in_place(full_blocks, edit out) }
}

// The plain version of `decode`.
fn Call.decode_in_sequence(self, edit out: [i16]) fails BadCall {
  require out.size >= @sample_count

  @check_headers()
  for number in 0..@block_count() { @play_in_place(number, edit out) }
}

// Decodes a block into its own part of the whole call's samples.
fn Call.play_in_place(self, number: Size, edit out: [i16]) fails BadCall {
  require number < @block_count(), out.size >= @sample_count

  header = @header(number)
  start = number * samples_per_block
  block.play(header, @page(number), edit out[start..start + header.count])
}

// Does the same for a group of full blocks.
fn Call.play_group(self, first: Size, edit out: [i16]) fails BadCall {
  require (first + group_size) * samples_per_block <= @sample_count <= out.size

  end = first + group_size
  var headers = [@header(end - 1); group_size]
  for k in 0..group_size - 1 { headers[k] = @header(first + k) }
  blocks = @blocks[first * block_size..end * block_size]
  lanes.play(headers, blocks, edit out[first * samples_per_block..end * samples_per_block])
}

fn Call.check_headers(self) fails BadCall {
  for number in 0..@block_count() { _ = @header(number) }
}

fn Call.page(self, number: Size) -> [u8] {
  require (number + 1) * block_size <= @blocks.size

  @blocks[number * block_size..(number + 1) * block_size]
}

// A header is also impossible if its count doesn't fit the block's place in the call.
fn Call.header(self, number: Size) -> Header fails BadCall {
  require number < @block_count()

  start = number * block_size
  if start > @blocks.size { fail BadCall { block: number, reason: :truncated } }
  header = Header.read(@blocks[start..]) catch reason { fail BadCall { block: number, reason } }
  if header.count != min(@sample_count - number * samples_per_block, samples_per_block) {
    fail BadCall { block: number, reason: :impossible_header }
  }

  header
}

pub fn blocks_for(sample_count: Size) -> Size { sample_count.ceil_div(samples_per_block) }
