// A block is 256 bytes, the size of a page of flash memory, and needs nothing else to be decoded:
//
//   bytes 0, 1   how many samples it has, from 1 to 496
//   byte 2       its predictor's place in the table, from 0 to 15
//   byte 3       its first step's place in the table, from 0 to 103
//   bytes 4, 5   the sample before its first
//   bytes 6, 7   the sample before that
//   the rest     a code for each sample, in the low half of a byte and then the high half, and
//                then zeros
//
// Numbers are little-endian. A page of zeros and an erased page of 0xff both have impossible
// headers.
//
// A block is silent if it plays only zeros. A rest is the plainest kind of silent block: it starts
// in silence, and has only the code that adds nothing.

part proofs/block

must not panic

import ./adpcm { Code, PredictorIndex, State, StepIndex, predictor_count, predictors }

pub const block_size = 256
pub const header_size = 8
pub const samples_per_block = 2 * (block_size - header_size)

const silent_codes: u8 = 0x11 * adpcm.silent_code

pub type SampleCount = Int where 1 <= it <= samples_per_block
pub data Header { count: SampleCount, predictor: PredictorIndex, start: State }

pub fn blocks_for(sample_count: Size) -> Size { sample_count.ceil_div(samples_per_block) }

pub type BadBlock = truncated | impossible_header

BadBlock is Shown {
  fn text(self) -> Text {
    match self {
      :truncated => "the block is cut short"
      :impossible_header => "the block's header is impossible"
    }
  }
}

// Reads the header of the block that `bytes` begins with, if the whole block is there.
pub fn Header.read(bytes: [u8]) -> Header fails BadBlock {
  claim if bytes.size < 256 {
    fails :truncated
  } else if has_possible_header(bytes) {
    succeeds
  } else {
    fails :impossible_header
  }

  claim if succeeds { result.is_header_of(bytes) }

  if bytes.size < block_size { fail :truncated }
  count = SampleCount.of(bytes.load_le16(0)) else fail :impossible_header
  predictor = PredictorIndex.of(bytes[2]) else fail :impossible_header
  step = StepIndex.of(bytes[3]) else fail :impossible_header
  start = State {
    latest: i16.wrap(bytes.load_le16(4)),
    earlier: i16.wrap(bytes.load_le16(6)),
    step,
  }

  Header { count, predictor, start }
}

pub fn Header.write(self, edit block: [u8]) {
  require block.size == block_size

  claim has_possible_header(block) and @is_header_of(block)

  block.store_le16(0, u16(@count))
  block[2] = u8(@predictor)
  block[3] = u8(@start.step)
  block.store_le16(4, u16.wrap(@start.latest))
  block.store_le16(6, u16.wrap(@start.earlier))
}

// Decodes a block, whose header has been read, into exactly as many samples as it has. This is the
// plain version, which says what single.stet and lanes.stet have to do.
pub fn play(header: Header, page: [u8], edit out: [i16]) {
  require page.size == block_size, out.size == header.count
  proved require has_possible_header(page) and header.is_header_of(page)

  claim out == sound_of(page)

  predictor = predictors[header.predictor]
  var state = header.start
  for i in 0..out.size {
    invariant state == state_at(page, i)

    state = state.after(predictor, code_at(page, i))
    out[i] = state.latest
  }
}

// Whether a block is a rest, which can be told from its bytes without playing it.
pub inline fn is_rest(header: Header, page: [u8]) -> Bool {
  require page.size == block_size

  claim if result {
    header.start == adpcm.silence and every at in 8..256 { page[at] == 0x88 }
  }

  if header.start != adpcm.silence { return false }
  var differences = [u8(0); 64]
  for row, at in [header_size, 64, 128, 192] {
    invariant every done in 0..row {
      every k in 0..64 { differences[k] != 0 or page[max(64 * done, 8) + k] == 0x88 }
    }

    for k in 0..64 { differences[k] |= page[at + k] ^ silent_codes }
  }

  var any: u8 = 0
  for k in 0..64 {
    invariant every done in 0..k { any != 0 or differences[done] == 0 }

    any |= differences[k]
  }

  any == 0
}

// Whether a block can be played, and all of its samples are zero. Unlike `is_rest`, this finds
// every silent block, even one that's short or that starts from the end of a sound.
pub fn is_silent(page: [u8]) -> Bool {
  require page.size == block_size

  claim result == has_silent_sound(page)

  header = Header.read(page) catch _ { return false }
  var state = header.start
  for i in 0..header.count {
    invariant state == state_at(page, i)
    invariant every done in 0..i { sound_of(page)[done] == 0 }

    state = state.after(predictors[header.predictor], code_at(page, i))
    prove sound_of(page)[i] == state.latest
    if state.latest != 0 { return false }
  }

  true
}

pub fn code_at(block: [u8], i: Size) -> Code {
  require block.size >= block_size, i < samples_per_block

  byte = block[header_size + i / 2]
  if i % 2 == 0 { byte % 16 } else { byte / 16 }
}

// Encodes one block, and replaces each sample with what the decoder will make of it. The state is
// where the block before left off, and it's moved on to the end of this one. This is the plain
// version, which says what coder.stet has to do.
pub fn encode(edit state: State, edit samples: [i16]) -> [u8; block_size] {
  require 1 <= samples.size <= samples_per_block

  claim encodes(result, old state, old samples)
  claim has_possible_header(result) and samples == sound_of(result)

  // Restarting from the header puts the decoder just where the block before left it.
  claim state_at(result, 0) == old state and state == end_of(result)

  header = Header { count: samples.size, predictor: best_predictor(state, samples), start: state }
  predictor = predictors[header.predictor]
  var codes: [Code; samples_per_block] = [0; samples_per_block]
  for i in 0..samples.size {
    invariant state == encoder_at(header.start, header.predictor, old samples, i)
    invariant every at in 0..496 {
      codes[at]
        == if at < i { chosen_code(header.start, header.predictor, old samples, at) } else { 0 }
    }

    invariant every at in 0..samples.size {
      samples[at]
        == if at < i {
          encoder_at(header.start, header.predictor, old samples, at + 1).latest
        } else {
          (old samples)[at]
        }
    }

    codes[i] = state.code_for(predictor, samples[i])
    state = state.after(predictor, codes[i])
    samples[i] = state.latest
  }

  var block = [u8(0); block_size]
  header.write(edit block)
  for i in 0..samples_per_block / 2 {
    block[header_size + i] = u8(codes[2 * i] + 16 * codes[2 * i + 1])
  }

  proof decoder_follows_encoder(block, header.start, old samples, samples.size)
  block
}

// Returns the predictor that would miss a block's samples by the least, by trying them all.
pub simd fn best_predictor(start: State, samples: [i16]) -> PredictorIndex {
  require samples.size <= samples_per_block

  claim is_best(result, start, samples)

  var best: PredictorIndex = 0, least_error = Int.max_value()
  for index in 0..predictor_count {
    invariant if index == 0 {
      least_error == Int.max_value()
    } else {
      best < index and least_error == error_of(best, start, samples, samples.size)
    }

    predictor = predictors[index]
    var error = error_of_first_two(index, start, samples)
    for i in 2..samples.size {
      invariant error == error_of(index, start, samples, min(i, samples.size))

      error += (samples[i] - predictor.predict(samples[i - 1], samples[i - 2])).abs()
    }

    if error < least_error { (best, least_error) = (index, error) }
  }

  best
}

// How far a predictor misses a block's first two samples by. Those are predicted from the state
// that it starts in, and they may be all that a call's last block has.
pub inline fn error_of_first_two(index: PredictorIndex, start: State, samples: [i16]) -> Int {
  claim result == error_of(index, start, samples, min(samples.size, 2))

  predictor = predictors[index]
  var error = 0
  if samples.size >= 1 {
    error += (samples[0] - predictor.predict(start.latest, start.earlier)).abs()
  }

  if samples.size >= 2 {
    error += (samples[1] - predictor.predict(samples[0], start.latest)).abs()
  }

  error
}

// The rest of this file says what a block means, for the claims.

pub spec fn has_possible_header(bytes: [u8]) -> Bool {
  bytes.size >= 256 and 1 <= count_in(bytes) <= 496 and bytes[2] < 16 and bytes[3] < 104
}

pub spec fn count_in(bytes: [u8]) -> Int {
  require bytes.size >= 256

  Int(bytes[0]) + 256 * Int(bytes[1])
}

spec fn start_in(bytes: [u8]) -> State {
  require has_possible_header(bytes)

  State {
    latest: i16.wrap(Int(bytes[4]) + 256 * Int(bytes[5])),
    earlier: i16.wrap(Int(bytes[6]) + 256 * Int(bytes[7])),
    step: bytes[3],
  }
}

pub spec fn Header.is_header_of(self, bytes: [u8]) -> Bool {
  require has_possible_header(bytes)

  @count == count_in(bytes) and @predictor == bytes[2] and @start == start_in(bytes)
}

// The decoder's state once it has played a block's first few codes.
pub spec fn state_at(block: [u8], played: Int) -> State {
  require block.size == 256, has_possible_header(block), 0 <= played <= 496

  if played == 0 { return start_in(block) }
  state_at(block, played - 1).after(predictors[block[2]], code_at(block, played - 1))
}

// A block's samples, which depend on nothing but its own bytes.
pub spec fn sound_of(block: [u8]) -> [i16] {
  require block.size == 256, has_possible_header(block)

  claim result.size == count_in(block)

  range_list(0, count_in(block)).map(i => state_at(block, i + 1).latest)
}

// Whether a block has a sound, and every sample of that is zero. `is_silent` has to agree.
pub spec fn has_silent_sound(block: [u8]) -> Bool {
  require block.size == 256

  has_possible_header(block) and every i in 0..count_in(block) { sound_of(block)[i] == 0 }
}

// A byte of the rest that plays this many zeros.
pub spec fn rest_byte(count: Int, at: Int) -> u8 {
  require 1 <= count <= 496

  if at == 0 {
    u8(count % 256)
  } else if at == 1 {
    u8(count / 256)
  } else if at < 8 {
    0
  } else {
    0x88
  }
}

// The states that a block starts and ends in. One that can't be played has only silence.
pub spec fn start_of(block: [u8]) -> State {
  if has_possible_header(block) { start_in(block) } else { adpcm.silence }
}

pub spec fn end_of(block: [u8]) -> State {
  opaque

  if block.size == 256 and has_possible_header(block) {
    state_at(block, count_in(block))
  } else {
    adpcm.silence
  }
}

pub spec fn page_of(blocks: [u8], number: Int) -> [u8] {
  require 0 <= number, 256 * number + 256 <= blocks.size

  blocks[256 * number..256 * number + 256]
}

// The sample at a place in a row of blocks, or 0 if its block can't be played.
pub spec fn heard_at(blocks: [u8], at: Int) -> i16 {
  opaque

  number = at / 496
  if at < 0 or 256 * number + 256 > blocks.size { return 0 }
  page = page_of(blocks, number)
  if has_possible_header(page) { state_at(page, at % 496 + 1).latest } else { 0 }
}

// One of a block's samples, or one of the two before it.
spec fn known_at(start: State, samples: [i16], at: Int) -> i16 {
  require -2 <= at < samples.size

  if at == -2 { start.earlier } else if at == -1 { start.latest } else { samples[at] }
}

// How far a predictor misses a block's first few samples by, in all.
pub spec fn error_of(index: PredictorIndex, start: State, samples: [i16], count: Int) -> Int {
  require count <= samples.size

  claim 0 <= result <= 163_840 * max(count, 0)

  if count <= 0 { return 0 }
  i = count - 1
  guess =
    predictors[index].predict(known_at(start, samples, i - 1), known_at(start, samples, i - 2))
  error_of(index, start, samples, i) + (samples[i] - guess).abs()
}

// Orders predictors by their error, and those that tie by their place in the table.
pub spec fn rank(index: PredictorIndex, start: State, samples: [i16]) -> Int {
  16 * error_of(index, start, samples, samples.size) + index
}

pub spec fn is_best(index: PredictorIndex, start: State, samples: [i16]) -> Bool {
  every other in 0..16 { rank(index, start, samples) <= rank(other, start, samples) }
}

// The encoder's state once it has taken a block's first few samples.
pub spec fn encoder_at(start: State, index: PredictorIndex, samples: [i16], taken: Int) -> State {
  require 0 <= taken <= samples.size

  if taken == 0 { return start }
  before = encoder_at(start, index, samples, taken - 1)
  before.after(predictors[index], before.code_for(predictors[index], samples[taken - 1]))
}

// The code that comes nearest to a sample, or 0 in the padding.
pub spec fn chosen_code(start: State, index: PredictorIndex, samples: [i16], at: Int) -> Code {
  require 0 <= at

  if at >= samples.size { return 0 }
  encoder_at(start, index, samples, at).code_for(predictors[index], samples[at])
}

// Whether this is the block for some samples, from a state. That decides every byte of it.
pub spec fn encodes(block: [u8], start: State, samples: [i16]) -> Bool {
  opaque

  claim if result {
    block.size == 256
      and has_possible_header(block)
      and count_in(block) == samples.size
      and start_of(block) == start
  }

  block.size == 256
    and has_possible_header(block)
    and count_in(block) == samples.size
    and start_in(block) == start
    and is_best(block[2], start, samples)
    and every at in 0..496 {
      code_at(block, at) == chosen_code(start, block[2], samples, at)
    }
}
