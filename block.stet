// A block is 256 bytes, the size of a page of flash memory, and needs nothing else to be decoded:
//
//   bytes 0, 1   how many samples it has, from 1 to 496
//   byte 2       its predictor's place in the table, from 0 to 15
//   byte 3       its first step's place in the table, from 0 to 103
//   bytes 4, 5   the sample before its first
//   bytes 6, 7   the sample before that
//   the rest     a code for each sample, in the low half of a byte and then the high half, and
//                then zeros
//
// Numbers are little-endian. A page of zeros and an erased page of 0xff both have impossible
// headers.

must not panic

import ./adpcm { Code, PredictorIndex, State, StepIndex, predictor_count, predictors }

pub const block_size = 256
pub const header_size = 8
pub const samples_per_block = 2 * (block_size - header_size)

pub type SampleCount = Int where 1 <= it <= samples_per_block
pub data Header { count: SampleCount, predictor: PredictorIndex, start: State }

pub type BadBlock = truncated | impossible_header

BadBlock is Shown {
  fn text(self) -> Text {
    match self {
      :truncated => "the block is cut short"
      :impossible_header => "the block's header is impossible"
    }
  }
}

// Reads the header of the block that `bytes` begins with, if the whole block is there.
pub fn Header.read(bytes: [u8]) -> Header fails BadBlock {
  if bytes.size < block_size { fail :truncated }
  count = SampleCount.of(bytes.load_le16(0)) else fail :impossible_header
  predictor = PredictorIndex.of(bytes[2]) else fail :impossible_header
  step = StepIndex.of(bytes[3]) else fail :impossible_header
  start = State {
    latest: i16.wrap(bytes.load_le16(4)),
    earlier: i16.wrap(bytes.load_le16(6)),
    step,
  }

  Header { count, predictor, start }
}

fn Header.write(self, edit block: [u8]) {
  require block.size == block_size

  block.store_le16(0, u16(@count))
  block[2] = u8(@predictor)
  block[3] = u8(@start.step)
  block.store_le16(4, u16.wrap(@start.latest))
  block.store_le16(6, u16.wrap(@start.earlier))
}

// Decodes a block, whose header has been read, into exactly as many samples as it has.
pub fn play(header: Header, block: [u8], edit out: [i16]) {
  require block.size >= block_size, out.size == header.count

  predictor = predictors[header.predictor]
  var state = header.start
  for i in 0..out.size {
    state = state.after(predictor, code_at(block, i))
    out[i] = state.latest
  }
}

fn code_at(block: [u8], i: Size) -> Code {
  require block.size >= block_size, i < samples_per_block

  byte = block[header_size + i / 2]
  if i % 2 == 0 { byte % 16 } else { byte / 16 }
}

// Encodes one block, and replaces each sample with what the decoder will make of it. The state is
// where the block before left off, and it's moved on to the end of this one.
pub fn encode(edit state: State, edit samples: [i16]) -> [u8; block_size] {
  require 1 <= samples.size <= samples_per_block

  header = Header { count: samples.size, predictor: best_predictor(samples), start: state }
  predictor = predictors[header.predictor]
  var codes: [Code; samples_per_block] = [0; samples_per_block]
  for i in 0..samples.size {
    codes[i] = state.code_for(predictor, samples[i])
    state = state.after(predictor, codes[i])
    samples[i] = state.latest
  }

  var block = [u8(0); block_size]
  header.write(edit block)
  for i in 0..samples_per_block / 2 {
    block[header_size + i] = u8(codes[2 * i] + 16 * codes[2 * i + 1])
  }

  block
}

// Returns the predictor that would miss the samples by the least.
simd fn best_predictor(samples: [i16]) -> PredictorIndex {
  require samples.size <= samples_per_block

  var best: PredictorIndex = 0, least_error = Int.max_value()
  for index in 0..predictor_count {
    predictor = predictors[index]
    var error = 0
    for i in 2..samples.size {
      error += (samples[i] - predictor.predict(samples[i - 1], samples[i - 2])).abs()
    }

    if error < least_error { (best, least_error) = (index, error) }
  }

  best
}
