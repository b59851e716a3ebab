// Encodes one block as fast as its samples can follow each other. `block.encode` is the plain
// version.
//
// Each code waits for the one before it, so as much as possible is looked up by that code's key:
// the next step's reciprocal, which saves a division, and the code's pull on the next prediction.

part proofs/coder

must not panic

import ./adpcm {
  Nibble, PredictorIndex, Sample, State, moves, predictor_count, predictors, step_count, steps,
  weight_bits,
}
import ./block {
  Header, block_size, chosen_code, encoder_at, encodes, end_of, header_size, samples_per_block,
  sound_of,
}
import ./fit
import ./keys { corrections, key_count }

// A byte for each of a block's codes.
type Codes = [Nibble; samples_per_block]

// Encodes one block, and replaces each sample with what the decoder will make of it. The state is
// where the block before left off, and it's moved on to the end of this one.
pub simd fn encode(edit state: State, edit samples: [i16]) -> [u8; block_size] {
  require 1 <= samples.size <= samples_per_block

  claim encodes(result, old state, old samples)
  claim samples == sound_of(result) and state == end_of(result)
  claim same as block.encode

  var header = Header { count: samples.size, predictor: 0, start: state }
  var codes: Codes = [0; samples_per_block]
  if state == adpcm.silence and is_all_zero(samples) {
    proof silence_is_kept(samples, samples.size)
    codes[..samples.size].fill(adpcm.silent_code)
  } else {
    header.predictor = fit.best_predictor(state, samples)
    encode_samples(header.predictor, edit state, edit samples, edit codes)
  }

  spec job = Job { start: header.start, index: header.predictor, sound: old samples }
  prove job.is_at(samples.size, state, samples, codes)

  var page = [u8(0); block_size]
  header.write(edit page)
  for i in 0..samples_per_block / 2 { page[header_size + i] = codes[2 * i] + 16 * codes[2 * i + 1] }

  proof block.decoder_follows_encoder(page, header.start, old samples, samples.size)

  // No other block fits the model, so this is the one that the plain encoder writes.
  prove every other: [u8; 256] {
    if encodes(other, old state, old samples) { other == page }
  } by {
    block.only_one_block_encodes(other, page, old state, old samples)
  }

  page
}

inline fn is_all_zero(samples: [i16]) -> Bool {
  claim if result {
    every sample in samples { sample == 0 }
  }

  var any: i16 = 0
  for sample in samples { any |= sample }
  any == 0
}

inline fn encode_samples(
  index: PredictorIndex,
  edit state: State,
  edit samples: [i16],
  edit codes: Codes,
) {
  require samples.size <= samples_per_block
  proved require every code in codes { code == 0 }

  spec job = Job { start: old state, index, sound: old samples }

  claim job.is_at(samples.size, state, samples, codes)

  var at: Size = 0
  while at < samples.size {
    invariant job.is_at(at, state, samples, codes)
    decreases samples.size - at

    at = encode_run(index, at, edit state, edit samples, edit codes, proof_only(job))
    if at == samples.size { break }

    // This sample is beyond the codes' reach or has to be clipped, so it's done the plain way.
    code = state.code_for(predictors[index], samples[at])
    state = state.after(predictors[index], code)
    (codes[at], samples[at]) = (u8(code), state.latest)
    at += 1
  }
}

// Encodes samples until one would need a clamp, and returns its place. Clamps would make every
// sample wait for them, and fewer than one in a hundred needs any.
inline fn encode_run(
  index: PredictorIndex,
  from: Size,
  edit state: State,
  edit samples: [i16],
  edit codes: Codes,
  _job: ProofOnly<Job>,
) -> Size {
  require from <= samples.size <= samples_per_block
  proved require _job.index == index and _job.sound.size == samples.size

  // This calls `State.after`, by way of `is_at`, so as a `proved require` it would stop a maker's
  // release. The top of picturebook.stet says why.
  spec is_on_track = _job.is_at(from, old state, old samples, old codes)

  claim from <= result <= samples.size
  claim if is_on_track { _job.is_at(result, state, samples, codes) }

  predictor = predictors[index]
  pulls = tables.pulls[index][..]
  var at = from, latest: Sample = state.latest
  var first_key: FirstKey = u16(16 * state.step), scale = tables.scales[state.step]

  // A prediction's weighted sum is `known + pull`, and only the pull waits for the latest code.
  var known = predictor.earlier * state.earlier + predictor.latest * latest, pull: Pull = 0
  while at < samples.size {
    spec now = _job.state_at(at)

    invariant if is_on_track {
      _job.is_at(at, now, samples, codes)
        and latest == now.latest
        and first_key == 16 * now.step
        and scale == tables.scales[now.step]
        and known + pull == predictor.latest * now.latest + predictor.earlier * now.earlier
    }

    decreases samples.size - at

    // The prediction is rounded down, so this is rounded up.
    sample = Int(samples[at])
    difference = ((sample << weight_bits) + 63 - pull - known) >> weight_bits
    key = key_for(difference, scale, first_key)
    code = key - first_key
    if not (0 <= code < 16) { break }
    prediction = sample - difference
    heard = Sample.of(prediction + corrections[key]) else break
    proof if is_on_track {
      prove prediction == predictor.predict(now.latest, now.earlier)
      key_is_exact(difference, now.step)
      prove code == now.code_for(predictor, samples[at])
      tables_follow_the_key(index, now.step, code)
      prove _job.state_at(at + 1) == now.after(predictor, code)
    }

    (codes[at], samples[at]) = (u8(code), i16(heard))

    known = predictor.earlier * latest + predictor.latest * prediction
    latest = heard
    (pull, scale, first_key) = (pulls[key], tables.next_scales[key], tables.next_first_keys[key])
    at += 1
  }

  if at > from {
    state.earlier = if at - from >= 2 { samples[at - 2] } else { state.latest }
    state.latest = samples[at - 1]
  }

  state.step = first_key / 16
  at
}

// A difference's code is `(8 * difference + 4) / step + 8`, if that's from 0 to 15. This works it
// out in fixed point, and adds the key of the step's first code.
inline fn key_for(difference: Int, scale: u32, first_key: FirstKey) -> Int {
  require -(1 << 22) <= difference <= 1 << 22

  (difference * scale + tables.offsets[first_key]) >> point
}

const point = 31

// Rounding a scale down is an error of less than 61,441 for a difference that's in reach, and no
// quotient falls short of a whole number by less than 139,810. So with this added, all are exact.
const nudge = 65_536

type FirstKey = u16 where it <= key_count - 16
type Offset = Int where 0 <= it <= 1 << 48

// A correction times the weight of the latest sample.
type Pull = i32 where -(1 << 23) <= it <= 1 << 23

type Tables {
  scales: [u32; step_count] = [0; step_count],
  offsets: [Offset; key_count] = [0; key_count],  // Only a step's first key has one.
  next_scales: [u32; key_count] = [0; key_count],
  next_first_keys: [FirstKey; key_count] = [0; key_count],
  pulls: [[Pull; key_count]; predictor_count] = [[0; key_count]; predictor_count],
}
  claim every key in 0..key_count { @has_key(key) }

const tables = make_tables()

fn make_tables() -> Tables {
  var made = Tables {}
  for step in 0..step_count {
    scale = u32((8 << point) / steps[step])
    made.scales[step] = scale
    made.offsets[16 * step] = ((16 * step + 8) << point) + scale / 2 + nudge
  }

  for key in 0..key_count {
    next = (key / 16 + moves[key % 16]).clamp(0, step_count - 1)
    made.next_scales[key] = made.scales[next]
    made.next_first_keys[key] = u16(16 * next)
    for index, predictor in predictors {
      made.pulls[index][key] = i32(predictor.latest * corrections[key])
    }
  }

  made
}
