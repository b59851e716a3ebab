// Decodes one block as fast as its samples can follow each other. `block.play` is the plain
// version.
//
// Vectors work out all of the block's steps first, since those don't depend on its samples. That
// leaves each sample waiting for nothing but its prediction.

part proofs/single

must not panic

import ./adpcm { Predictor, Sample, clipped, predictors, weight_bits }
import ./block { Header, block_size, has_possible_header, samples_per_block, sound_of, state_at }
import ./keys { Correction, Keys, are_keys_of, codes_per_word, correction_at }

// Below this many samples, working out the steps first costs more than it saves.
const fewest_samples = 24

// Decodes a block, whose header has been read, into exactly as many samples as it has.
pub inline fn play(header: Header, page: [u8], edit out: [i16]) {
  require page.size == block_size, out.size == header.count
  proved require has_possible_header(page) and header.is_header_of(page)

  claim out == sound_of(page)

  if out.size < fewest_samples { return block.play(header, page, edit out) }
  play_by_keys(header, page, edit out)
}

simd fn play_by_keys(header: Header, page: [u8], edit out: [i16]) {
  require page.size == block_size, out.size == header.count
  proved require has_possible_header(page) and header.is_header_of(page)

  claim out == sound_of(page)

  if block.is_rest(header, page) {
    proof rest_is_silent(page, out.size)
    return out.fill(0)
  }

  all = keys.of(header.start.step, page)

  // The weights of the three lowest tones are so near 128 and -64 that they need no multiplication.
  done = match header.predictor {
    3 => play_low_tone(header, all, edit out, (latest, fall) => (fall - latest) >> 6)
    4 => play_low_tone(header, all, edit out, (latest, fall) => (fall - latest - latest) >> 5)
    5 => play_low_tone(header, all, edit out, (latest, fall) => (fall - latest - latest) >> 4)
    else => play_unclipped(header, all, edit out)
  }

  play_clipped(header, all, done, edit out)
  proof keys_give_the_sound(header, page, all, out, out.size)
}

// Plays whole words of codes until one has to be clipped, and returns how many samples they had.
// Clipping would take almost as long as the rest of a sample's work, and is seldom needed.
inline fn play_unclipped(header: Header, all: Keys, edit out: [i16]) -> Size {
  require out.size <= samples_per_block

  claim result <= out.size and is_played(header, all, out, result)

  predictor = predictors[header.predictor]
  var latest: Sample = header.start.latest, earlier: Sample = header.start.earlier
  words = out.size / codes_per_word
  for word in 0..words {
    invariant is_played(header, all, out, 8 * word)
    invariant latest == sample_at(header, out, 8 * word - 1)
      and earlier == sample_at(header, out, 8 * word - 2)

    for j in 0..codes_per_word {
      invariant is_played(header, all, out, 8 * word + j)
      invariant latest == sample_at(header, out, 8 * word + j - 1)
        and earlier == sample_at(header, out, 8 * word + j - 2)

      sample = corrected(predictor, latest, earlier, correction_at(all, word, j))
      out[word * codes_per_word + j] = i16.of(sample) else return word * codes_per_word
      (latest, earlier) = (sample, latest)
    }
  }

  words * codes_per_word
}

// Does the same for a prediction that continues the line through the last two samples, and then
// adds a `bend`. The fall is how far the latest sample is below the one before it.
inline fn play_low_tone(
  header: Header,
  all: Keys,
  edit out: [i16],
  bend: fn(Int, Int) -> Int,
) -> Size {
  require out.size <= samples_per_block

  // This calls `predict` and `bend`, so as a `proved require` it would stop a player's release. The
  // top of picturebook.stet says why.
  spec is_its_bend = every latest: i16 {
    every earlier: i16 {
      predictors[header.predictor].predict(latest, earlier)
        == 2 * Int(latest) - earlier + bend(latest, Int(earlier) - latest)
    }
  }

  claim result <= out.size
  claim if is_its_bend { is_played(header, all, out, result) }

  var latest: Int = header.start.latest, fall = Int(header.start.earlier) - header.start.latest
  words = out.size / codes_per_word
  for word in 0..words {
    invariant if is_its_bend { is_played(header, all, out, 8 * word) }

    for j in 0..codes_per_word {
      invariant if is_its_bend { is_played(header, all, out, 8 * word + j) }
      invariant latest == sample_at(header, out, 8 * word + j - 1)
        and latest + fall == sample_at(header, out, 8 * word + j - 2)

      turn = bend(latest, fall)
      straight = fall - correction_at(all, word, j)
      (latest, fall) = (latest - straight + turn, straight - turn)
      out[word * codes_per_word + j] = i16.of(latest) else return word * codes_per_word
    }
  }

  words * codes_per_word
}

// Plays the samples that follow those that are done, and clips them.
inline fn play_clipped(header: Header, all: Keys, done: Size, edit out: [i16]) {
  require done <= out.size <= samples_per_block

  // This calls `predict`, by way of `is_played`, so as a `proved require` it would stop a player's
  // release. The top of picturebook.stet says why.
  spec was_played = is_played(header, all, old out, done)

  claim if was_played { is_played(header, all, out, out.size) }

  predictor = predictors[header.predictor]
  var latest = header.start.latest, earlier = header.start.earlier
  if done >= 1 {
    (latest, earlier) = (out[done - 1], if done >= 2 { out[done - 2] } else { latest })
  }

  for i in done..out.size {
    invariant if was_played { is_played(header, all, out, i) }
    invariant latest == sample_at(header, out, i - 1) and earlier == sample_at(header, out, i - 2)

    correction = correction_at(all, i / codes_per_word, i % codes_per_word)
    (latest, earlier) = (clipped(corrected(predictor, latest, earlier, correction)), latest)
    out[i] = latest
  }
}

// The prediction plus the correction, in the order that waits least for the latest sample.
inline fn corrected(
  predictor: Predictor,
  latest: Sample,
  earlier: Sample,
  correction: Correction,
) -> Int {
  claim result == predictor.predict(i16(latest), i16(earlier)) + correction

  known = predictor.earlier * earlier + (correction << weight_bits)
  (known + predictor.latest * latest) >> weight_bits
}
