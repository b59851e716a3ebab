// Why samples that follow a block's keys are the plain decoder's.

part of single

// A block's samples, with the header's two before them.
spec fn sample_at(header: Header, out: [i16], i: Int) -> i16 {
  require -2 <= i < out.size

  if i == -2 { header.start.earlier } else if i == -1 { header.start.latest } else { out[i] }
}

// Whether each of the first few samples is its prediction plus its key's correction, clipped.
spec fn is_played(header: Header, all: Keys, out: [i16], count: Int) -> Bool {
  require 0 <= count <= out.size <= 496

  every i in 0..count {
    prediction = predictors[header.predictor].predict(
      sample_at(header, out, i - 1),
      sample_at(header, out, i - 2),
    )
    out[i] == clipped(prediction + correction_at(all, i / 8, i % 8))
  }
}

proof fn keys_give_the_sound(header: Header, page: [u8], all: Keys, out: [i16], count: Int) {
  require page.size == 256, has_possible_header(page), header.is_header_of(page)
  require 0 <= count <= out.size <= 496,
    are_keys_of(all, page),
    is_played(header, all, out, out.size)

  claim every i in 0..=count {
    state_at(page, i).latest == sample_at(header, out, i - 1)
      and state_at(page, i).earlier == sample_at(header, out, i - 2)
  }

  if count > 0 {
    keys_give_the_sound(header, page, all, out, count - 1)
    i = count - 1
    prove all[i % 8][2 + i / 8] == 16 * state_at(page, i).step + block.code_at(page, i)
    prove correction_at(all, i / 8, i % 8)
      == adpcm.correction(block.code_at(page, i), adpcm.steps[state_at(page, i).step])
  }
}

pub proof fn rest_is_silent(page: [u8], count: Int) {
  require page.size == 256, has_possible_header(page), 0 <= count <= 496
  require state_at(page, 0) == adpcm.silence, every at in 8..256 { page[at] == 0x88 }

  claim every i in 0..=count { state_at(page, i) == adpcm.silence }

  if count > 0 { rest_is_silent(page, count - 1) }
}
