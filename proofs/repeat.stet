// How the positions of a held button go with a call's samples.

part of call

// A buffer's samples run to the call's end, start again from its first, and then repeat.
proof fn rounds_follow(position: Int, sample_count: Int, count: Int) {
  require position >= 0, sample_count > 0

  spec start = position % sample_count

  claim every i in 0..count {
    wrapped(position + i, sample_count)
      == if start + i < sample_count {
        start + i
      } else if i < sample_count {
        start + i - sample_count
      } else {
        wrapped(position + i - sample_count, sample_count)
      }
  }
}

// A span's first bad block is the whole fill's, if the `done` samples before the span are good.
proof fn span_fault_comes_first(sound: Call, position: Int, done: Int, start: Int, count: Int) {
  require 0 <= position, 0 <= done, 0 <= start, sound.can_repeat(position, done)
  require every i in done..done + count {
    wrapped(position + i, sound.sample_count) == start + i - done
  }

  claim every bad: BadCall {
    if sound.is_first_fault_of_span(start, count, bad) {
      sound.is_refusal_from(position, done + count, bad)
    }
  } by {
    if sound.is_first_fault_of_span(start, count, bad) {
      first = done + max(496 * bad.block - start, 0)
      prove bad.block == wrapped(position + first, sound.sample_count) / 496
    }
  }
}

// A call that holds some samples has each of them wherever it's due.
pub proof fn repeating_keeps_the_sound(sound: Call, samples: [i16], position: Int, count: Int) {
  require position >= 0, sound.plays(samples)

  claim if samples.size > 0 { sound.can_repeat(position, count) }
  claim every at in 0..samples.size { heard_at(sound.blocks(), at) == samples[at] } by {
    prove block_plays_its_part(sound.blocks(), at / 496, samples)
  }
}
