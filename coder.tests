import ./sounds { medley }
import ./test/support/signals { tone }

fn expect_plain_block(start: State, original: [i16]) {
  var state = start, samples = copy original, plain_state = start, plain_samples = copy original
  expect encode(edit state, edit samples) == block.encode(edit plain_state, edit plain_samples)
  expect state == plain_state and samples == plain_samples
}

test "generated sounds are encoded as the plain encoder does" (start: State, seed: u32) {
  expect_plain_block(start, medley(496, seed))
}

test "blocks of any length are encoded as the plain encoder does" {
  for size in 1..=496 { expect_plain_block(adpcm.silence, medley(size, size)) }
}

test "tones for each predictor, clipped or not, are encoded as the plain encoder does" {
  amplitude = each(20.0, 30_000.0, 40_000.0)
  for pitch in 0..=50 {
    expect_plain_block(adpcm.silence, tone(496, F64(pitch) / 100.0, amplitude))
  }
}

test "silence is encoded as the plain encoder does, even if the sound before it still rings" {
  start = State { latest: each(i16(0), i16(1)), earlier: each(i16(0), i16(-1)), step: each(0, 1) }
  expect_plain_block(start, List.filled(each(1, 2, 3, 495, 496), i16(0)))
}

// Keys never fall as the difference rises, so this covers the differences in between too.
test "a key has the same code as dividing finds, on each side of every edge between codes" {
  for step, size in steps {
    for edge in -8..=8 {
      for difference in edge * size / 8 - 2..=edge * size / 8 + 2 {
        key = key_for(difference, tables.scales[step], u16(16 * step))
        expect key - 16 * step == (8 * difference + 4).floor_div(size) + 8
      }
    }
  }
}
