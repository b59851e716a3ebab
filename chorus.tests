import random
import ./adpcm { steps }
import ./encoded { Encoded }
import ./sounds { medley }
import ./test/support/signals { tone }

fn expect_same_as_alone(sounds: [List<i16>]) {
  var blocks = List.filled(size_of(sounds), u8(77))
  encode(sounds, edit blocks)
  expect blocks == sounds.flat_map(samples => Encoded.of(samples).blocks)
}

test "calls of any lengths get the blocks that they would alone" (seed: u32) {
  var rng = random.new(seed)
  expect_same_as_alone(List.filled_by(rng.between(4, 12), _ => {
    medley(496 * rng.below(4) + [0, 1, 495, rng.below(496)][rng.below(4)], rng.below(1 << 30))
  }))
}

test "a full chorus of tones, clipped or not, gets the blocks that they would alone" {
  amplitude = each(3.0, 30_000.0, 90_000.0)
  expect_same_as_alone(List.filled_by(32, k => tone(1000, F64(k) / 63.0, amplitude)))
}

test "calls that only jump between the extremes get the blocks that they would alone" {
  var rng = random.new(1)
  expect_same_as_alone(List.filled_by(32, k => {
    var sample = i16(32_767)
    List.filled_by(1000, _ => {
      if rng.below(32) <= k { sample = -1 - sample }
      sample
    })
  }))
}

// Codes never fall as the difference rises, so this covers the differences in between too.
test "a lane finds the same code as dividing does, on each side of every edge between codes" {
  for step, size in steps {
    for edge in -8..=8 {
      for difference in edge * size / 8 - 2..=edge * size / 8 + 2 {
        by_dividing = ((8 * difference + 4).floor_div(size) + 8).clamp(0, 15)
        expect nearest_code(i32(difference), i32(step)) == by_dividing
      }
    }
  }
}
