import ./sounds { medley }
import ./test/support/signals { tone }

fn expect_plain_call(samples: [i16]) {
  (fast, plain) = (Encoded.of(samples), Encoded.in_sequence(samples))
  expect fast.blocks == plain.blocks and fast.reconstructed == plain.reconstructed
}

test "a call in stretches is what the plain encoder writes, at each edge of a stretch" {
  size = each(23, 24, 36, 48) * 496 + each(0, 1)
  expect_plain_call(medley(size, size))
}

test "a generated call in stretches is what the plain encoder writes" (seed: u32, extra: u16) {
  expect_plain_call(medley(24 * 496 + extra % 15_000, seed))
}

test "stretches give the plain encoder's call, whether they fall into step at once, late or never" {
  expect_plain_call(tone(50 * 496, 0.013, each(0.0, 300.0, 3000.0, 28_000.0, 32_000.0)))
}
