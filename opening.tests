import ./block { Header }
import ./picturebook { encode }
import ./sounds { buzz, decoded }
import ./test/support/signals { rising, tone, worst_miss }

// A call's first header: its predictor, its step, the sample before its first, and the one before
// that.
fn first_header(samples: [i16]) -> [Int; 4] {
  header = Header.read(encode(samples).blocks)
  [header.predictor, header.start.step, header.start.latest, header.start.earlier]
}

fn played(samples: [i16]) -> List<i16> { decoded(encode(samples).call()) }

test "the buzz starts as if it had been sounding all along" {
  expect first_header(buzz()) == [3, 43, -10_200, -10_400]
  expect played(buzz())[..4] == [-9998, -9797, -9601, -9413]
}

test "a call doesn't start from silence if either of its first two samples is 8 from zero" {
  (first, second, earlier) = each((8, -7, 5), (7, -8, 6))
  leap = [i16(first), i16(second)] + List.filled(20, i16(20_000))
  expect first_header(leap) == [1, 79, 14, earlier]
  expect played(leap)[..4] == [-467, -22, 5259, 17_410]
}

test "a call of only one or two samples opens at full volume" {
  expect played([32_767]) == [32_767] and played([-32_768]) == [-32_768]
  expect played([-32_768, 32_767]) == [-32_641, 32_423]
}

test "a repeating sound's first step is nudged only if it has the 120 samples for a trial" {
  shrill = List.filled_by(120, i => i16(if i % 2 == 0 { 2390 } else { -2390 }))
  expect first_header(shrill[..119]) == [15, 57, -2390, 2390]
  expect played(shrill[..119])[..2] == [2445, -2399]
  expect first_header(shrill) == [15, 56, -2390, 2390]
  expect worst_miss(shrill, played(shrill)) <= 1
}

test "a faint tone that opens within 7 of zero starts from silence, and misses by at most 9" {
  pitch = 400.0 / 22_050.0
  faint = tone(1000, pitch, 100.0, rising - 0.4 * pitch)
  expect faint[..4] == [-5, 7, 18, 29]
  expect first_header(faint)[1..] == [0, 0, 0]
  heard = played(faint)
  expect heard[..4] == [-5, -2, 17, 28]
  expect worst_miss(faint[..100], heard[..100]) <= 9 and heard[100..] == faint[100..]
}
