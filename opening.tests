import math { tau }
import ./block { Header }
import ./picturebook { Book, encode, encode_book, encode_packed_book }
import ./sounds { Hertz, buzz, decoded, zeros }
import ./test/support/signals { rising, tone, worst_miss }

// A call's first header: its predictor, its step, the sample before its first, and the one before
// that.
fn first_header(samples: [i16]) -> [Int; 4] {
  header = Header.read(encode(samples).blocks)
  [header.predictor, header.start.step, header.start.latest, header.start.earlier]
}

fn played(samples: [i16]) -> List<i16> { decoded(encode(samples).call()) }

// These test calls that open loudly.

test "the buzz starts as if it had been sounding all along" {
  expect first_header(buzz()) == [3, 43, -10_200, -10_400]
  expect played(buzz())[..4] == [-9998, -9797, -9601, -9413]
}

test "a call of only one or two samples opens at full volume" {
  expect played([32_767]) == [32_767] and played([-32_768]) == [-32_768]
  expect played([-32_768, 32_767]) == [-32_641, 32_423]
}

test "a hum that's cut to loop doesn't tick at its join, fresh or from either kind of book" {
  hum = tone(22_050, 100.0 / 22_050.0, 20_000.0, phase: 0.0)
  (encoded, plain) = (encode(hum), encode_book(22_050, [hum]))
  packed = encode_packed_book(22_050, [hum], 16_384)
  for sound in [encoded.call(), try Book.open(plain).call(0), try Book.open(packed).call(0)] {
    expect worst_miss(hum, decoded(sound)) <= 600

    var join = [i16(0); 6]
    sound.decode_repeating(22_048, edit join)
    expect worst_miss([19_968, 19_992, 20_000, 19_992, 19_968, 19_927], join) <= 600
  }
}

test "a whistle that starts at zero is clear from its first sample" {
  whistle = tone(22_050, 1000.0 / 22_050.0, 20_000.0)
  expect whistle[..4] == [0, 5622, 10_791, 15_090]
  expect worst_miss(whistle, played(whistle)) <= 650
}

test "a constant level is clear from its first sample" {
  level = List.filled(1200, i16(5000))
  expect worst_miss(level, played(level)) <= 150
}

// These test the limit on a steady tone's opening. test/tones.stet tries many more tones.

type Height = Int where 100 <= it <= 32_767

fn expect_clear_opening(wave: [i16], height: Height, heard: [i16]) {
  (early, later) = (worst_miss(wave[..100], heard[..100]), worst_miss(wave[100..], heard[100..]))
  expect 50 * early <= 200 * later + height
}

// Five calls are enough for a book to encode them side by side.
test "a steady tone opens as clearly as it goes on, however it's encoded" (
  pitch: Hertz,
  height: Height,
  phase: u8,
  extra: u8,
) {
  wave = tone(1000 + Int(extra), F64(pitch) / 22_050.0, F64(height), F64(phase) / 256.0)

  // One that opens within 7 of zero starts from silence instead.
  if wave[..2].all(sample => -7 <= sample <= 7) { return }
  expect_clear_opening(wave, height, played(wave))
  sounds = List.filled(5, wave)
  for image in [encode_book(22_050, sounds), encode_packed_book(22_050, sounds, 8192)] {
    expect_clear_opening(wave, height, decoded(try Book.open(image).call(4)))
  }
}

test "a shrill tone that the encoder settles into a cycle on opens as clearly as it goes on" {
  (pitch, height, radians) = each(
    (11_025.0, 1793, 3.1416),
    (7350.0, 110, 1.4428),
    (7350.0, 1760, 2.4799),
    (7350.0, 12_627, -0.657_014),
    (8820.0, 203, 1.2878),
    (9800.0, 106, -0.3205),
  )

  wave = tone(1000, pitch / 22_050.0, F64(height), radians / tau)
  expect_clear_opening(wave, height, encode(wave).reconstructed)
}

test "a high tone whose first few samples happen to be small opens as clearly as it goes on" {
  wave = tone(1000, 14.0 / 31.0, 222.282, 2.0497 / tau)
  expect wave[..3] == [-102, 39, 29]
  expect_clear_opening(wave, 222, encode(wave).reconstructed)
}

test "a repeating sound's first step is nudged only if it has the 120 samples for a trial" {
  shrill = List.filled_by(120, i => i16(if i % 2 == 0 { 2390 } else { -2390 }))
  expect first_header(shrill[..119]) == [15, 57, -2390, 2390]
  expect played(shrill[..119])[..2] == [2445, -2399]
  expect first_header(shrill) == [15, 56, -2390, 2390]
  expect worst_miss(shrill, played(shrill)) <= 1
}

// These test which calls start from silence.

test "a call that opens within 7 of zero starts from silence" {
  leap = encode([i16(7), -7] + List.filled(20, i16(20_000)))
  expect leap.reconstructed[..6] == [7, -6, 14, 61, 169, 428]

  click = encode(zeros(100) + List.filled(8, i16(20_000)) + zeros(300))
  expect click.reconstructed.max() == 5563
}

test "a call doesn't start from silence if either of its first two samples is 8 from zero" {
  (first, second, earlier) = each((8, -7, 5), (7, -8, 6))
  leap = [i16(first), i16(second)] + List.filled(20, i16(20_000))
  expect first_header(leap) == [1, 79, 14, earlier]
  expect played(leap)[..4] == [-467, -22, 5259, 17_410]
}

test "a faint tone that opens within 7 of zero starts from silence, and misses by at most 9" {
  pitch = 400.0 / 22_050.0
  faint = tone(1000, pitch, 100.0, rising - 0.4 * pitch)
  expect faint[..4] == [-5, 7, 18, 29]
  expect first_header(faint)[1..] == [0, 0, 0]
  heard = played(faint)
  expect heard[..4] == [-5, -2, 17, 28]
  expect worst_miss(faint[..100], heard[..100]) <= 9 and heard[100..] == faint[100..]
}
