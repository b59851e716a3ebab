// Checks that half a million steady tones each open as clearly as they go on. A bad opening can be
// too rare for a generated test to draw.

import error
import picturebook { Book }
import random
import ./support/signals { worst_miss }

const books = 2500
const tones_per_book = 200
const length = 1000

// The arguments of `signals.tone`, which a failure prints.
data Tone { pitch: F64, height: F64, phase: F64 }

fn main() {
  var rng = random.new(1), heard = [i16(0); length]
  for _ in 0..books {
    tones = List.filled_by(tones_per_book, _ => any_tone(edit rng))
    waves = tones.map(tone => signals.tone(length, tone.pitch, tone.height, tone.phase))
    image = picturebook.encode_book(22_050, waves)
    book = Book.open(image)
    for number, wave in waves {
      // One that opens within 7 of zero starts from silence instead.
      if wave[..2].all(sample => -7 <= sample <= 7) { continue }
      call = book.call(number) else fail error.other("call {number} is missing")
      call.decode(edit heard)
      opening = worst_miss(wave[..100], heard[..100])
      later = worst_miss(wave[100..], heard[100..])
      if F64(opening - 4 * later) > 0.02 * tones[number].height {
        fail error.other("{tones[number]} opens with a miss of {opening}, and then only {later}")
      }
    }
  }
}

// The hardest are faint, or very low, or very high, or repeat themselves within a few samples.
fn any_tone(edit rng: random.Rng) -> Tone {
  period = rng.between(1, 8)
  pitch = match rng.below(4) {
    0 => 0.5 * rng.float()
    1 => 0.5 * 0.0001.pow(rng.float())
    2 => 0.5 - 0.5 * 0.0001.pow(rng.float())
    else => F64(rng.below(period)) / F64(period)
  }

  height = if rng.chance(0.1) { 32_767.0 } else { 100.0 * 327.67.pow(rng.float().powi(2)) }
  Tone { pitch, height, phase: rng.float() }
}
