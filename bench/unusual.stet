// Times sounds that are nothing like the book's, so that tuning for it doesn't slow them down.

import picturebook { samples_per_block }
import random

const samples_timed = 4_000_000

fn main() {
  var rng = random.new(1)
  for size in [1, 20, 496, 2000, 8000] {
    time("{size} samples", List.filled_by(size, i => i16(i % 100 * 200 - 10_000)))
  }

  time("silence", List.filled(50_000, i16(0)))
  time("faint noise", List.filled_by(50_000, _ => i16(rng.between(-9, 9))))
  time("loud noise", List.filled_by(50_000, _ => i16(rng.between(-32_768, 32_767))))
  time("a clipped square", List.filled_by(50_000, i => if i % 50 < 25 {
    i16(32_767)
  } else {
    -32_768
  }))

  time("a clipped tone", List.filled_by(50_000, i => {
    i16((50_000.0 * (F64(i) / 7.0).sin()).to_int_clamped(-32_768, 32_767))
  }))

  time("clicks", List.filled_by(50_000, _ => if rng.chance(0.02) { i16(30_000) } else { 0 }))
}

fn time(name: Str, samples: [i16]) {
  repeats = samples_timed / max(samples.size, 20)
  encoded = picturebook.encode(samples)
  call = encoded.call()
  var out = List.filled(samples.size + samples_per_block, i16(0)), checksum = 0

  encoding = time_each(repeats, () => { checksum += picturebook.encode(samples).blocks[8] })
  by_blocks = time_each(repeats, () => {
    for number in 0..call.block_count() { checksum += out[call.decode_block(number, edit out) - 1] }
  })

  whole = time_each(repeats, () => {
    call.decode(edit out)
    checksum += out[samples.size / 2]
  })

  Console.print(
    "{name.pad_end(18)} encode {encoding}, by blocks {by_blocks}, whole {whole} ({checksum})"
  )
}

fn time_each<E>(repeats: Size, work: fn() fails E) -> Text fails E {
  started = Clock.monotonic()
  for _ in 0..repeats { work() }
  micros = 1e6 * (Clock.monotonic() - started).float_seconds() / F64(repeats)
  "{micros.to_fixed(3).pad_start(8)} us"
}
