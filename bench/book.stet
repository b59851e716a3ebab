// Times the life of a book: its calls are encoded and laid out, and then every button is pressed
// ten times. It prints a checksum of what was stored and heard, so that two builds can be compared.
// With --one-by-one, it makes the image by `encode` and `chip_image`, and not by `encode_book`.

import error
import picturebook { Book, Call, samples_per_block }
import random
import ../demo/animals { button_count }
import ../demo/voice

const rounds = 20
const presses_per_button = 10

type Times { making: Duration = 0s, by_blocks: Duration = 0s, whole: Duration = 0s }

fn main() {
  is_one_by_one = Env.args().any(arg => arg == "--one-by-one")
  sounds = List.filled_by(button_count, button => animals.call_of(button))
  var rng = random.new(1), times = Times {}, checksum = 0
  var speaker = List.filled(sounds.map(samples => samples.size).max() else 0, i16(0))
  for _ in 0..rounds {
    started = Clock.monotonic()
    image = if is_one_by_one {
      picturebook.chip_image(voice.sample_rate, sounds.map(samples => picturebook.encode(samples)))
    } else {
      picturebook.encode_book(voice.sample_rate, sounds)
    }

    times.making += Clock.monotonic() - started
    for at in 0..image.size by 251 { checksum += image[at] }

    book = Book.open(image)
    var presses = List.filled_by(presses_per_button * button_count, i => i % button_count)
    rng.shuffle(edit presses)
    for turn, button in presses {
      pressed = Clock.monotonic()
      call = book.call(button) else fail error.other("button {button} has no call")
      if turn % 2 == 0 {
        first = if turn % 8 == 0 { rng.below(call.block_count()) } else { 0 }
        checksum += play_by_blocks(call, first)
        times.by_blocks += Clock.monotonic() - pressed
      } else {
        call.decode(edit speaker)
        checksum += speaker[rng.below(call.sample_count)]
        times.whole += Clock.monotonic() - pressed
      }
    }
  }

  Console.print("checksum {checksum}")
  report("making the image", times.making)
  report("playing by blocks", times.by_blocks)
  report("playing whole calls", times.whole)
  report("in all", times.making + times.by_blocks + times.whole)
}

fn play_by_blocks(call: Call, first: Size) -> Int {
  var buffer = [i16(0); samples_per_block], checksum = 0
  for number in first..call.block_count() {
    count = call.decode_block(number, edit buffer)
    checksum += buffer[count - 1]
  }

  checksum
}

fn report(work: LogLine, took: Duration) {
  Log.line("{work}: {(1000.0 * took.float_seconds() / F64(rounds)).to_fixed(1)} ms a round")
}
