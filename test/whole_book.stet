// Checks the rules on the real book, of ten million samples, and times the codec on it.

import crc
import error
import picturebook { Book, Encoded, samples_per_block }
import ../demo/animals { Button, button_count }
import ../demo/voice
import ./support/signals { signal_to_noise }

// The CRC-32s of the images that the plain encoder makes. Only a built program gives the real
// encoder threads, so this is what checks it on them. They have to change if an animal does, or if
// that encoder's choices do.
const plain_image_crc = 0x7615_5e78
const packed_image_crc = 0xbec2_9ccc

const speaker_size = 512

fn main() {
  originals = List.filled_by(button_count, button => animals.call_of(button))
  total = originals.sum(samples => samples.size)
  insist(9_500_000 <= total <= 10_500_000, "the calls have {total} samples")

  started = Clock.monotonic()
  calls = originals.map(samples => picturebook.encode(samples))
  report("encoding", Clock.monotonic() - started, total)

  image = picturebook.chip_image(voice.sample_rate, calls)
  insist(1000 * image.size < 265 * 2 * total, "the book takes {image.size} bytes")
  insist(crc.crc32(0, image) == plain_image_crc, "the image isn't the plain encoder's")

  restarted = Clock.monotonic()
  at_once = picturebook.encode_book(voice.sample_rate, originals)
  report("encoding the book at once", Clock.monotonic() - restarted, total)
  insist(at_once == image, "the book differs when it's encoded at once")

  book = Book.open(image)
  var clarity = List<F64>()
  for button, original in originals {
    name = animals.name_of(button)
    heard = calls[button].reconstructed
    check_button(book, button, heard)

    decibels = signal_to_noise(original, heard)
    insist(decibels >= 20.0, "the noise is only {decibels} dB below the {name}")
    clarity.push(decibels)
  }

  clarity.sort_by(decibels => decibels)
  (worst, median) = (clarity[0].to_fixed(1), clarity[button_count / 2].to_fixed(1))
  Console.print("signal to noise: {worst} dB at worst, {median} dB at the median")
  time_decoding(book, total)
  check_packed(originals, calls, total)
}

fn check_packed(originals: [List<i16>], calls: [Encoded], total: Size) {
  started = Clock.monotonic()
  image = picturebook.encode_packed_book(voice.sample_rate, originals, 4_194_304)
  report("encoding the packed book", Clock.monotonic() - started, total)
  one_by_one = picturebook.packed_chip_image(voice.sample_rate, calls, image.size)
  insist(image == one_by_one, "the packed book differs when it's encoded at once")
  insist(image.size <= 4_030_720, "the packed book takes {image.size} bytes")
  insist(crc.crc32(0, image) == packed_image_crc, "the packed image isn't the plain encoder's")

  stored = image.size / 256 - image.load_le32(16 + 8 * button_count)
  insist(stored == 15_646, "the packed book has pages for {stored} blocks")

  book = Book.open(image)
  for button, encoded in calls { check_button(book, button, encoded.reconstructed) }
  time_decoding(book, total)
}

fn check_button(book: Book, button: Button, reconstructed: [i16]) {
  name = animals.name_of(button)
  call = book.call(button) else fail error.other("the {name} is missing")
  var heard = List.filled(call.sample_count, i16(0))
  call.decode(edit heard)
  insist(heard == reconstructed, "the {name} isn't what the encoder reconstructed")

  var buffer = [i16(0); samples_per_block]
  for number in reverse 0..call.block_count() {
    count = call.decode_block(number, edit buffer)
    start = number * samples_per_block
    expected = heard[start..min(start + samples_per_block, heard.size)]
    insist(buffer[..count] == expected, "block {number} of the {name} differs when it's alone")
  }

  var speaker = [i16(0); speaker_size]
  for position in 0..2 * heard.size by speaker_size {
    call.decode_repeating(position, edit speaker)
    is_right = every i in 0..speaker_size { speaker[i] == heard[(position + i) % heard.size] }
    insist(is_right, "the {name} differs at {position} when its button is held")
  }
}

fn time_decoding(book: Book, total: Size) {
  calls = List.filled_by(book.call_count, number => book.call(number) else panic("it's in range"))
  var out = List.filled(total, i16(0))

  started = Clock.monotonic()
  for call in calls {
    for number in 0..call.block_count() { _ = call.decode_block(number, edit out) }
  }

  halfway = Clock.monotonic()
  for call in calls { call.decode(edit out) }
  ended = Clock.monotonic()
  for call in calls {
    for position in 0..call.sample_count by speaker_size {
      call.decode_repeating(position, edit out[..speaker_size])
    }
  }

  released = Clock.monotonic()

  report("decoding a block at a time", halfway - started, total)
  report("decoding whole calls", ended - halfway, total)
  report("filling a speaker's buffers", released - ended, total)
  insist(out.any(sample => sample != 0), "nothing was decoded")
}

fn report(work: Str, took: Duration, samples: Size) {
  each_sample = 1e9 * took.float_seconds() / F64(samples)
  Console.print("{work}: {took.ms()} ms, {each_sample.to_fixed(2)} ns a sample")
}

fn insist(holds: Bool, problem: LogLine) {
  if not holds { fail error.other(problem) }
}
