#!/bin/sh
# A player that says `must not panic` can be released, however it plays a book.
set -e

. test/support/importer.sh

# A release only looks at the code that its program reaches, so each way gets a program of its own.
for way in \
  '_ = call.decode_block(0, edit out)' \
  'call.decode(edit out)' \
  'call.decode_repeating(Random.below(1_000_000_000_000), edit out)' \
  'call.decode_in_sequence(edit out)' \
  '_ = picturebook.decode_block(chip, edit out)'
do
  release <<END
import books/picturebook

fn main() {
  chip = Random.bytes(1024)
  var out = [i16(0); 512]
  call = picturebook.Book.open(chip).call(0) else return
  $way
}
END
done

# This one uses every number that comes from the chip as it stands, with no check of its own.
release <<'END'
import books/picturebook { Book, Call, block_size, samples_per_block }

fn send(samples: [i16]) { Console.print("{samples.size} samples for the speaker") }

fn play_by_blocks(call: Call) {
  var buffer = [i16(0); samples_per_block]
  for number in 0..call.block_count() {
    count = call.decode_block(number, edit buffer)
    send(buffer[..count])
  }

  last_count = call.decode_block(call.block_count() - 1, edit buffer)
  Console.print("it ends with {buffer[last_count - 1]}")
}

fn play_whole(call: Call) {
  var buffer = [i16(0); 6000], exact = List.filled(call.sample_count, i16(0))
  call.decode(edit buffer)
  send(buffer[..call.sample_count])
  call.decode(edit exact)
  send(exact)
}

fn play_in_sequence(call: Call) {
  var buffer = [i16(0); 6000]
  call.decode_in_sequence(edit buffer)
  send(buffer[..call.sample_count])
}

fn hold(call: Call) {
  var speaker = [i16(0); 512]
  for turn in 0..10 {
    call.decode_repeating(turn * speaker.size, edit speaker) catch bad { return Log.line("{bad}") }
    send(speaker)
  }
}

fn play_pages(chip: [u8]) {
  var buffer = [i16(0); samples_per_block]
  for page in chip.chunks(block_size) {
    count = picturebook.decode_block(page, edit buffer)
    send(buffer[..count])
  }
}

fn main() {
  chip = Random.bytes(Random.below(5000))
  book = Book.open(chip)
  Console.print("{book.call_count} calls, at {1_000_000 / book.sample_rate} us a sample")
  call = book.call(Random.below(300) - 1) else Call.new(chip, Random.below(5000))
  match Random.below(5) {
    0 => play_by_blocks(call)
    1 => play_whole(call)
    2 => play_in_sequence(call)
    3 => hold(call)
    else => play_pages(chip)
  }
}
END
