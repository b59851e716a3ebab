#!/bin/sh
# A program that imports the package has to prove some of its claims again, by stricter rules than
# the package's own proof has. This checks that it can. Run it from the project's top.
set -e

. test/support/importer.sh

cat > src/main.stet <<'END'
import books/picturebook { Book, CallFault, ChipTooSmall, samples_per_block }

// A player can tell each refusal from the others without reading its text.
fn advice_for(reason: CallFault) -> Text {
  match reason {
    :truncated | :impossible_header => "write the chip again"
    :no_such_block => "start at another block"
    :too_long(sample_count, room) => "find room for {sample_count - room} more samples"
  }
}

fn main() {
  sound = List.filled(Random.below(5000), i16(7))
  image = picturebook.encode_book(22_050, [sound])
  _ = picturebook.chip_image(22_050, [picturebook.encode(sound)])
  quiet = picturebook.hushed(sound, Random.below(9))
  _ = picturebook.packed_chip_image(22_050, [picturebook.encode(quiet)], 4096)
  packed = picturebook.encode_packed_book(22_050, [quiet], 2048) catch ChipTooSmall(refusal) {
    Console.print("find room for {refusal.needed} bytes, and not {refusal.chip_size}")
    return
  }

  call = Book.open(if Random.below(2) == 0 { image[..] } else { packed[..] }).call(0) else return

  // Nothing here proves that the buffers are long enough, and a caller shouldn't have to.
  var out = List.filled(Random.below(5000), i16(0)), buffer = [i16(0); samples_per_block]
  call.decode(edit out)
  call.decode_in_sequence(edit out)
  call.decode_repeating(Random.below(1_000_000_000_000), edit out)
  _ = call.decode_block(Random.below(3), edit out)
  _ = call.decode_block(Random.below(9) - 1, edit buffer) catch bad {
    Console.print(advice_for(bad.reason))
    return
  }

  _ = picturebook.decode_block(image, edit buffer)
}
END

stet prove --fresh
stet prove deps
