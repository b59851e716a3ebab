#!/bin/sh
# A chip-making program that says `must not panic` can be released, however it makes its image.
set -e

. test/support/importer.sh

# A release only looks at the code that its program reaches, so each way gets a program of its own.
for way in \
  'encode_book(22_050, [sound])' \
  'encode_packed_book(22_050, [sound], 4096)' \
  'packed_chip_image(22_050, [picturebook.encode(sound)], 4096)' \
  'chip_image(22_050, [picturebook.encode(sound)])' \
  'encode(sound)' \
  'hushed(sound, 20)'
do
  release <<END
import books/picturebook

fn main() {
  sound = List.filled(1200, i16(Random.below(100)))
  _ = picturebook.$way
}
END
done

# This one has any number of sounds and any chip, reads each refusal, and plays what it made.
release <<'END'
import books/picturebook { Book, ChipTooSmall }

fn image_of(sounds: [List<i16>], chip_size: Int) -> List<u8> {
  match Random.below(4) {
    0 => picturebook.encode_book(22_050, sounds)
    1 => picturebook.encode_packed_book(22_050, sounds, chip_size)
    2 => picturebook.chip_image(22_050, sounds.map(sound => picturebook.encode(sound)))
    else =>
      picturebook.packed_chip_image(8000, sounds.map(sound => picturebook.encode(sound)), chip_size)
  }
}

fn main() {
  sounds = List.filled_by(Random.below(300), _ => {
    picturebook.hushed(List.filled(Random.below(50_000), i16(Random.below(100))), Random.below(30))
  })

  image = image_of(sounds, Random.below(1 << 23)) catch ChipTooSmall(refusal) {
    return Console.print("buy a chip of {refusal.needed} bytes, and not {refusal.chip_size}")
  }

  var speaker = [i16(0); 512]
  call = Book.open(image).call(0) else return
  call.decode_repeating(0, edit speaker)
}
END
