#!/bin/sh
# A chip-making program that says `must not panic` can be released, however it makes its image.
set -e

. test/support/importer.sh

# A release only looks at the code that its program reaches, so each way gets a program of its own.
for way in \
  'encode_book(22_050, [sound])' \
  'encode_packed_book(22_050, [sound], 4096)' \
  'packed_chip_image(22_050, [picturebook.encode(sound)], 4096)' \
  'chip_image(22_050, [picturebook.encode(sound)])' \
  'encode(sound)' \
  'hushed(sound, 20)'
do
  release <<END
import books/picturebook

fn main() {
  sound = List.filled(1200, i16(Random.below(100)))
  _ = picturebook.$way
}
END
done
