#!/bin/sh
# A player that says `must not panic` can be released, however it plays a book.
set -e

. test/support/importer.sh

# A release only looks at the code that its program reaches, so each way gets a program of its own.
for way in \
  '_ = call.decode_block(0, edit out)' \
  'call.decode(edit out)' \
  'call.decode_repeating(Random.below(1_000_000_000_000), edit out)' \
  'call.decode_in_sequence(edit out)' \
  '_ = picturebook.decode_block(chip, edit out)'
do
  release <<END
import books/picturebook

fn main() {
  chip = Random.bytes(1024)
  var out = [i16(0); 512]
  call = picturebook.Book.open(chip).call(0) else return
  $way
}
END
done
