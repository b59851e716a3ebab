#!/bin/sh
# A player that's copied from README.md's held-button example stays quiet when it's refused.
set -e

. test/support/importer.sh

sed -n '/^## Repeating a call/,/^```$/p' "$package/README.md" | sed '1,/^```stet$/d;$d' > example.txt

# Runs the example after a sed script has edited it. It has to succeed, and send that many buffers.
expect_buffers() {
  sed "$2" example.txt | tee src/main.stet
  stet run > speaker.txt
  test "$(wc -l < speaker.txt)" -eq "$1"
}

expect_buffers 10 ''
expect_buffers 0 's/buzz = .*/buzz = List<i16>()/'

# A chip may be damaged anywhere: in a call's first block, in a later one, or in its directory.
expect_buffers 0 's/image = .*/var &; image[259] = 0xff/'
expect_buffers 1 's/image = .*/var &; image[771] = 0xff/'
expect_buffers 0 's/image = .*/var &; image[12] = 0xff/'

release < example.txt
