#!/bin/sh
# README.md's examples run as shown, and a player that's copied from the held-button one stays quiet
# when it's refused.
set -e

. test/support/importer.sh

# Prints the first fenced block in some language after the heading that begins with some words.
block_after() {
  sed "1,/^## $1/d" "$package/README.md" | sed '1,/^```'"$2"'$/d' | sed '/^```$/,$d'
}

block_after 'Making a chip' stet > src/main.stet
stet run > printed.txt
block_after 'Making a chip' text | diff - printed.txt

block_after 'Leaving the silence' stet > src/main.stet
stet run > printed.txt
printf '1024 bytes\n5952 samples for the speaker\n' | diff - printed.txt

block_after 'Repeating a call' stet > example.txt

# Runs the example after a sed script has edited it. It has to succeed, and send that many buffers.
expect_buffers() {
  sed "$2" example.txt | tee src/main.stet
  stet run > speaker.txt
  test "$(wc -l < speaker.txt)" -eq "$1"
}

expect_buffers 10 ''
expect_buffers 0 's/buzz = .*/buzz = List<i16>()/'

# A chip may be damaged anywhere: in a call's first block, in a later one, or in its directory.
expect_buffers 0 's/image = .*/var &; image[259] = 0xff/'
expect_buffers 1 's/image = .*/var &; image[771] = 0xff/'
expect_buffers 0 's/image = .*/var &; image[12] = 0xff/'

release < example.txt
