#!/bin/sh
# Makes both kinds of chip with the built demo, and presses every button of each.
set -e

folder=$(mktemp -d)
trap 'rm -rf "$folder"' EXIT

stet build demo/main.stet -o "$folder/demo"
cd "$folder"

./demo make plain.bin
./demo make packed.bin 4194304
test "$(wc -c < plain.bin)" -eq 5233408
size=$(($(wc -c < packed.bin)))
test "$size" -le 4030720

for button in $(seq 0 199); do
  ./demo press plain.bin "$button" plain.wav
  ./demo press packed.bin "$button" packed.wav
  cmp plain.wav packed.wav
done

# A book that doesn't fit leaves the chip's file as it was.
cp plain.bin chip.bin
status=0
./demo make chip.bin 2097152 2> refusal.txt || status=$?
test "$status" -eq 1
grep "the book needs $size bytes, but the chip has only 2097152" refusal.txt
cmp chip.bin plain.bin
