# Notes

## Open questions about the spec
- Must damage inside a block be noticed? The spec only asks for truncated blocks and impossible headers to be refused, so there's no checksum. A flipped bit can spoil the rest of its own block, and no other.
- How good must it sound? The spec gives no figure, so rule 6 sets one.

## Rules that must always hold
1. The book plays exactly the samples that the encoder reconstructed as it went.
2. A block sounds the same whether I start at it or play up to it.
3. A block that's cut short, or has an impossible header, is refused and nothing of it is played. No bytes on the chip can crash the player.
4. Playing a sound allocates nothing.
5. The two hundred calls take a little over a quarter of their size: under 26.5%.
6. Each button plays its own animal, and it still sounds like it: in each of the two hundred calls, the codec's noise is at least 20 dB below the sound.
7. The same sounds always give the same bytes, however they're encoded and on any number of cores.

## Other rules
- A call may be empty, and then it has no blocks. A book may have no calls.
- Each call is encoded as if silence came before it, so one that opens at full volume takes about a dozen samples to catch up.
- Silence is stored exactly, and a sound that overshoots is clipped.
- A call's last block is padded to 256 bytes. The decoder ignores the padding.
- An image is refused as a whole if it's cut short, or if its calls don't follow each other exactly. Bytes after the last call are ignored, since a chip is usually larger than its book.
- The directory's numbers have 32 bits, so `chip_image` and `encode_book` refuse a book whose calls, pages or samples in one call can't be counted in that.
