# Notes

## Open questions about the spec
- Must damage inside a block be noticed? The spec only asks for truncated blocks and impossible headers to be refused, so there's no checksum. A flipped bit can spoil the rest of its own block, and no other.
- How good must it sound? The spec gives no figure, so rule 6 sets one.

## Rules that must always hold
1. The book plays exactly the samples that the encoder reconstructed as it went.
2. A block sounds the same whether I start at it or play up to it.
3. A block that's cut short, or has an impossible header, is refused and nothing of it is played. No bytes on the chip can crash the player.
4. Playing a sound allocates nothing.
5. The two hundred calls take a little over a quarter of their size: under 26.5%.
6. Each button plays its own animal, and it still sounds like it: in each of the two hundred calls, the codec's noise is at least 20 dB below the sound.
