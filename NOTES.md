# Notes

## Rules that must always hold
1. A call plays exactly the samples that the encoder reconstructed as it went. That holds on every button of a plain or a packed book, and whether a player starts at a block or plays up to it.
2. A held button plays the call's own samples in order, over and over, with none dropped or added, whatever sizes of buffer the player uses.
3. A block that's cut short, or has an impossible header, is refused and nothing of it is played. So is a block that the call doesn't have, and a call that's too long for the player's buffer. A refusal writes nothing into that buffer.
4. No bytes on a chip, plain or packed, can crash a player, whatever buffer it brings for a whole call or a held button, and whichever block or position it asks for. A player that says `must not panic` can be released, however it opens and plays a book, with no check of its own on anything that comes from the chip. So can a chip-making program, however it makes its image.
5. Opening a book and playing a sound allocate nothing.
6. The same sounds always give the same bytes, however they're encoded and on any number of cores.
7. The demo's two hundred calls take under 26.5% of their size.
8. A packed image is never larger than the chip that its maker named, or than a page for each block that isn't silent plus the directory's allowance. That's 32 bytes, 24 for each call and 1 for each block, rounded up to whole pages.
9. Each button plays its own animal, and it still sounds like it: in each of the two hundred calls, the codec's noise is at least 20 dB below the sound. That floor is for those calls alone.
10. A steady tone opens as clearly as it goes on, however it's encoded. If it has at least 1,000 samples and a height of at least 100, none of its first hundred samples misses by more than four times the worst miss after them, plus 2% of its height. There are two exceptions:
    - A call whose first two samples are each within 7 of zero starts from silence, even if it's a faint tone.
    - A tone of height 110, within 0.01 Hz of 7,350, can miss by one unit more than the limit.

## Other rules
- A call may be empty, and then it has no blocks. A book may have no calls.
- A sudden leap to full volume takes about a dozen samples to catch up with, and a sound that overshoots is clipped.
- A sound that stops dead can ring for about a hundred samples, and the silence after that is exact.
- A call's last block is padded to 256 bytes. The decoder ignores the padding.
- A directory is impossible if its calls don't follow each other exactly. So is a packed one whose calls' lengths don't add up to its total, or that skips a page, gives one to two blocks, or gives one to a block that the book doesn't have.
- A packed directory counts the silent blocks too, so packing refuses as `TooLarge` every book that's too large for a plain image.
