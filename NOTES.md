# Notes

## Open questions about the spec
- Which rule wins for a faint tone whose first two samples are each within 7 of zero? It's to keep its bytes, and also to open as clearly as it goes on, and some can't do both. At 394 Hz and a height of 119, one that begins -6, 7, 20 misses by 9 and is exact after its opening, so it's allowed 2. For now it keeps its bytes. A search found such tones only below a height of 250, and none that missed by more than 9.
- Is one unit over the opening's limit acceptable in a freak case? A tone of height 110, within 0.01 Hz of 7,350, can be stored exactly but for one spot where its rounding changes. If that's in its first hundred samples, it misses by 3 and is allowed 2, at every first step that was tried. For now that stays, since mending it means choosing codes another way.

## Rules that must always hold
1. The book plays exactly the samples that the encoder reconstructed as it went.
2. A block sounds the same whether I start at it or play up to it.
3. A block that's cut short, or has an impossible header, is refused and nothing of it is played. So is a block that the call doesn't have, and a call that's too long for my buffer. A refusal writes nothing into my buffer. No bytes on a chip, plain or packed, can crash the player, whatever buffer it brings for a whole call or a held button, and whichever block or position it asks for.
4. Opening a book and playing a sound allocate nothing.
5. The two hundred calls take a little over a quarter of their size: under 26.5%.
6. Each button plays its own animal, and it still sounds like it: in each of the two hundred calls, the codec's noise is at least 20 dB below the sound. That floor is for those calls alone.
7. The same sounds always give the same bytes, however they're encoded and on any number of cores.
8. A packed book plays exactly the samples that the plain book of the same sounds plays, on every button, whole or from any block.
9. A packed image is never larger than the chip that I named, or than a page for each block that isn't silent plus the directory's allowance. That's 32 bytes, 24 for each call and 1 for each block, rounded up to whole pages.
10. A held button plays the call's own samples in order, over and over, with none dropped or added, whatever sizes of buffer I use.
11. A player that says `must not panic` can be released, however it opens and plays a book, with no check of its own on anything that comes from the chip. So can a chip-making program, however it makes its image.
12. A steady tone opens as clearly as it goes on, however it's encoded. If it has at least 1,000 samples and a height of at least 100, none of its first hundred samples misses by more than four times the worst miss after them, plus 2% of its height. The open questions above have the exceptions.

## Other rules
- A call may be empty, and then it has no blocks. A book may have no calls.
- A sudden leap to full volume takes about a dozen samples to catch up with.
- A steady sound stays clear to its last sample, whatever its length.
- A silent call is stored exactly. A sound that stops dead can ring for about a hundred samples, and the silence after that is exact.
- A sound that overshoots is clipped.
- A call's last block is padded to 256 bytes. The decoder ignores the padding.
- A held button's fill takes time that may grow with its buffer, but not with the position or the call's length. So it checks only the blocks that it takes samples from, and is refused for the first bad one that it would play. An empty buffer is never refused.
- A held button's position may be any Int from 0 up. It comes from the player and never from the chip, so a negative one is the caller's mistake, and not a refusal.
- An image is refused as a whole if it's cut short, or if its calls don't follow each other exactly. So is a packed one whose calls' lengths don't add up to its total, or whose directory skips a page, gives one to two blocks, or gives one to a block that the book doesn't have. Bytes after the last call are ignored, since a chip is usually larger than its book.
- With no checksum, a write that stops partway through a page can play as 22 ms at full volume, and a new book that's half written over an old one can play the old one's sounds. A flipped bit in a plain directory can lose the last calls.
- The directory's numbers have 32 bits, so `chip_image` and `encode_book` refuse a book whose calls, pages or samples in one call can't be counted in that. A packed directory counts the silent blocks too, so packing refuses those books as well, before it looks at the chip's size.
- The demo's `press` writes to whichever file is named as its WAV, even the chip's own.
