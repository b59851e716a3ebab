# Reviews

## 2027-01-06, at 5808f0f
**No bug found.**

### What I tried
- **600 random books, of 12,774 calls,** in built programs, against a decoder of my own. They had silence, tones, noise, clicks, clipping and repeated sounds, with lengths and counts at the edges of blocks, groups, stretches and directory pages. Both encoders, both packers and the players agreed, and the bytes were the same on four cores with AVX-512 as on one and three without it.
- **Held buttons** on each of those calls: plain, packed, and made of random, bad or missing blocks. Buffers ran from empty to over twice the call, and positions up to the largest Int. Each fill had the right samples or named the right block, and wrote nothing else.
- **Bad chips.** None of 360,000 images with a random byte in their first four pages crashed the player, and as many that were cut short were all called `truncated`. An image followed by another played its own calls. No one flipped bit in a small packed book's directory changed its samples unnoticed.
- **Sound.** 300,000 steady tones had no click after their opening. Those, and 200,000 harsher sounds, rang for at most 81 samples when they stopped dead.
- **Size.** A call of 200 million samples, a million calls of one sample and three million empty calls each packed within 2 s. A fill of 512 took about 2 µs, whatever the position or the call's length.
- **The documents and the demo.** README.md's three programs run in a project that imports the package. A Python player, written from the packed layout and adpcm.stet, matches all two hundred of the demo's WAV files. The demo copes with an exact fit, a byte too few, bad arguments, a link, a pipe, and empty, cut and foreign files.

### For the owner to decide
1. **Should a sound that's made to loop be held without a click?** Every call is encoded as if silence came before it, so each round opens with about ten samples that are catching up. Take one second of a 100 Hz cosine of height 20,000, at 22,050 samples a second, which joins itself smoothly. From position 22,048 it plays 19929, 19967, 7, 31, 99, 269, 672, 1658, 4042, 9685, 19696. That's an error of 19,993 once a round, where after the opening it's at most 47. A 1,000 Hz sine, which starts at zero, still misses by 19,148. The ticket's cases ask for just this, and the demo's calls join in silence, but a recorded purr could tick. README.md's part on held buttons doesn't warn of it.
2. **Should holding an empty call's button be refused, or play silence?** It's refused as "block 0: the call has no such block", as NOTES.md says, though pressing the same button succeeds. README.md's example doesn't catch a refusal, so a player copied from it would stop there.

### Damage that goes unnoticed
The owner has already ruled out a checksum, so these are only for the record. The buzz is README.md's.
- The buzz's plain image, with 0xff from byte 800 on, as after a write that stopped, plays 154 samples at full volume.
- If a plain book's last call has 1,008 samples, one flipped bit in its length makes it play only 992, or 496. NOTES.md only mentions losing whole calls.
- Pack the call of the held-button ticket's case 7, and change byte 28 from 0x07 to 0x0b. Block 2 is then silent, and its sound plays as block 3.
- Give `Call.new` the buzz's blocks without bytes 400 to 511. The whole call is refused, but block 1 plays, alone or held, with 224 wrong samples.
