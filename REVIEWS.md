# Reviews

## 2027-01-06, a second review, at 95bcb53
**One bug found.** It stops a caller's release. I saw no wrong sample, lost data or crash.

### Bug: since packed books, a player that says `must not panic` can't be released
Run `stet new player tool empty`, and in it `stet add PATH/TO/THIS/FOLDER books/picturebook`. Remove any src/main.tests, save this as src/main.stet, and run `stet release`.

```stet
must not panic

import books/picturebook

fn main() {
  chip = Random.bytes(1024)
  var out = [i16(0); 512]
  call = picturebook.Book.open(chip).call(0) else return
  _ = call.decode_block(0, edit out)
}
```

**It should be released.** It is, by the same toolchain, with the package at e7fc44e, just before the packing ticket. That ticket (0811fb5) says that a player plays both kinds of image "with no change to its code". README.md calls it proved that no bytes can crash the package, and this line is how a player relies on that.

**The release fails,** both now and at 87e67dd, where that ticket closed. Running `stet prove deps` first doesn't help.

    src/main.stet:9:12: error: unproved: `decode_block` may panic, and `must not panic` covers everything that this code calls. It reaches an unproved guard at deps/books.picturebook/call.stet:340.

| Under `must not panic`, a caller of | At e7fc44e | Now |
|-|-|-|
| `call.decode_block` or `call.decode` | is released | fails |
| `encode_book` | fails | fails |
| `call.decode_repeating`, `encode_packed_book` or `packed_chip_image` | (not there yet) | fails |

A caller of `decode_in_sequence`, the lone `decode_block`, `encode`, `chip_image` or `hushed` is released. So is the player above if it says `must only panic explicitly`, but that doesn't cover the package. slow/importer.sh passes, and its program has neither line.

### What else I tried
- **The directory's limits.** A call of 4,294,967,295 samples encodes, packs and plays its last samples, and one more sample is `TooLarge`. Images of over 4 GiB, plain and packed, which I built by hand, play their last call.
- **Other hosts.** Through a wrapper of my own, 60 random books of 1,270 calls gave the same bytes and samples from Python, JavaScript and WebAssembly, by all four ways to make an image and all four to play a call. ARM is untried, since this kit can't build for it.
- **Several callers.** The answers were the same from eight threads at once, inside a caller's parallel loop, and after its deadline had passed. Changing an image that a call still borrows doesn't compile.
- **Memory, from C.** Each button of both demo books played from read-only memory, against inaccessible pages and from an odd address. Valgrind saw no bad access and no allocation. Playing one call each way took at most about 4 KB of stack.
- **Earlier versions.** Builds from before each of the last three tickets write the demo's plain book byte for byte. The benchmark's times are within their drift. The two from before packing refuse a packed book as not a book of sounds.
- **Sound.** On 31 awkward sounds, such as knocks, sweeps and constant levels, the noise was never 1 dB worse than IMA ADPCM's. A leap to full volume, at any place in a block, came within 5% after at most 13 samples. In a C model of adpcm.stet, 97 million starting states each rang for at most 94 samples.

### For the owner to decide
1. **Should a held call pause between rounds?** The ticket wants the cat to purr until the child lets go, but each of the demo's calls ends in 49 to 613 ms of silence. The happy cat, button 60, has 5,664 zeros at the end of every round. They're the call's own samples, so the rule holds, but README.md doesn't tell a maker to trim them.
2. **Is "a lone click vanishes" warning enough?** After silence, eight samples of 20,000 reach only 5,563, and four reach 167. A knock at 1,000 Hz that decays with a time constant of 1 ms has its noise only 3 dB below it. You've settled that sharp sounds stay as they are, but README.md's lowest figure is 5 dB, and only NOTES.md mentions clicks.
3. **Is the package to be published?** `stet publish` passes, but prints four `malformed-claim` errors, at book.stet:105, coder.stet:113, coder.stet:192 and single.stet:126. It says that even programs that trust the package will have to prove the claims that they rely on. It also notes that there's no LICENSE.

## 2027-01-06, at 5808f0f
**No bug found.**

### What I tried
- **600 random books, of 12,774 calls,** in built programs, against a decoder of my own. They had silence, tones, noise, clicks, clipping and repeated sounds, with lengths and counts at the edges of blocks, groups, stretches and directory pages. Both encoders, both packers and the players agreed, and the bytes were the same on four cores with AVX-512 as on one and three without it.
- **Held buttons** on each of those calls: plain, packed, and made of random, bad or missing blocks. Buffers ran from empty to over twice the call, and positions up to the largest Int. Each fill had the right samples or named the right block, and wrote nothing else.
- **Bad chips.** None of 360,000 images with a random byte in their first four pages crashed the player, and as many that were cut short were all called `truncated`. An image followed by another played its own calls. No one flipped bit in a small packed book's directory changed its samples unnoticed.
- **Sound.** 300,000 steady tones had no click after their opening. Those, and 200,000 harsher sounds, rang for at most 81 samples when they stopped dead.
- **Size.** A call of 200 million samples, a million calls of one sample and three million empty calls each packed within 2 s. A fill of 512 took about 2 µs, whatever the position or the call's length.
- **The documents and the demo.** README.md's three programs run in a project that imports the package. A Python player, written from the packed layout and adpcm.stet, matches all two hundred of the demo's WAV files. The demo copes with an exact fit, a byte too few, bad arguments, a link, a pipe, and empty, cut and foreign files.

### For the owner to decide
1. **Should a sound that's made to loop be held without a click?** Every call is encoded as if silence came before it, so each round opens with about ten samples that are catching up. Take one second of a 100 Hz cosine of height 20,000, at 22,050 samples a second, which joins itself smoothly. From position 22,048 it plays 19929, 19967, 7, 31, 99, 269, 672, 1658, 4042, 9685, 19696. That's an error of 19,993 once a round, where after the opening it's at most 47. A 1,000 Hz sine, which starts at zero, still misses by 19,148. The ticket's cases ask for just this, and the demo's calls join in silence, but a recorded purr could tick. README.md's part on held buttons doesn't warn of it.
2. **Should holding an empty call's button be refused, or play silence?** It's refused as "block 0: the call has no such block", as NOTES.md says, though pressing the same button succeeds. README.md's example doesn't catch a refusal, so a player copied from it would stop there.

### Damage that goes unnoticed
The owner has already ruled out a checksum, so these are only for the record. The buzz is README.md's.
- The buzz's plain image, with 0xff from byte 800 on, as after a write that stopped, plays 154 samples at full volume.
- If a plain book's last call has 1,008 samples, one flipped bit in its length makes it play only 992, or 496. NOTES.md only mentions losing whole calls.
- Pack the call of the held-button ticket's case 7, and change byte 28 from 0x07 to 0x0b. Block 2 is then silent, and its sound plays as block 3.
- Give `Call.new` the buzz's blocks without bytes 400 to 511. The whole call is refused, but block 1 plays, alone or held, with 224 wrong samples.
