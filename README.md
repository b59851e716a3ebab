# picturebook
This package stores the sounds of a press-and-listen picture book on one small memory chip, and plays them back. The book's maker uses it to turn sixteen-bit sounds into an image for the chip, which takes a little over a quarter of their size. The book's player uses it to find the sound for a button and decode it, without allocating any memory.

Each sound is a *call*, as in an animal's call. A call is stored as a row of *blocks*, each of which has up to 496 samples and can be played by itself. The codec is lossy, so what's played is near the original, but isn't the same.

It's [proved](#whats-proved) that a player gets exactly the samples that the encoder reconstructed, and that no bytes on a chip can crash it. How near those samples come to the original is [only tested](#whats-only-tested).

## Making a chip and playing it
Add the package to your program with `stet add PATH/TO/THIS/FOLDER books/picturebook`. Then save this as src/main.stet, and run it with `stet run`.

```stet
import books/picturebook { Book, samples_per_block }

fn main() {
  // The maker encodes a list of sounds, at 22,050 samples a second. This book has only a buzz.
  buzz = List.filled_by(1200, i => i16(i % 100 * 200 - 10_000))
  image = picturebook.encode_book(22_050, [buzz])
  Console.print("{image.size} bytes for the chip")

  // The player opens the chip's bytes, finds a call by its number, and plays it a block at a time.
  book = Book.open(image)
  call = book.call(0) else return
  var buffer = [i16(0); samples_per_block]
  for number in 0..call.block_count() {
    count = call.decode_block(number, edit buffer)
    Console.print("{count} samples for the speaker")  // They're buffer[..count].
  }
}
```

It prints this:

```text
1024 bytes for the chip
496 samples for the speaker
496 samples for the speaker
208 samples for the speaker
```

In a real book, the maker writes `image` to the chip, and the player passes the chip's bytes to `Book.open`. A damaged chip may be [refused](#refusals), which would stop this example, so a real player should catch that as the held-button example does.

## The demo
The demo is a whole book. It synthesizes twenty animals in ten moods each, from a sleepy cow to a baby lion. Run it from this folder:

    stet build demo/main.stet -o tmp/demo
    tmp/demo list                                 # button 61 is the baby cat
    tmp/demo make tmp/book.bin
    tmp/demo make tmp/book.bin 4194304            # or packed, for a chip of that many bytes
    tmp/demo press tmp/book.bin 61 tmp/kitten.wav

Its two hundred calls have 10,090,289 samples in all, and take 5,233,408 bytes, which is 25.9% of their size. When they're packed, without their silence, they take 4,012,288 bytes and fit a 4 MiB chip.

If the book doesn't fit, `make` says so, fails, and leaves the file as it was. `press` writes to whichever file you name as its WAV, even the chip's own.

## Repeating a call while its button is held
Count the samples that you've played since the button went down, and ask for the next buffer from there.

```stet
import books/picturebook { Book, Call }

fn main() {
  buzz = List.filled_by(1200, i => i16(i % 100 * 200 - 10_000))
  image = picturebook.encode_book(22_050, [buzz])

  // If the whole chip is refused, there's nothing to play.
  book = Book.open(image) catch _ { return }
  for button in 0..book.call_count {
    if book.call(button) is some(call) { hold(call) }
  }
}

// This child lets go after ten buffers, which hold the buzz four times and a bit.
fn hold(call: Call) {
  var speaker = [i16(0); 512], position = 0
  for _ in 0..10 {
    // An empty or damaged call is refused. Its button stays quiet, and the others still play.
    call.decode_repeating(position, edit speaker) catch _ { return }
    Console.print("512 samples for the speaker, starting with {speaker[0]}")
    position += speaker.size
  }
}
```

- **The first sample comes straight after the last,** with no gap, fade or padding, in a call from any source. Whether the join ticks depends on [how the call opens](#how-a-call-opens).
- **Trim a call's silence if it's to repeat without a pause,** since its zeros are played like any other samples. Each of the demo's calls ends in 49 to 613 ms of silence, so a held one pauses between rounds.
- **A position** is any Int from 0 up. Nothing is remembered between fills, so ask for them in any order.
- **A fill reads only the blocks that it takes samples from.** If any of those is bad, it's refused for the first that it would play, and nothing is written. A call with no samples is refused as `:no_such_block`. An empty buffer is always accepted.
- **Its time** doesn't grow with the position or the call's length. It decodes each block that it needs in full, so 512 samples take about 2 µs, and one takes about 1 µs.

## Leaving the silence off the chip
A packed image has no page for a silent block, which is one that the encoder reconstructed as all zeros. A recording has hiss in its pauses, so hush it first.

```stet
import books/picturebook { Book, ChipTooSmall }

fn main() {
  buzz = List.filled_by(992, i => i16(i % 100 * 200 - 10_000))
  hiss = List.filled_by(4960, i => i16(if i % 2 == 0 { 20 } else { -20 }))

  // The maker hushes each sound, and packs the book for a chip of 2,048 bytes.
  sound = picturebook.hushed(buzz + hiss, 20)
  image = picturebook.encode_packed_book(22_050, [sound], 2048) catch ChipTooSmall(refusal) {
    Console.print("buy a chip of {refusal.needed} bytes, and not {refusal.chip_size}")
    return
  }

  Console.print("{image.size} bytes")  // It's 1,024, and would be 3,328 with the hiss.

  // A player does just what it does with a plain image.
  call = Book.open(image).call(0) else return
  var speaker = [i16(0); 6000]
  call.decode(edit speaker)
  Console.print("{call.sample_count} samples for the speaker")  // All 5,952 are there.
}
```

- **Hushing** takes a sound 496 samples at a time from its start, including a short last part. A part becomes all zeros if none of its samples is further from zero than the level, and otherwise stays as it was. Nothing is hushed unless you ask.
- **Packing** refuses a book that's larger than the chip with a `ChipTooSmall`, whose text is "the book needs 1792 bytes, but the chip has only 1791". An exact fit is accepted. A book that its directory can't count is refused as `TooLarge` first. A sound that stops dead rings on briefly, so the block after it may keep its page.
- **Playing** gives the plain book's samples, lengths and block numbers, and finds any block in constant time. A stored page that's been zeroed or erased is refused, and isn't taken for silence. A player that was built before there were packed images refuses one as not a book of sounds.

To build a player of your own, read the layout at the top of packed.stet and page_map.stet.

## How it sounds
On the demo's calls, the codec's noise is 46 dB below the sound at the median, and 25 dB at worst. A steady sound stays clear to its last sample, whatever its length, and a silent call is stored exactly.

Sounds with sharp edges do much worse, since the codec takes a few samples to catch up with a leap. For a square wave or a sawtooth, the noise is only 5 to 14 dB below the sound. Short ones do worse still. A knock of a millisecond may get only 3 dB, and a click of a few samples all but vanishes.

### How a call opens
The encoder starts a call as if it had been sounding all along, so that its first samples have no leap to catch up with. A steady tone therefore opens as clearly as it goes on, and one that's cut to loop doesn't tick at its join. If the tone has at least 1,000 samples and a height of at least 100, none of its first hundred samples misses by more than four times the worst miss after them, plus 2% of its height. There are two exceptions:

- A call whose first two samples are each within 7 of zero starts from silence. A faint tone that opens like that can miss by up to about 9.
- A tone of height 110, within 0.01 Hz of 7,350, can miss by one unit more than the limit.

**That limit is only promised of a single steady tone.** Any other sound can open worse, and can then tick at every round when its button is held. Of 4,000 chords of four tones, 7 opened beyond the limit, and one of those missed by 13,586.

It's proved that every encoder starts a call in the same state, and that one which opens within 7 of zero starts from silence. The limit is only tested, on half a million tones, by test/tones.stet. The choice is made in opening.stet, and takes a few tenths of a microsecond, or about 3 µs if the sound repeats itself within sixteen samples.

## The functions
| Function | What it does |
|-|-|
| `encode_book(sample_rate, sounds)` | Encodes every call, and returns the chip's image. It gives the same bytes as the next two, and for many calls it takes less time and memory. |
| `encode(samples)` | Encodes one call. The result has its `blocks`, the `reconstructed` samples that they'll decode to, and `call()` to play them. |
| `chip_image(sample_rate, calls)` | Returns a directory and the calls' blocks, as one image. |
| `encode_packed_book(sample_rate, sounds, chip_size)` | Does what `encode_book` does, but leaves out the silent blocks. It refuses an image of more than `chip_size` bytes. |
| `packed_chip_image(sample_rate, calls, chip_size)` | Gives the same bytes from calls that are already encoded. |
| `hushed(samples, level)` | Returns the sound with its hiss turned into silence. The level is from 0 to 32,767. |
| `Book.open(image)` | Checks the directory of a plain or a packed image. A book has a `sample_rate` and a `call_count`. |
| `book.call(number)` | Finds a call in constant time, or returns none. A call has a `sample_count` and a `block_count()`. |
| `Call.new(blocks, sample_count)` | Makes a call from blocks that you've stored your own way. |
| `call.decode_block(number, edit out)` | Decodes any one block, and returns how many samples it had. It refuses a `number` that the call has no block for. `out` must have room for `samples_per_block`. |
| `decode_block(bytes, edit out)` | Does the same for a lone block, such as a page that you've read from the chip. |
| `call.decode(edit out)` | Decodes the whole call, up to thirty-two blocks at a time. It refuses a call that has more samples than `out` has room for. |
| `call.decode_in_sequence(edit out)` | Does the same a block at a time, which is slower. |
| `call.decode_repeating(position, edit out)` | Fills all of `out`, whatever its size, with the call played over and over, from `position` samples in. |

A player or a chip-making program that says `must not panic` can be released, whichever of these it calls. It needs no check of its own on anything that comes from the chip.

### Refusals
`Book.open` refuses a whole image with a `BadBook`, if it isn't a book of sounds, is cut short or has an impossible directory. Any way of making an image fails with `TooLarge` if the book has more calls, pages or samples in one call than the directory's 32-bit numbers can count.

A call's methods refuse with a `BadCall`, which has a `block` and a `reason`. They leave `out` untouched, and what's good in the call can still be played.

| `reason` | When | Example of its text |
|-|-|-|
| `:truncated` | The block isn't all there. | block 2: the block is cut short |
| `:impossible_header` | Its header is impossible. | block 2: the block's header is impossible |
| `:no_such_block` | Its number is negative, or `block_count()` or more, even if the call's bytes go on. An empty call that's asked to repeat has no block 0. | block 2: the call has no such block |
| `:too_long(sample_count, room)` | The whole call doesn't fit in `out`, even if it has a bad block too. `block` is the first that doesn't fit. | the call has 3248 samples, but there's room for only 2000 |

Those are the cases of `CallFault`. A lone block is refused with a `BadBlock`, which has only the first two.

There's no checksum, so other damage goes unnoticed. It can turn a block into noise at full volume, or change the book's sample rate, and a flipped bit in a plain directory can lose the last calls. A write that stops partway through a page can play as 22 ms at full volume, and a new book that's half written over an old one can play the old one's sounds. So read a chip back after you write it.

## What's proved
The compiler proves these rules for every input to [the package's functions](#the-functions). Those that involve several functions are in proved.stet, and the longer arguments are in proofs/.

### Playing
- **What's played is what the encoder reconstructed.** That holds for `decode`, `decode_in_sequence` and both `decode_block`s, and none of them writes past the last sample.
- **A block sounds the same alone as in sequence,** even in a call that no encoder wrote. In an encoded call, a decoder that started at the first header and never restarted would give the same samples too.
- **A held button plays the call's own samples in order, over and over, with none dropped or added,** from any position and through buffers of any sizes. If a call has samples and `decode` can play it, every fill succeeds and repeats those samples.
- **Each button plays its own sound.** An image from `encode_book` or `chip_image` opens, whatever follows it on the chip. Each number finds the call that was stored under it, and any other number finds none.
- **A packed book plays as the plain one does.** It opens, whatever follows it on the chip, and has the same sample rate and buttons. Each button gives the same samples or the same refusal: whole, at any block, or held from any position.
- **Opening a book, finding a call and decoding allocate nothing, and always end.**

### Making a book
- **The book fits.** The plain image of any two hundred calls, of five million to a billion samples in all, takes under 26.5% of their size.
- **A packed image is never larger than the chip,** or than a page for each block that isn't silent plus the directory's allowance. The allowance is 32 bytes, 24 for each call and 1 for each block, rounded up to whole pages.
- **A book is refused exactly when it's too big.** It's `TooLarge` if the directory's 32-bit numbers can't count it. Otherwise it's `ChipTooSmall`, with both sizes, if its packed image is larger than the chip.
- **The same sounds give the same bytes.** The fast encoders agree with the plain one, `encode_book` with `chip_image`, and the two ways to pack with each other. Every chip that has room gets the same image.
- **Hushing zeroes exactly the parts that have no sample beyond the level,** and changes nothing else.
- **Each block gets the predictor with the least total error on its original samples.** How near the played sound comes to the original is only tested.

### Refusing
- **A refusal writes nothing into your buffer.**
- **A block is refused exactly when it's bad, or the call has no such block.** A bad block is one that's cut short or has an impossible header. In a call, that includes a header with the wrong number of samples for its place. The refusal gives the right reason, and in a call, the block's number.
- **A whole call is refused exactly when it doesn't fit its buffer or has a bad block.** The refusal gives both lengths if it doesn't fit, and otherwise names the first bad block.
- **A held button's fill is refused exactly when it needs a sample from a bad block or from an empty call.** The refusal names the first block that it needs and can't play.
- **An image is refused exactly when it isn't a book, has an impossible directory or is cut short.** The `BadBook` names the first thing that's wrong. What's in the blocks makes no difference to whether it opens.
- **A good image that loses its end is either called `truncated` or plays as before.**
- **In a packed image that opens, each stored block has a page of its own,** outside the directory.
- **No samples or bytes can crash the package,** short of running out of memory. That holds whatever buffer a player brings for a whole call or a held button, and whichever block or position it asks for.

### Where the proofs stop
- **"Cut short" means that the bytes you pass end too soon.** A half-written chip still has its full length. It can open, and a half-written block can play as noise.
- **A caller's own mistakes panic.** Those are a buffer of under `samples_per_block` for either `decode_block`, a negative position, a sample rate of 0, a hush level outside 0 to 32,767, and a length outside 0 to 2^56 for `Call.new`.
- **The compiler is trusted** to make vector code and parallel loops give a plain loop's result.
- **The claims share some definitions with the code:** the tables and the arithmetic of one sample in adpcm.stet, and where a code sits in its byte. Every version is proved to agree with those. That they're the format described here is only tested. They also share opening.stet's choice of a first state.

## What's only tested
- **The shared definitions follow the format.** The decoders are compared with a slow model that shares nothing with them, there are samples and blocks worked by hand, and the whole book's CRC is fixed.
- **Real builds keep the rules.** The scripts in test/ encode and play the whole book on this machine's cores and vectors, and again on one to three cores without AVX-512.
- **What's played sounds like the original.** Tests cover the demo's calls, steady tones and silence. The other figures in [How it sounds](#how-it-sounds) were measured by hand. Nobody has listened to the animals yet: they were checked by their spectrograms.
- **Programs that say `must not panic` are released.** test/player.sh and test/maker.sh release one for each way to play a book or make one.
- **The three examples above run as shown.** test/readme.sh runs them, and also tries the held-button one on empty and damaged calls.
- **A fill's time doesn't grow with the position or the call's length.** Tests fill buffers at the largest position, and from a call of 2^56 samples.
- **`picturebook.hushed` returns the answer of the proved function in hush.stet,** for the same sound and level.
- **Each refusal has the right text.**
- **The demo works.** It's outside the proofs, so tests check that its calls have about ten million samples, and that its packed book fits 4 MiB.

## How it works
Each sample is predicted from the two before it, and a four-bit code corrects the guess by a number of steps. Large codes move up a table of 104 steps, and small ones move down it. A block is 256 bytes: a header of 8, and the codes of up to 496 samples. The header holds all of the decoder's state, and says which of 16 predictors suits the block. The arithmetic is in adpcm.stet, and the formats are at the top of block.stet and book.stet.

encoded.stet encodes a call, call.stet and repeat.stet play one, and book.stet and packed.stet lay calls out on a chip. Callers import only picturebook.stet. Read the comment at its top before you add a `proved require` anywhere.

A program that imports the package proves some of its claims again, so its first `stet prove` takes about a minute. slow/importer.sh checks that it passes. The gate doesn't run that, so run it after you change a claim.

## Speed
Each job has a plain version that says what it has to do, and a fast one that gives the same answers.

| Job | Plain | Fast | How |
|-|-|-|-|
| Choosing a predictor | `block.best_predictor` | fit.stet | A floor on each one's error rules most of them out. |
| Encoding a block | `block.encode` | coder.stet | Tables take the place of the division. |
| Encoding a call | `Encoded.in_sequence` | stretches.stet | Four stretches start from guesses, and are mended where they join. |
| Encoding a book | `book.encode_one_by_one` | chorus.stet | Each call has a lane of a vector. |
| Decoding a block | `block.play` | single.stet, keys.stet | Vectors work out all the steps first. |
| Decoding a call | `Call.decode_in_sequence` | lanes.stet | Each block has a lane of a vector. |

The tables take 13 KB for decoding, and 130 KB more for encoding.

`encode` uses up to four cores for a call of more than about 11,000 samples, and `encode_book` and `encode_packed_book` use one for every thirty-two calls. `STET_CORES` limits that, and the bytes are the same on any number. Decoding stays on the caller's thread.

bench/book.stet makes the demo's image and presses every button ten times, half by blocks and half as whole calls. These are its times for one round, on a shared Intel Xeon with AVX-512, where they drift by a third. Its memory peaks at 33 MB, of which the sounds are 20, or at 58 MB by `encode` and `chip_image`.

| Work | Four cores | One core |
|-|-|-|
| Making the image by `encode_book` | 9 ms | 25 ms |
| Making it by `encode` and `chip_image` | 35 ms | 80 ms |
| A thousand presses, a block at a time | 83 ms | 83 ms |
| A thousand presses, as whole calls | 24 ms | 24 ms |

    stet build bench/book.stet -o tmp/book && tmp/book            # or tmp/book --one-by-one
    stet build bench/unusual.stet -o tmp/unusual && tmp/unusual   # tiny, noisy and clipped sounds
