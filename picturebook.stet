// Stores sixteen-bit sound at four bits a sample, in blocks that can each be played by themselves.

pub module

// A player or a maker with this same line has to be releasable. Its release proves our guards
// again, but can only assume that our ordinary code returns, and no guard may rest on that. So no
// `proved require` in the package may call ordinary code, even through a spec function. Where one
// would, use a spec version of that code, or make it the condition of a `claim if`.
//
// `stet prove` doesn't notice a slip here, but test/player.sh and test/maker.sh do.
must not panic

import ./block
import ./book
import ./call
import ./encoded
import ./hush
import ./single

pub const block_size = block.block_size
pub const samples_per_block = block.samples_per_block

pub type BadBlock = block.BadBlock
pub type BadBook = book.BadBook
pub type BadCall = call.BadCall
pub type Book = book.Book
pub type Call = call.Call
pub type CallFault = call.CallFault
pub type ChipTooSmall = book.ChipTooSmall
pub type Encoded = encoded.Encoded
pub type HushLevel = hush.HushLevel
pub type Position = call.Position
pub type SampleRate = book.SampleRate
pub type TooLarge = book.TooLarge

// Returns a sound in which each block's worth of samples is all zeros, if none of them was further
// from zero than `level`. The other samples are as they were.
pub fn hushed(samples: [i16], level: HushLevel) -> List<i16> { hush.hushed(samples, level) }

// Encodes one call. The result has its blocks, and the samples that they'll decode to.
pub fn encode(samples: [i16]) -> Encoded { Encoded.of(samples) }

// Returns the bytes to write to the chip, which `Book.open` reads. The calls are numbered from 0.
pub fn chip_image(sample_rate: SampleRate, calls: [Encoded]) -> List<u8> fails TooLarge {
  claim succeeds == book.is_countable(book.lengths_of_calls(calls))

  book.image_of(sample_rate, calls)
}

// Returns the same bytes as `chip_image` does for each sound's `encode`. It's several times as fast
// for many sounds, and needs no memory for their reconstructed samples.
pub fn encode_book(sample_rate: SampleRate, sounds: [List<i16>]) -> List<u8> fails TooLarge {
  claim succeeds == book.is_countable(book.lengths_of_sounds(sounds))
  claim never panics
  claim terminates
  claim if succeeds { book.is_image_of(result, sample_rate, sounds) }

  book.encode(sample_rate, sounds)
}

// Returns an image that plays just as `chip_image`'s does, but has no page for a silent block. It's
// refused if it has more than `chip_size` bytes.
pub fn packed_chip_image(sample_rate: SampleRate, calls: [Encoded], chip_size: Int) -> List<u8>
    fails TooLarge | ChipTooSmall {
  spec size = book.packed_size_for(calls)
  spec is_countable = book.is_countable(book.lengths_of_calls(calls)) and size < 256 << 32

  claim (fails TooLarge) == not is_countable
  claim succeeds == (is_countable and size <= chip_size)
  claim if fails ChipTooSmall(refusal) { refusal.needed == size and refusal.chip_size == chip_size }
  claim if succeeds { result.size == size }

  plain = book.image_of(sample_rate, calls)
  proof book.packed_size_follows_the_calls(plain, sample_rate, calls)
  book.pack(plain, chip_size)
}

// Returns the same bytes as `packed_chip_image` does for each sound's `encode`, and saves time and
// memory as `encode_book` does.
pub fn encode_packed_book(sample_rate: SampleRate, sounds: [List<i16>], chip_size: Int) -> List<u8>
    fails TooLarge | ChipTooSmall {
  book.pack(book.encode(sample_rate, sounds), chip_size)
}

// Decodes the block that `bytes` begins with into the start of `out`, and returns how many samples
// it had. This suits a player that reads a page at a time. If it fails, `out` is untouched.
pub fn decode_block(bytes: [u8], edit out: [i16]) -> Size fails BadBlock {
  require out.size >= samples_per_block

  claim never allocates
  claim terminates
  claim fails == not block.has_possible_header(bytes)
  claim if fails reason { (reason is :truncated) == (bytes.size < 256) }
  claim if fails { out == old out }
  claim if succeeds { out == block.sound_of(bytes[..256]) + (old out)[result..] }

  header = block.Header.read(bytes)
  single.play(header, bytes[..block_size], edit out[..header.count])
  header.count
}
