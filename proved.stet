// Rules that take several calls to state. Each function makes those calls, and most have to return
// true for every input.

must not panic

import ./book
import ./call
import ./encoded { restarting_changes_nothing }
import ./encoding_spec { played_through }
import ./picturebook {
  BadCall, Book, Call, ChipTooSmall, Encoded, Position, SampleRate, TooLarge, block_size,
  chip_image, decode_block, encode, encode_book, encode_packed_book, packed_chip_image,
  samples_per_block,
}

// Any block of any sound decodes to what the encoder reconstructed, whether it's reached through
// its call or read as a lone page.
pub fn a_block_plays_what_was_reconstructed(samples: [i16], number: Size) -> Bool {
  require number * samples_per_block < samples.size

  claim succeeds and result

  encoded = encode(samples)
  start = number * samples_per_block
  expected = encoded.reconstructed[start..min(start + samples_per_block, samples.size)]
  var in_call = [i16(0); samples_per_block], alone = [i16(0); samples_per_block]
  count = encoded.call().decode_block(number, edit in_call)
  count_alone =
    decode_block(encoded.blocks[number * block_size..(number + 1) * block_size], edit alone)
  in_call[..count] == expected and alone[..count_alone] == expected
}

// Any sound decodes, as a whole call, to what the encoder reconstructed.
pub fn a_call_plays_what_was_reconstructed(samples: [i16]) -> Bool {
  claim succeeds and result

  encoded = encode(samples)
  var out = List.filled(samples.size, i16(0))
  encoded.call().decode(edit out)
  proof call.only_one_sound(encoded.blocks, out, encoded.reconstructed)
  out == encoded.reconstructed
}

// A decoder that played straight through, and never restarted at a header, would give the same
// samples.
pub proof fn playing_straight_through_sounds_the_same(samples: [i16]) {
  spec encoded = encode(samples)

  claim every at in 0..samples.size {
    played_through(encoded.blocks, at + 1).latest == encoded.reconstructed[at]
  } by {
    restarting_changes_nothing(encoded, at)
  }
}

// In any call that plays through, even one that no encoder wrote, a block sounds the same alone.
pub fn a_block_alone_matches_the_sequence(blocks: [u8], sample_count: Size, number: Size) -> Bool {
  require number * samples_per_block < sample_count

  claim succeeds and result

  var in_sequence = List.filled(sample_count, i16(0)), alone = [i16(0); samples_per_block]
  Call.new(blocks, sample_count).decode(edit in_sequence) catch _ { return true }

  // The sequence has each block's own sound, and so it has this one's.
  prove call.holds_sound(blocks, in_sequence)
  prove call.block_plays_its_part(blocks, number, in_sequence)
  count = decode_block(blocks[number * block_size..(number + 1) * block_size], edit alone)
  start = number * samples_per_block
  alone[..count] == in_sequence[start..min(start + samples_per_block, sample_count)]
}

// Both ways to decode a whole call write the same samples, or else give the same refusal.
pub fn both_decoders_agree(blocks: [u8], sample_count: Size, buffer: [i16]) -> Bool {
  claim result

  sound = Call.new(blocks, sample_count)
  var fast = copy buffer
  var plain = copy buffer
  var fast_refusal: BadCall? = none
  var plain_refusal: BadCall? = none
  sound.decode(edit fast) catch bad { fast_refusal = bad }
  sound.decode_in_sequence(edit plain) catch bad { plain_refusal = bad }

  fast == plain and fast_refusal == plain_refusal
}

// A player that checks nothing for itself survives any chip, with any buffer. A call is either
// refused with nothing written, or it fits and nothing is written past it.
pub fn any_buffer_is_safe_on_any_chip(chip: [u8], button: Int, buffer: [i16]) -> Bool {
  claim never panics
  claim result

  opened = Book.open(chip) catch _ { return true }
  found = opened.call(button) else return true
  var out = copy buffer
  found.decode(edit out) catch _ { return out == buffer }
  found.sample_count <= buffer.size and out[found.sample_count..] == buffer[found.sample_count..]
}

// So does one that asks for any block. It's either refused with nothing written, or it's one of the
// call's own.
pub fn any_block_is_safe_on_any_chip(chip: [u8], button: Int, number: Int, buffer: [i16]) -> Bool {
  require buffer.size >= samples_per_block

  claim never panics
  claim result

  opened = Book.open(chip) catch _ { return true }
  found = opened.call(button) else return true
  var out = copy buffer
  count = found.decode_block(number, edit out) catch _ { return out == buffer }
  0 <= number < found.block_count() and out[count..] == buffer[count..]
}

// So does one whose button is held, at any position. A refusal writes nothing.
pub fn any_fill_is_safe_on_any_chip(
  chip: [u8],
  button: Int,
  position: Position,
  buffer: [i16],
) -> Bool {
  claim never panics
  claim result

  opened = Book.open(chip) catch _ { return true }
  found = opened.call(button) else return true
  var out = copy buffer
  found.decode_repeating(position, edit out) catch _ { return out == buffer }
  true
}

// If a call plays whole and has samples, then no fill is refused, and each has the samples that are
// due from its position on.
pub fn a_fill_repeats_the_whole_call(sound: Call, position: Position, buffer: [i16]) -> Bool {
  require sound.sample_count > 0

  claim succeeds and result

  var whole = List.filled(sound.sample_count, i16(0)), out = copy buffer
  sound.decode(edit whole) catch _ { return true }
  sound.decode_repeating(position, edit out)
  every i in 0..out.size { out[i] == whole[Int((i128(position) + i) % whole.size)] }
}

// Whatever sizes of buffer a player uses, one after another, the child hears the call from its
// first sample to its last, and then the same again. Nothing is dropped or added.
pub fn a_held_button_drops_and_adds_nothing(sound: Call, sizes: [Size]) -> Bool {
  require sound.sample_count > 0

  claim succeeds and result

  var whole = List.filled(sound.sample_count, i16(0)), heard = List<i16>()
  sound.decode(edit whole) catch _ { return true }
  for size in sizes {
    invariant every at in 0..heard.size { heard[at] == whole[call.wrapped(at, whole.size)] }

    var buffer = List.filled(size, i16(0))
    sound.decode_repeating(heard.size, edit buffer)
    heard.extend(buffer)
  }

  every at in 0..heard.size {
    heard[at] == if at < whole.size { whole[at] } else { heard[at - whole.size] }
  }
}

// A book always opens, and each number finds the very call that was stored under it.
pub fn a_number_finds_its_own_call(
  sample_rate: SampleRate,
  calls: [Encoded],
  number: Size,
) -> Bool {
  require number < calls.size

  claim succeeds and result

  image = chip_image(sample_rate, calls) catch _ { return true }
  opened = Book.open(image)
  opened.sample_rate == sample_rate and opened.call(number) == calls[number].call()
}

// Encoding a book at once gives the same bytes as encoding its calls one by one.
pub fn both_encoders_agree(sample_rate: SampleRate, sounds: [List<i16>]) -> Bool {
  claim succeeds and result

  calls = sounds.map(samples => encode(samples))
  prove book.lengths_of_calls(calls) == book.lengths_of_sounds(sounds)
  at_once = encode_book(sample_rate, sounds) catch _ {
    _ = chip_image(sample_rate, calls) catch _ { return true }
    return false
  }

  one_by_one = chip_image(sample_rate, calls)
  proof book.only_one_image(at_once, one_by_one, sample_rate, sounds)
  at_once == one_by_one
}

// From the maker's sounds to the reader's ear: the book opens, whatever follows it on the chip, and
// each button plays what the encoder reconstructed of its own sound.
pub fn a_button_plays_its_own_sound(
  sample_rate: SampleRate,
  sounds: [List<i16>],
  spare: [u8],
  number: Size,
) -> Bool {
  require number < sounds.size

  claim succeeds and result

  image = encode_book(sample_rate, sounds) catch _ { return true }
  encoded = encode(sounds[number])
  spec stored = image
  chip = image + spare
  proof book.chip_holds_the_call(stored, spare, sample_rate, sounds, number, encoded)
  opened = Book.open(chip)
  found = opened.call(number) else return false
  var out = List.filled(found.sample_count, i16(0))
  found.decode(edit out)
  proof call.only_one_sound(encoded.blocks, out, encoded.reconstructed)
  opened.sample_rate == sample_rate
    and opened.call_count == sounds.size
    and found == encoded.call()
    and out == encoded.reconstructed
}

// A book that has lost its end is never called damaged or foreign. If it still opens, then only
// spare bytes were lost, and every call is as it was.
pub fn a_cut_book_is_called_truncated(image: [u8], size: Size, number: Int) -> Bool {
  require size <= image.size

  claim result

  whole = Book.open(image) catch _ { return true }
  cut = Book.open(image[..size]) catch reason { return reason is :truncated }
  cut.call(number) == whole.call(number)
}

// Any two hundred calls, of five million to a billion samples in all, are accepted and take under
// 26.5% of their size. This returns the size of their image.
pub fn two_hundred_calls_fit(sample_rate: SampleRate, sounds: [List<i16>]) -> Size {
  spec total = book.lengths_of_sounds(sounds).sum()

  require sounds.size == 200

  claim if 5_000_000 <= total <= 1_000_000_000 { succeeds and 1000 * result < 265 * 2 * total }

  proof book.pages_hold_the_samples(book.lengths_of_sounds(sounds), 200)
  proof book.pages_are_in_order(book.lengths_of_sounds(sounds), 200)
  encode_book(sample_rate, sounds).size
}

// A packed book opens, whatever follows it on the chip, and has the plain book's buttons. Each does
// the same as the plain one to any buffer: whole, at any block, or held from any position.
pub fn a_packed_book_plays_as_the_plain_one(
  sample_rate: SampleRate,
  sounds: [List<i16>],
  chip_size: Int,
  spare: [u8],
  button: Int,
  way: Way,
  buffer: [i16],
) -> Bool {
  require way is not :block(_) or buffer.size >= samples_per_block

  claim succeeds and result

  image = encode_packed_book(sample_rate, sounds, chip_size) catch _ { return true }
  plain = encode_book(sample_rate, sounds)

  // Spare bytes change neither the packed directory nor its pages.
  proof book.packing_stays(image, spare, plain)
  chip = image + spare
  proof book.packing_opens(chip, plain)
  (packed_book, plain_book) = (Book.open(chip), Book.open(plain))
  if packed_book.sample_rate != sample_rate or packed_book.call_count != sounds.size {
    return false
  }

  plain_call = plain_book.call(button) else return packed_book.call(button) is none
  packed_call = packed_book.call(button) else return false
  encoded = encode(sounds[button])
  proof book.chip_holds_the_call(plain, [], sample_rate, sounds, button, encoded)
  prove plain_call == encoded.call()
  proof book.packing_has_the_call(chip, plain, button, packed_call, encoded)
  play_alike(packed_call, plain_call, encoded.reconstructed, way, buffer)
}

pub type Way = whole | in_sequence | block(Int) | held(Position)

// Returns how many samples were played.
fn Way.play(self, sound: Call, edit out: [i16]) -> Size fails BadCall {
  require self is not :block(_) or out.size >= samples_per_block

  match self {
    :whole => sound.decode(edit out)
    :in_sequence => sound.decode_in_sequence(edit out)
    :block(number) => return sound.decode_block(number, edit out)
    :held(position) => {
      sound.decode_repeating(position, edit out)
      return out.size
    }
  }

  sound.sample_count
}

// Two calls that hold the same samples write the same ones, or else give the same refusal.
fn play_alike(a: Call, b: Call, samples: [i16], way: Way, buffer: [i16]) -> Bool {
  require way is not :block(_) or buffer.size >= samples_per_block
  proved require a.plays(samples) and b.plays(samples)

  claim result

  var a_out = copy buffer, b_out = copy buffer
  var a_refusal: BadCall? = none, b_refusal: BadCall? = none
  a_count = way.play(a, edit a_out) catch bad {
    a_refusal = bad
    0
  }

  b_count = way.play(b, edit b_out) catch bad {
    b_refusal = bad
    0
  }

  proof if way is :held(position) {
    call.repeating_keeps_the_sound(a, samples, position, buffer.size)
    call.repeating_keeps_the_sound(b, samples, position, buffer.size)
  } else if way is not :block(_) and samples.size <= buffer.size {
    call.only_one_sound(a.blocks(), a_out[..samples.size], samples)
    call.only_one_sound(b.blocks(), b_out[..samples.size], samples)
  }

  a.sample_count == b.sample_count
    and a_count == b_count
    and a_out == b_out
    and a_refusal == b_refusal
}

// A packed image is never larger than the chip, or than a page for each block that isn't silent
// plus the directory's allowance. This returns its size.
pub fn a_packed_book_fits(sample_rate: SampleRate, calls: [Encoded], chip_size: Int) -> Size {
  spec allowance = 32 + 24 * calls.size + book.blocks_before(calls, calls.size)
  spec most = 256 * ((allowance + 255) / 256 + book.sounding_before(calls, calls.size))

  claim if succeeds { result <= chip_size and result <= most }
  claim if fails ChipTooSmall(_) { chip_size < most }

  packed_chip_image(sample_rate, calls, chip_size).size
}

type Outcome = packed(List<u8>) | too_large | too_small(ChipTooSmall)

// Packing straight from the sounds gives the same bytes as packing their calls, or the same
// refusal.
pub fn both_packers_agree(sample_rate: SampleRate, sounds: [List<i16>], chip_size: Int) -> Bool {
  claim result

  calls = sounds.map(samples => encode(samples))
  prove book.lengths_of_calls(calls) == book.lengths_of_sounds(sounds)
  at_once = (Outcome.packed(encode_packed_book(sample_rate, sounds, chip_size))) catch e {
    match e {
      TooLarge(_) => Outcome.too_large
      ChipTooSmall(refusal) => Outcome.too_small(refusal)
    }
  }

  one_by_one = (Outcome.packed(packed_chip_image(sample_rate, calls, chip_size))) catch e {
    match e {
      TooLarge(_) => Outcome.too_large
      ChipTooSmall(refusal) => Outcome.too_small(refusal)
    }
  }

  proof if book.encode(sample_rate, sounds) returns a
      and book.image_of(sample_rate, calls) returns b {
    book.only_one_image(a, b, sample_rate, sounds)
  }

  at_once == one_by_one
}

pub fn the_chip_never_changes_the_image(
  sample_rate: SampleRate,
  calls: [Encoded],
  chip_size: Int,
  other_size: Int,
) -> Bool {
  claim result

  image = packed_chip_image(sample_rate, calls, chip_size) catch _ { return true }
  other = packed_chip_image(sample_rate, calls, other_size) catch _ {
    return other_size < image.size
  }

  proof if book.image_of(sample_rate, calls) returns plain {
    book.only_one_packing(image, other, plain)
  }

  image == other
}
