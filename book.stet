// A book is the image of a memory chip: a directory, and then each call's blocks in order.
//
//   bytes 0 to 3    "MOO1"
//   bytes 4 to 7    the samples per second, which can't be 0
//   bytes 8 to 11   how many calls there are
//   8 bytes a call  the page that it starts at, and then how many samples it has
//
// Numbers are four bytes, little-endian. A page is as long as a block, and the directory is padded
// with zeros to a whole number of them, so no block crosses from one page to the next.
//
// That's a plain image. packed.stet has the other kind.

part packed, proofs/book, proofs/packed

must not panic

import parallel
import ./block { block_size, blocks_for, page_of }
import ./call { Call }
import ./chorus { blocks_of, bytes_before, most_calls }
import ./encoded { Encoded }
import ./encoding_spec { is_encoding, only_one_encoding, part_of }
import ./little_endian { number_at }
import ./opening
import ./page_map { kept_before }

const signature = "MOO1"
const directory_start = 12
const entry_size = 8

pub type SampleRate = u32 where it > 0

pub type BadBook = not_a_book | truncated | impossible_directory

BadBook is Shown {
  fn text(self) -> Text {
    match self {
      :not_a_book => "this isn't a book of sounds"
      :truncated => "the book is cut short"
      :impossible_directory => "the book's directory is impossible"
    }
  }
}

pub data TooLarge {}

TooLarge is Shown {
  fn text(self) -> Text {
    "a book can't count past 4,294,967,295 calls, pages or samples in a call"
  }
}

// Returns the image of a book whose calls are numbered from 0, in the order given.
pub fn image_of(sample_rate: SampleRate, calls: [Encoded]) -> List<u8> fails TooLarge {
  claim succeeds == is_countable(lengths_of_calls(calls))
  claim if succeeds {
    is_book(result) and result.load_le32(4) == sample_rate and result.load_le32(8) == calls.size
  }

  claim if succeeds {
    every number in 0..calls.size { entry_finds_call(result, number, calls[number]) }
  }

  claim if succeeds { is_laid_out(result, sample_rate, lengths_of_calls(calls)) }

  lengths: List<Size> = calls.map(encoded => encoded.reconstructed.size)
  var image = directory_of(sample_rate, lengths)
  for at, encoded in calls {
    invariant image.size == first_page(lengths, at) * block_size
    invariant has_directory(image, sample_rate, lengths)
    invariant every done in 0..at { entry_finds_call(image, done, calls[done]) }

    image.extend(encoded.blocks)
  }

  image
}

// Encodes sounds straight into the image of their book, with a chorus of them on each core.
pub fn encode(sample_rate: SampleRate, sounds: [List<i16>]) -> List<u8> fails TooLarge {
  claim succeeds == is_countable(lengths_of_sounds(sounds))
  claim if succeeds { is_book(result) and is_image_of(result, sample_rate, sounds) }
  claim same as encode_one_by_one

  lengths: List<Size> = sounds.map(samples => samples.size)
  var image = directory_of(sample_rate, lengths)
  var bounds: List<Int> = [image.size]
  for k in 0..sounds.size.ceil_div(most_calls) {
    invariant bounds.size == k + 1 and bounds[k] == image.size

    // Making room for a chorus doesn't disturb the directory.
    invariant has_directory(image, sample_rate, lengths)

    proof chorus_has_its_pages(sounds, k, min(32, sounds.size - 32 * k))
    image.grow_by(chorus.size_of(sounds.chunk_up_to(k, most_calls)), 0)
    bounds.push(image.size)
  }

  encode_choruses(sounds, bounds, edit image)
  proof laid_out_is_a_book(image, sample_rate, lengths)
  proof if encode_one_by_one(sample_rate, sounds) returns plain {
    only_one_image(image, plain, sample_rate, sounds)
  }

  image
}

// Fills in the calls of an image, given where each chorus starts.
inline fn encode_choruses(sounds: [List<i16>], bounds: [Int], edit image: [u8]) {
  proved require are_bounds_of(bounds, sounds) and bounds[bounds.size - 1] == image.size

  claim every at in 0..bounds[0] { image[at] == (old image)[at] }
  claim every number in 0..sounds.size { has_encoded_sound(image, sounds, number) }

  // The parts are in order, since the calls are.
  prove every k in 1..bounds.size { 0 <= bounds[k - 1] <= bounds[k] <= image.size }

  parallel.parts(edit image, bounds, (k, edit blocks) => {
    // A chorus doesn't disturb the directory.
    invariant every at in 0..bounds[0] { image[at] == (old image)[at] }

    // Nor the calls before its own.
    invariant every number in 0..min(32 * k, sounds.size) {
      has_encoded_sound(image, sounds, number)
    }

    spec before = image
    proof chorus_has_its_pages(sounds, k, min(32, sounds.size - 32 * k))
    chorus.encode(sounds.chunk_up_to(k, most_calls), edit blocks)

    // Its part of the image is just where the directory puts its calls.
    proof chorus_is_added(before, blocks, sounds, k)
  })
}

// The plain version of `encode`.
fn encode_one_by_one(sample_rate: SampleRate, sounds: [List<i16>]) -> List<u8> fails TooLarge {
  claim succeeds == is_countable(lengths_of_sounds(sounds))
  claim if succeeds { is_image_of(result, sample_rate, sounds) }

  calls = sounds.map(samples => Encoded.of(samples))
  prove lengths_of_calls(calls) == lengths_of_sounds(sounds)
  image_of(sample_rate, calls)
}

// Returns a book's directory, in a list that has room for exactly its calls too.
fn directory_of(sample_rate: SampleRate, lengths: [Size]) -> List<u8> fails TooLarge {
  claim succeeds == is_countable(lengths)
  claim if succeeds {
    result.size == first_page(lengths, 0) * block_size
      and has_directory(result, sample_rate, lengths)
  }

  var image = copy signature.bytes
  image.put_le32(sample_rate)
  image.put_le32(u32.of(lengths.size) else fail TooLarge {})
  var page = directory_pages(lengths.size)
  for at, length in lengths {
    invariant image.size == entry_at(at) and page == first_page(lengths, at)

    // Adding an entry disturbs nothing before it.
    invariant has_preamble(image, sample_rate, lengths.size) and lists_calls(image, lengths, at)

    image.put_le32(u32.of(page) else fail TooLarge {})
    image.put_le32(u32.of(length) else fail TooLarge {})
    page += blocks_for(length)
  }

  image.reserve_exact(page * block_size - image.size)
  image.grow_to(directory_pages(lengths.size) * block_size, 0)
  image
}

// A book that's ready to play. It borrows the image.
pub type Book {
  image: [u8],
  map: [u8]?,  // Only a packed book has one.
  pub readonly sample_rate: SampleRate,
  pub readonly call_count: u32,
}
  claim entry_at(@call_count) <= @image.size
  claim if @map is none {
    every number in 0..@call_count { Entry.read(@image, number).end() <= @image.size }
  }
  claim if @map is some(map) {
    is_packed_book(@image) and @call_count == number_at(@image, 8) and map == map_in(@image)
  }

// Checks the directory, and that every call is there, but reads no block. Whatever follows the last
// call is ignored, since a chip is usually larger than its book.
pub fn Book.open(image: [u8]) -> Book fails BadBook {
  claim never allocates
  claim terminates
  claim succeeds == if is_packed(image) { packed_fault(image) is none } else { is_book(image) }
  claim if fails reason {
    if is_packed(image) { packed_fault(image) == reason } else { is_first_fault(image, reason) }
  }

  claim if succeeds {
    result.image == image
      and (result.map is not none) == is_packed(image)
      and result.sample_rate == image.load_le32(4)
      and result.call_count == image.load_le32(8)
  }

  if image.size < directory_start { fail :truncated }
  is_plain = image.starts_with(signature)
  if not is_plain and not image.starts_with(packed_signature) { fail :not_a_book }
  sample_rate = SampleRate.of(image.load_le32(4)) else fail :impossible_directory
  call_count = image.load_le32(8)
  var end = directory_pages(call_count) * block_size
  if end > image.size { fail :truncated }

  // Each call has to start where the one before it ends, so none can play another's blocks.
  for number in 0..call_count {
    invariant end == due_byte_at(image, number) and end >= 256 * pages_to_list(call_count)
    invariant every done in 0..number { start_byte_at(image, done) == due_byte_at(image, done) }

    entry = Entry.read(image, number)
    if entry.start() != end { fail :impossible_directory }
    end = entry.end()
    if is_plain and end > image.size { fail :truncated }
  }

  if is_plain { return Book { image, map: none, sample_rate, call_count } }
  block_count = end / block_size - directory_pages(call_count)
  Book { image, map: checked_map(image, call_count, block_count), sample_rate, call_count }
}

// Finds a call in constant time. It's none if the book has no call with that number.
pub fn Book.call(self, number: Int) -> Call? {
  claim never allocates
  claim terminates
  claim (result is none) == (number < 0 or number >= @call_count)
  claim if @map is not none and result is some(found) { is_packed_call(found, @image, number) }

  if not (0 <= number < @call_count) { return none }
  entry = Entry.read(@image, number)
  map = @map else return Call.new(@image[entry.start()..entry.end()], entry.sample_count)
  proof packed_call_has_its_pages(@image, number)
  first_block = entry.page - directory_pages(@call_count)
  call.packed(@image[..page_map.page_count(map) * block_size], map, first_block, entry.sample_count)
}

type Entry { page: u32, sample_count: u32 }

fn Entry.read(image: [u8], number: Size) -> Entry {
  require entry_at(number) + entry_size <= image.size

  at = entry_at(number)
  Entry { page: image.load_le32(at), sample_count: image.load_le32(at + 4) }
}

fn Entry.start(self) -> Int { Int(@page) * block_size }
fn Entry.end(self) -> Int { @start() + blocks_for(@sample_count) * block_size }

fn entry_at(number: Size) -> Int { directory_start + number * entry_size }
fn directory_pages(call_count: Size) -> Int { entry_at(call_count).ceil_div(block_size) }

// The rest of this file says what an image means, for the claims. It calls none of the code above,
// so the two check each other. A program that imports the package couldn't prove these claims if it
// did, since it can't assume that our code returns.

spec fn is_book(image: [u8]) -> Bool {
  if image.size < 12 or image[..4] != "MOO1" or number_at(image, 4) == 0 { return false }
  count = number_at(image, 8)
  pages_to_list(count) * 256 <= image.size
    and every number in 0..count { is_in_place(image, number) }
}

// Whether a reason fits the first thing that's wrong with an image, reading from its start.
spec fn is_first_fault(image: [u8], reason: BadBook) -> Bool {
  if image.size < 12 { return reason is :truncated }
  if image[..4] != "MOO1" { return reason is :not_a_book }
  if number_at(image, 4) == 0 { return reason is :impossible_directory }
  count = number_at(image, 8)
  if pages_to_list(count) * 256 > image.size { return reason is :truncated }
  any number in 0..count {
    is_misplaced = start_byte_at(image, number) != due_byte_at(image, number)
    (every before in 0..number { is_in_place(image, before) })
      and not is_in_place(image, number)
      and if is_misplaced { reason is :impossible_directory } else { reason is :truncated }
  }
}

spec fn is_in_place(image: [u8], number: Int) -> Bool {
  require 0 <= number, 20 + 8 * number <= image.size

  start_byte_at(image, number) == due_byte_at(image, number)
    and end_byte_at(image, number) <= image.size
}

// Where a call has to start, which is at the end of the directory or of the call before it.
spec fn due_byte_at(image: [u8], number: Int) -> Int {
  require 0 <= number, 12 + 8 * number <= image.size

  if number == 0 {
    pages_to_list(number_at(image, 8)) * 256
  } else {
    end_byte_at(image, number - 1)
  }
}

// What the directory says of a call: where it starts, how many samples it has, and where it ends.
spec fn start_byte_at(image: [u8], number: Int) -> Int {
  require 0 <= number, 20 + 8 * number <= image.size

  256 * number_at(image, 12 + 8 * number)
}

spec fn length_at(image: [u8], number: Int) -> Int {
  require 0 <= number, 20 + 8 * number <= image.size

  number_at(image, 16 + 8 * number)
}

spec fn end_byte_at(image: [u8], number: Int) -> Int {
  require 0 <= number, 20 + 8 * number <= image.size

  start_byte_at(image, number) + 256 * ((length_at(image, number) + 495) / 496)
}

spec fn pages_to_list(call_count: Int) -> Int { (12 + 8 * call_count + 255) / 256 }

// Whether the directory's entry for a number has a call's length, and leads to its very blocks.
spec fn entry_finds_call(image: [u8], number: Size, encoded: Encoded) -> Bool {
  if 20 + 8 * number > image.size { return false }
  length_at(image, number) == encoded.reconstructed.size
    and end_byte_at(image, number) <= image.size
    and image[start_byte_at(image, number)..end_byte_at(image, number)] == encoded.blocks
}

pub spec fn lengths_of_sounds(sounds: [List<i16>]) -> [Int] { sounds.map(samples => samples.size) }

pub spec fn lengths_of_calls(calls: [Encoded]) -> [Int] {
  calls.map(encoded => encoded.reconstructed.size)
}

// Whether this is the image for some sounds. That decides every byte of it.
pub spec fn is_image_of(image: [u8], sample_rate: u32, sounds: [List<i16>]) -> Bool {
  is_laid_out(image, sample_rate, lengths_of_sounds(sounds))
    and every number in 0..sounds.size { has_encoded_sound(image, sounds, number) }
}

// Whether a sound's encoding is on the pages that the sounds' lengths give it. This doesn't read
// the directory.
spec fn has_encoded_sound(image: [u8], sounds: [List<i16>], number: Int) -> Bool {
  opaque

  require 0 <= number < sounds.size

  start = 256 * first_page(lengths_of_sounds(sounds), number)
  end = 256 * first_page(lengths_of_sounds(sounds), number + 1)

  // `state_for` is ordinary code, so an importer's proof needs this limit on the sound's size.
  end <= image.size
    and sounds[number].size <= Size.max_items()
    and is_encoding(image[start..end], opening.state_for(sounds[number]), sounds[number])
}

// Whether an image has the directory for calls of these lengths, and just enough room for them.
spec fn is_laid_out(image: [u8], sample_rate: u32, lengths: [Int]) -> Bool {
  has_directory(image, sample_rate, lengths)
    and image.size == 256 * first_page(lengths, lengths.size)
}

spec fn has_directory(image: [u8], sample_rate: u32, lengths: [Int]) -> Bool {
  end = 256 * pages_to_list(lengths.size)
  end <= image.size
    and has_preamble(image, sample_rate, lengths.size)
    and lists_calls(image, lengths, lengths.size)
    and every at in 12 + 8 * lengths.size..end { image[at] == 0 }
}

spec fn has_preamble(image: [u8], sample_rate: u32, count: Int) -> Bool {
  image.size >= 12
    and image[..4] == "MOO1"
    and number_at(image, 4) == sample_rate
    and number_at(image, 8) == count
}

// Whether the directory's first few entries are right, for calls with these numbers of samples.
spec fn lists_calls(image: [u8], lengths: [Int], count: Int) -> Bool {
  count <= lengths.size and 12 + 8 * count <= image.size and every number in 0..count {
    start_byte_at(image, number) == 256 * first_page(lengths, number)
      and length_at(image, number) == lengths[number]
  }
}

pub spec fn is_countable(lengths: [Int]) -> Bool {
  lengths.size < 1 << 32 and every number in 0..lengths.size {
    first_page(lengths, number) < 1 << 32 and lengths[number] < 1 << 32
  }
}

spec fn first_page(lengths: [Int], number: Int) -> Int {
  require 0 <= number <= lengths.size

  claim result >= pages_to_list(lengths.size)

  if number == 0 { return pages_to_list(lengths.size) }
  first_page(lengths, number - 1) + (max(lengths[number - 1], 0) + 495) / 496
}
