// A book is the image of a memory chip: a directory, and then each call's blocks in order.
//
//   bytes 0 to 3    "MOO1"
//   bytes 4 to 7    the samples per second, which can't be 0
//   bytes 8 to 11   how many calls there are
//   8 bytes a call  the page that it starts at, and then how many samples it has
//
// Numbers are four bytes, little-endian. A page is as long as a block, and the directory is padded
// with zeros to a whole number of them, so no block crosses from one page to the next.

must not panic

import ./block { block_size }
import ./call { Call, Encoded, blocks_for }

const signature = "MOO1"
const directory_start = 12
const entry_size = 8

pub type SampleRate = u32 where it > 0

pub type BadBook = not_a_book | truncated | impossible_directory

BadBook is Shown {
  fn text(self) -> Text {
    match self {
      :not_a_book => "this isn't a book of sounds"
      :truncated => "the book is cut short"
      :impossible_directory => "the book's directory is impossible"
    }
  }
}

pub data TooLarge {}

TooLarge is Shown {
  fn text(self) -> Text {
    "a book can't count past 4,294,967,295 calls, pages or samples in a call"
  }
}

// Returns the image of a book whose calls are numbered from 0, in the order given.
pub fn image_of(sample_rate: SampleRate, calls: [Encoded]) -> List<u8> fails TooLarge {
  var image = copy signature.bytes
  image.put_le32(sample_rate)
  image.put_le32(u32.of(calls.size) else fail TooLarge {})
  var page = directory_pages(calls.size)
  for encoded in calls {
    image.put_le32(u32.of(page) else fail TooLarge {})
    image.put_le32(u32.of(encoded.reconstructed.size) else fail TooLarge {})
    page += blocks_for(encoded.reconstructed.size)
  }

  image.grow_to(directory_pages(calls.size) * block_size, 0)
  for encoded in calls { image.extend(encoded.blocks) }
  image
}

// A book that's ready to play. It borrows the image.
pub type Book { image: [u8], pub readonly sample_rate: SampleRate, pub readonly call_count: u32 }
  claim entry_at(@call_count) <= @image.size
  claim every number in 0..@call_count { Entry.read(@image, number).end() <= @image.size }

// Checks the directory, and that every call is there, but reads no block. Whatever follows the last
// call is ignored, since a chip is usually larger than its book.
pub fn Book.open(image: [u8]) -> Book fails BadBook {
  claim never allocates

  if image.size < directory_start { fail :truncated }
  if not image.starts_with(signature) { fail :not_a_book }
  sample_rate = SampleRate.of(image.load_le32(4)) else fail :impossible_directory
  call_count = image.load_le32(8)
  var end = directory_pages(call_count) * block_size
  if end > image.size { fail :truncated }

  // Each call has to start where the one before it ends, so none can play another's blocks.
  for number in 0..call_count {
    entry = Entry.read(image, number)
    if entry.start() != end { fail :impossible_directory }
    end = entry.end()
    if end > image.size { fail :truncated }
  }

  Book { image, sample_rate, call_count }
}

// Finds a call in constant time. It's none if the book has no call with that number.
pub fn Book.call(self, number: Int) -> Call? {
  claim never allocates

  if not (0 <= number < @call_count) { return none }
  entry = Entry.read(@image, number)
  Call.new(@image[entry.start()..entry.end()], entry.sample_count)
}

type Entry { page: u32, sample_count: u32 }

fn Entry.read(image: [u8], number: Size) -> Entry {
  require entry_at(number) + entry_size <= image.size

  at = entry_at(number)
  Entry { page: image.load_le32(at), sample_count: image.load_le32(at + 4) }
}

fn Entry.start(self) -> Int { Int(@page) * block_size }
fn Entry.end(self) -> Int { @start() + blocks_for(@sample_count) * block_size }

fn entry_at(number: Size) -> Int { directory_start + number * entry_size }
fn directory_pages(call_count: Size) -> Int { entry_at(call_count).ceil_div(block_size) }
