import ./sounds { buzz, decoded, medley }

// Generated calls try this helper too, and would otherwise ask it for enormous sounds.
type Length = Int where 0 <= it <= 1000

fn image_with(sizes: [Length]) -> List<u8> {
  image_of(22_050, sizes.map(size => Encoded.of(medley(size, size))))
}

test "a plain image's format, worked by hand" {
  image = image_with([497, 0, 1])
  expect image[..12] == ['M', 'O', 'O', '1', 0x22, 0x56, 0, 0, 3, 0, 0, 0]
  expect image[12..36].load_le32s(word => word) == [1, 497, 3, 0, 3, 1]
  expect image[36..256].all(byte => byte == 0)
  expect image[768..] == Encoded.of(medley(1, 1)).blocks
}

test "each number finds its own call" (sounds: List<List<i16>>, sample_rate: SampleRate) {
  calls = sounds.map(samples => Encoded.of(samples))
  image = image_of(sample_rate, calls)
  book = Book.open(image)
  expect book.sample_rate == sample_rate and book.call_count == calls.size
  for number, encoded in calls {
    expect decoded(try book.call(number)) == encoded.reconstructed
  }

  expect book.call(-1) is none and book.call(calls.size) is none
}

// The first page has room for 30 entries.
test "a directory that takes more than a page finds every call" {
  (count, pages) = each((0, 1), (30, 1), (31, 2))
  image = image_with(List.filled_by(count, number => number + 1))
  expect image.size == (pages + count) * 256
  book = Book.open(image)
  for size in 1..=count {
    expect decoded(try book.call(size - 1)) == Encoded.of(medley(size, size)).reconstructed
  }
}

test "a book that's cut short anywhere is refused" {
  image = image_with([600, 3])
  for size in 0..image.size { expect Book.open(image[..size]) fails :truncated }
}

test "the unused end of a chip is ignored" {
  chip = image_with([600, 3]) + List.filled(1000, u8(0xff))
  expect decoded(try Book.open(chip).call(1)) == Encoded.of(medley(3, 3)).reconstructed
}

test "a damaged directory is refused" {
  (at, word, reason) = each(
    (0, 0, BadBook.not_a_book),
    (4, 0, BadBook.impossible_directory),   // No samples per second.
    (8, 0xffff_ffff, BadBook.truncated),    // More calls than the image could list.
    (12, 0, BadBook.impossible_directory),  // A call that starts in the directory.
    (20, 2, BadBook.impossible_directory),  // A call that starts inside another.
    (24, 0xffff_ffff, BadBook.truncated),   // A call that's longer than the image.
  )

  var image = image_with([600, 3])
  image.store_le32(at, u32(word))
  expect Book.open(image) fails reason
}

fn refusal_text(image: [u8]) -> Text? {
  _ = Book.open(image) catch reason { return "{reason}" }
  none
}

test "an image that's refused says why" {
  expect refusal_text(List.filled(4096, u8(0xff))) == "this isn't a book of sounds"
  expect refusal_text(List.filled(4096, u8(0))) == "this isn't a book of sounds"
  expect refusal_text(List.filled(11, u8(0xff))) == "the book is cut short"

  var image = encode(22_050, [buzz()])
  image[4..8].fill(0)
  expect refusal_text(image) == "the book's directory is impossible"
}

test "a book that's too large says what its directory can't count" {
  expect "{TooLarge {}}"
    == "a book can't count past 4,294,967,295 calls, pages or samples in a call"
}

test "a book that's encoded at once is the same, at each edge of a chorus" {
  count = each(0, 1, 4, 5, 31, 32, 33, 64, 70)
  sounds = List.filled_by(count, number => medley(500 + 37 * number % 700, number))
  expect encode(8000, sounds) == encode_one_by_one(8000, sounds)
}
