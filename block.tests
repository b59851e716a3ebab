import ./test/support/signals { tone }

fn decoded(block: [u8]) -> List<i16> {
  header = Header.read(block)
  var out = List.filled(header.count, i16(0))
  play(header, block, edit out)
  out
}

fn block_from(first_bytes: [u8]) -> List<u8> {
  var block = copy first_bytes
  block.grow_to(block_size, 0)
  block
}

test "a block's format, worked by hand" {
  // Predictor 0 always guesses 0, and the steps are 8, 20 and 16 eighths. So the codes 15, 8 and 6
  // stand for 7.5, 1.25 and -3, which are rounded down.
  expect decoded(block_from([3, 0, 0, 0, 0xfe, 0xff, 0x34, 0x12, 0x8f, 0x06])) == [7, 1, -3]

  var state = State { latest: -2, earlier: 0x1234, step: 0 }, samples: List<i16> = [7, 1]
  expect encode(edit state, edit samples) == block_from([2, 0, 0, 0, 0xfe, 0xff, 0x34, 0x12, 0x8f])
}

test "the header's two samples start the prediction" {
  // The guess is (126 * 1000 - 63 * 900) / 64, and code 8 adds nothing at the smallest step.
  expect decoded(block_from([1, 0, 3, 0, 0xe8, 3, 0x84, 3, 8])) == [1082]
}

test "a block decodes to what the encoder reconstructed" (
  start: State,
  first: i16,
  others: List<i16>,
) {
  var state = start, samples = [first] + others.first_items(samples_per_block - 1)
  block = encode(edit state, edit samples)
  expect decoded(block) == samples
  expect samples.last() == state.latest
}

test "a block that's cut short anywhere is refused" {
  block = block_from([1, 0])
  for size in 0..block_size { expect Header.read(block[..size]) fails :truncated }
}

test "each field of the header is refused just past its limit" {
  expect Header.read(block_from([0xf0, 1, 15, 103])).count == 496
  for bytes in [[u8(0xf1), 1, 15, 103], [0xf0, 1, 16, 103], [0xf0, 1, 15, 104], [0, 0, 15, 103]] {
    expect Header.read(block_from(bytes)) fails :impossible_header
  }
}

test "a blank page is refused" {
  expect Header.read(List.filled(block_size, each(u8(0), u8(0xff)))) fails :impossible_header
}

test "a higher tone gets a later predictor" {
  chosen = [0.01, 0.07, 0.16, 0.25, 0.35, 0.45].map(
    pitch => best_predictor(adpcm.silence, tone(496, pitch, 20_000.0))
  )
  expect chosen == [3, 5, 9, 12, 14, 15]
}
