// Why stretches that start from guesses end up as one encoding of the whole call.

part of stretches

spec fn sizes_fit(blocks: [u8], heard: [i16], samples: [i16]) -> Bool {
  heard.size == samples.size and blocks.size == 256 * ((samples.size + 495) / 496)
}

// Whether a block encodes its part from some state, and what's heard there is its sound.
spec fn is_done(blocks: [u8], heard: [i16], samples: [i16], number: Int) -> Bool {
  require sizes_fit(blocks, heard, samples), 0 <= number < blocks.size / 256

  page = page_of(blocks, number)
  encodes(page, start_of(page), part_of(samples, number))
    and part_of(heard, number) == sound_of(page)
}

// Whether each block is done, and starts where the one before it ends.
spec fn is_stretch(blocks: [u8], heard: [i16], samples: [i16]) -> Bool {
  sizes_fit(blocks, heard, samples) and every number in 0..blocks.size / 256 {
    is_done(blocks, heard, samples, number)
      and (number == 0 or start_of(page_of(blocks, number)) == end_of(page_of(blocks, number - 1)))
  }
}

spec fn first_state(blocks: [u8]) -> State {
  if blocks.size < 256 { adpcm.silence } else { start_of(page_of(blocks, 0)) }
}

spec fn last_state(blocks: [u8]) -> State {
  if blocks.size < 256 { adpcm.silence } else { end_of(page_of(blocks, blocks.size / 256 - 1)) }
}

// How a call is cut into stretches, each of `length` blocks but the last.
spec data Cut { samples: List<i16>, length: Int, count: Int }

spec fn Cut.fits(self, blocks: [u8], heard: [i16]) -> Bool {
  sizes_fit(blocks, heard, @samples)
    and @length >= 1
    and 1 <= @count <= 4
    and (@count - 1) * @length < blocks.size / 256 <= @count * @length
}

spec fn piece<T: Exact>(items: [T], k: Int, size: Int) -> [T] {
  from = min(max(k * size, 0), items.size)
  items[from..min(from + max(size, 0), items.size)]
}

spec fn Cut.blocks(self, blocks: [u8], k: Int) -> [u8] { piece(blocks, k, 256 * @length) }

spec fn Cut.has(self, blocks: [u8], heard: [i16], k: Int, end: State) -> Bool {
  is_stretch(@blocks(blocks, k), piece(heard, k, 496 * @length), piece(@samples, k, 496 * @length))
    and end == last_state(@blocks(blocks, k))
}

proof fn stretch_is_an_encoding(blocks: [u8], heard: [i16], samples: [i16], start: State) {
  require is_stretch(blocks, heard, samples), blocks.size == 0 or first_state(blocks) == start

  claim is_encoding(blocks, start, samples) and holds_sound(blocks, heard)
}

proof fn two_stretches_join(blocks: [u8], heard: [i16], samples: [i16], first: Int) {
  require sizes_fit(blocks, heard, samples), 0 < first < blocks.size / 256
  require is_stretch(blocks[..256 * first], heard[..496 * first], samples[..496 * first])
  require is_stretch(blocks[256 * first..], heard[496 * first..], samples[496 * first..])
  require first_state(blocks[256 * first..]) == last_state(blocks[..256 * first])

  claim is_stretch(blocks, heard, samples)
  claim last_state(blocks) == last_state(blocks[256 * first..])

  prove every n in first..blocks.size / 256 {
    page_of(blocks, n) == page_of(blocks[256 * first..], n - first)
      and part_of(heard, n) == part_of(heard[496 * first..], n - first)
      and part_of(samples, n) == part_of(samples[496 * first..], n - first)
  }
}

proof fn first_stretches_join(cut: Cut, blocks: [u8], heard: [i16], ends: [State; 4], count: Int) {
  require cut.fits(blocks, heard), 1 <= count <= cut.count
  require every j in 0..cut.count { cut.has(blocks, heard, j, ends[j]) }
  require every j in 1..cut.count { first_state(cut.blocks(blocks, j)) == ends[j - 1] }

  spec size = count * cut.length
  spec joined = blocks[..min(256 * size, blocks.size)]
  spec sample_count = min(496 * size, heard.size)

  claim is_stretch(joined, heard[..sample_count], cut.samples[..sample_count])
  claim last_state(joined) == ends[count - 1]

  prove cut.has(blocks, heard, count - 1, ends[count - 1])
  if count > 1 {
    first_stretches_join(cut, blocks, heard, ends, count - 1)
    first = (count - 1) * cut.length
    prove joined[256 * first..] == cut.blocks(blocks, count - 1)
    two_stretches_join(joined, heard[..sample_count], cut.samples[..sample_count], first)
  }
}

proof fn stretches_join(cut: Cut, blocks: [u8], heard: [i16], ends: [State; 4]) {
  require cut.fits(blocks, heard)
  require every j in 0..cut.count { cut.has(blocks, heard, j, ends[j]) }
  require every j in 1..cut.count { first_state(cut.blocks(blocks, j)) == ends[j - 1] }

  claim is_stretch(blocks, heard, cut.samples)

  first_stretches_join(cut, blocks, heard, ends, cut.count)
}
