// Plays a call, which is one sound, stored as a row of blocks. Every block but the last is full.
// encoded.stet makes those blocks.

part repeat, proofs/call, proofs/repeat

must not panic

import ./block {
  BadBlock, Header, block_size, blocks_for, count_in, has_possible_header, heard_at, page_of,
  samples_per_block, sound_of,
}
import ./lanes { Member, is_no_worse, is_part_filled, lane_count }
import ./page_map
import ./single

// Says which of a call's blocks was refused, counting from 0. In a call that's too long for its
// buffer, that's the first one that doesn't fit.
pub data BadCall { block: Int, reason: CallFault }

BadCall is Shown {
  fn text(self) -> Text {
    if @reason is :too_long(_, _) { "{@reason}" } else { "block {@block}: {@reason}" }
  }
}

// The first two are a `BadBlock`'s reasons, which are all that a lone block can be refused for.
pub type CallFault =
  | truncated
  | impossible_header
  | no_such_block
  | too_long(sample_count: Size, room: Size)

CallFault is Shown {
  fn text(self) -> Text {
    match self {
      :truncated => BadBlock.truncated.text()
      :impossible_header => BadBlock.impossible_header.text()
      :no_such_block => "the call has no such block"
      :too_long(sample_count, room) =>
        "the call has {sample_count} samples, but there's room for only {room}"
    }
  }
}

table fault_of(reason: BadBlock) -> CallFault {
  :truncated         => :truncated
  :impossible_header => :impossible_header
}

// A call that can be played. It borrows its pages, and checks each one as it's decoded.
pub type Call { pages: [u8], packing: Packing?, pub readonly sample_count: Size }
  claim if @packing is some(packing) {
    has_pages(@pages, packing.map, packing.first_block, @sample_count)
  }

// A plain call has a page for each block, in order. A packed call's pages are its book's whole
// image, where it finds its own by the book's map.
type Packing { map: [u8], first_block: Size }

// Knowing the call's length lets it notice blocks that are missing altogether.
pub fn Call.new(blocks: [u8], sample_count: Size) -> Call {
  Call { pages: blocks, packing: none, sample_count }
}

// Makes a call whose blocks are those of a packed book, from `first_block` on.
pub fn packed(image: [u8], map: [u8], first_block: Size, sample_count: Size) -> Call {
  proved require has_pages(image, map, first_block, sample_count)

  Call { pages: image, packing: Packing { map, first_block }, sample_count }
}

pub fn Call.block_count(self) -> Size { blocks_for(@sample_count) }

// Decodes one block into the start of `out`, and returns how many samples it had. They belong at
// `number * samples_per_block` in the call. If it fails, `out` is untouched.
//
// It takes any number, since the chip decides which blocks there are. Even `block_count() - 1` is
// negative if the call is empty.
pub fn Call.decode_block(self, number: Int, edit out: [i16]) -> Size fails BadCall {
  require out.size >= samples_per_block

  claim never allocates
  claim terminates
  claim fails == not is_playable(@blocks(), number, @sample_count)
  claim if fails bad { bad.block == number and bad.reason == @fault_in(number) }
  claim if fails { out == old out }
  claim if succeeds {
    out == sound_of(page_of(@blocks(), number)) + (old out)[result..]
  }

  claim if succeeds { result == count_in(page_of(@blocks(), number)) }

  if not (0 <= number < @block_count()) { fail BadCall { block: number, reason: :no_such_block } }
  place = @place_of(number) else {
    out[..@samples_in(number)].fill(0)
    return @samples_in(number)
  }

  header = @header(number, place)

  // A player will want the next block soon.
  for at in 0..block_size by 64 { @pages.prefetch((place + 1) * block_size + at) }
  single.play(header, @page(place), edit out[..header.count])
  header.count
}

// Decodes the whole call into the start of `out`, if it fits. If it fails, `out` is untouched.
pub fn Call.decode(self, edit out: [i16]) fails BadCall {
  claim never allocates
  claim terminates
  claim fails == (@sample_count > out.size or not @has_no_bad_block())
  claim if fails bad { @is_refusal_for(out.size, bad) }
  claim if fails { out == old out }
  claim if succeeds { @is_played_into(out, old out) }

  @check_room(out.size)
  @check_span(0, @sample_count)
  @play_in_groups(edit out[..@sample_count])
  prove every number in 0..@block_count() {
    block_plays_its_part(@blocks(), number, out[..@sample_count])
  } by {
    // Once a block is known to be playable, filling its part is the same as playing it.
    block_is_heard(@blocks(), number, out[..@sample_count])
  }
}

// Decodes a call whose headers have all been checked, into exactly as many samples as it has.
inline fn Call.play_in_groups(self, edit out: [i16]) fails BadCall {
  require out.size == @sample_count
  proved require @has_no_bad_block()

  claim succeeds and every number in 0..@block_count() { is_part_filled(out, @blocks(), number) }

  if @block_count() < lanes.fewest_blocks {
    for number in 0..@block_count() { @play_alone(number, edit out) }
    return
  }

  // Full blocks wait for a group, but a rest is quicker alone.
  var group = [lanes.no_member; lane_count], size: Size = 0
  for number in 0..@block_count() {
    // Each block so far has been played, or is waiting.
    invariant every done in 0..number {
      is_part_filled(out, @blocks(), done) or any k in 0..size { group[k].number == done }
    }

    // Each one that's waiting is full, and knows its own page.
    invariant size < 32 and every k in 0..size {
      group[k].is_in(@pages, @blocks()) and 496 * group[k].number + 496 <= out.size
    }

    place = @place_of(number) else {
      @play_alone(number, edit out)
      continue
    }

    header = @header(number, place)
    if header.count < samples_per_block or block.is_rest(header, @page(place)) {
      @play_alone(number, edit out)
      continue
    }

    group[size] = Member { number, place, header }
    size += 1
    if size == lane_count {
      lanes.play(group, @pages, edit out, proof_only(@blocks()))
      size = 0
    }
  }

  if size >= lanes.fewest_blocks {
    return lanes.play(group[..size], @pages, edit out, proof_only(@blocks()))
  }

  for at in 0..size {
    // Each block has been played, or is among the few that are still waiting.
    invariant every done in 0..@block_count() {
      is_part_filled(out, @blocks(), done) or any k in at..size { group[k].number == done }
    }

    @play_alone(group[at].number, edit out)
  }
}

// Decodes a block into its own part of the whole call's samples.
fn Call.play_alone(self, number: Size, edit out: [i16]) fails BadCall {
  require number < @block_count(), out.size == @sample_count

  claim fails == not is_playable(@blocks(), number, @sample_count)
  claim if succeeds {
    is_part_filled(out, @blocks(), number) and is_no_worse(out, old out, @blocks())
  }

  start = number * samples_per_block
  place = @place_of(number) else {
    out[start..start + @samples_in(number)].fill(0)
    prove block_plays_its_part(@blocks(), number, out)
    return
  }

  header = @header(number, place)
  single.play(header, @page(place), edit out[start..start + header.count])
}

// The plain version of `decode`. It's slower, and proved.stet shows that the two agree.
pub fn Call.decode_in_sequence(self, edit out: [i16]) fails BadCall {
  claim never allocates
  claim terminates
  claim fails == (@sample_count > out.size or not @has_no_bad_block())
  claim if fails bad { @is_refusal_for(out.size, bad) }
  claim if fails { out == old out }
  claim if succeeds { @is_played_into(out, old out) }

  @check_room(out.size)
  @check_span(0, @sample_count)
  for number in 0..@block_count() {
    invariant every done in 0..number {
      block_plays_its_part(@blocks(), done, out[..@sample_count])
    }

    invariant out[@sample_count..] == (old out)[@sample_count..]

    @play_in_place(number, edit out)
  }
}

// The plain version of `play_alone`.
fn Call.play_in_place(self, number: Size, edit out: [i16]) fails BadCall {
  require number < @block_count(), out.size >= @sample_count

  spec end = min(496 * number + 496, @sample_count)

  claim fails == not is_playable(@blocks(), number, @sample_count)
  claim if succeeds {
    out == (old out)[..496 * number] + sound_of(page_of(@blocks(), number)) + (old out)[end..]
  }

  start = number * samples_per_block
  place = @place_of(number) else return out[start..start + @samples_in(number)].fill(0)
  header = @header(number, place)
  block.play(header, @page(place), edit out[start..start + header.count])
}

// The call's length comes from the chip, so a buffer that's too short isn't the caller's mistake.
fn Call.check_room(self, room: Size) fails BadCall {
  if @sample_count > room {
    fail BadCall { block: room / samples_per_block, reason: :too_long(@sample_count, room) }
  }
}

// Checks the headers of the blocks that have the `count` samples from `start` on. Without `inline`,
// a short call or fill pays for the calls to this.
inline fn Call.check_span(self, start: Size, count: Size) fails BadCall {
  require start + count <= @sample_count

  claim fails == not @has_span(start, count)
  claim if fails bad { @is_first_fault_of_span(start, count, bad) }

  if count == 0 { return }
  for number in start / samples_per_block..blocks_for(start + count) {
    if @place_of(number) is some(place) { _ = @header(number, place) }
  }
}

// Which of the pages has a block. It's none for a silent block that packing left out.
inline fn Call.place_of(self, number: Size) -> Size? {
  require number < @block_count()

  claim if result is some(place) {
    place <= 1 << 48 and @is_on_page(number, place)
  } else {
    @has_silent_block(number)
  }

  packing = @packing else return number
  proof packed_block_is_found(self, number)
  page_map.find(packing.map, packing.first_block + number)
}

fn Call.samples_in(self, number: Size) -> Size {
  require number < @block_count()

  min(@sample_count - number * samples_per_block, samples_per_block)
}

fn Call.page(self, place: Size) -> [u8] {
  require (place + 1) * block_size <= @pages.size

  @pages[place * block_size..(place + 1) * block_size]
}

// A header is also impossible if its count doesn't fit the block's place in the call.
fn Call.header(self, number: Size, place: Size) -> Header fails BadCall {
  require number < @block_count()
  proved require place <= 1 << 48 and @is_on_page(number, place)

  claim fails == not is_playable(@blocks(), number, @sample_count)
  claim if fails bad { bad.block == number and bad.reason == @fault_in(number) }
  claim if succeeds { result.is_header_of(page_of(@blocks(), number)) }

  start = place * block_size
  if start > @pages.size { fail BadCall { block: number, reason: :truncated } }
  header = Header.read(@pages[start..]) catch reason {
    fail BadCall { block: number, reason: fault_of(reason) }
  }

  if header.count != @samples_in(number) {
    fail BadCall { block: number, reason: :impossible_header }
  }

  header
}

// The rest of this file says what a call means, for the claims.

// A call's blocks in a row. A packed call means the same as a plain one that has a rest in place of
// each block that was left out.
pub spec fn Call.blocks(self) -> [u8] {
  if @packing is none { @pages } else { @unpacked() }
}

spec fn Call.unpacked(self) -> [u8] {
  opaque

  require @packing is not none

  claim result.size == 256 * ((@sample_count + 495) / 496)

  range_list(0, 256 * ((@sample_count + 495) / 496)).map(at => @byte_of(at / 256, at % 256))
}

spec fn Call.byte_of(self, number: Int, at: Int) -> u8 {
  require @packing is not none, 0 <= 496 * number < @sample_count, 0 <= at < 256

  place = @place_at(number) else return block.rest_byte(min(@sample_count - 496 * number, 496), at)
  @pages[256 * place + at]
}

spec fn Call.place_at(self, number: Int) -> Int? {
  require 0 <= 496 * number < @sample_count

  packing = @packing else return number
  if not page_map.is_stored(packing.map, packing.first_block + number) { return none }
  page_map.page_at(packing.map, packing.first_block + number)
}

// Whether a map covers a packed call's blocks, and the image has the pages that it gives them.
pub spec fn has_pages(image: [u8], map: [u8], first_block: Int, sample_count: Int) -> Bool {
  end = first_block + (sample_count + 495) / 496
  0 <= first_block and 8 * ((end + 31) / 32) <= map.size and every number in first_block..end {
    if page_map.is_stored(map, number) { 256 * page_map.page_at(map, number) + 256 <= image.size }
  }
}

// Whether a block is the page at some place, or else neither is all there.
spec fn Call.is_on_page(self, number: Int, place: Int) -> Bool {
  require 0 <= number, 0 <= place

  if 256 * number + 256 > @blocks().size { return 256 * place + 256 > @pages.size }
  256 * place + 256 <= @pages.size and page_of(@pages, place) == page_of(@blocks(), number)
}

// Whether a block is playable and silent. It needn't be a rest.
spec fn Call.has_silent_block(self, number: Int) -> Bool {
  is_playable(@blocks(), number, @sample_count)
    and block.has_silent_sound(page_of(@blocks(), number))
}

// Whether a block is all there, with a header that's possible at its place in a call of this
// length.
spec fn is_playable(blocks: [u8], number: Int, sample_count: Int) -> Bool {
  0 <= number
    and 256 * number + 256 <= blocks.size
    and has_possible_header(page_of(blocks, number))
    and count_in(page_of(blocks, number)) == min(sample_count - 496 * number, 496)
}

// This and `has_span` count their own blocks. Each is in a `proved require`, where a call of
// `block_count` or `blocks_for` would stop a player's release. The top of picturebook.stet says
// why.
spec fn Call.has_no_bad_block(self) -> Bool {
  every number in 0..(@sample_count + 495) / 496 { is_playable(@blocks(), number, @sample_count) }
}

// Whether the `count` samples from `start` on are all in playable blocks.
spec fn Call.has_span(self, start: Int, count: Int) -> Bool {
  count == 0 or every number in start / 496..(start + count + 495) / 496 {
    is_playable(@blocks(), number, @sample_count)
  }
}

// Why a block that isn't playable is refused.
spec fn Call.fault_in(self, number: Int) -> CallFault {
  if number < 0 or 496 * number >= @sample_count { return :no_such_block }
  if @blocks().size < 256 * number + 256 { :truncated } else { :impossible_header }
}

// Whether a failure names a span's first block that isn't playable, and the right reason.
spec fn Call.is_first_fault_of_span(self, start: Int, count: Int, bad: BadCall) -> Bool {
  count > 0
    and start / 496 <= bad.block < (start + count + 495) / 496
    and not is_playable(@blocks(), bad.block, @sample_count)
    and bad.reason == @fault_in(bad.block)
    and every number in start / 496..bad.block { is_playable(@blocks(), number, @sample_count) }
}

// Whether a failure is the right one for a whole call. Being too long comes before any bad block.
spec fn Call.is_refusal_for(self, room: Size, bad: BadCall) -> Bool {
  if @sample_count <= room { return @is_first_fault_of_span(0, @sample_count, bad) }
  bad.reason == :too_long(@sample_count, room) and 496 * bad.block <= room < 496 * bad.block + 496
}

// Whether a buffer has the sound of each of a call's blocks in turn, and then what it had before.
spec fn Call.is_played_into(self, out: [i16], before: [i16]) -> Bool {
  require @sample_count <= out.size == before.size

  holds_sound(@blocks(), out[..@sample_count]) and out[@sample_count..] == before[@sample_count..]
}

// Whether a block is playable, and taken by itself plays its own part of a call's samples.
pub spec fn block_plays_its_part(blocks: [u8], number: Int, samples: [i16]) -> Bool {
  is_playable(blocks, number, samples.size)
    and sound_of(page_of(blocks, number))
      == samples[496 * number..min(496 * number + 496, samples.size)]
}

// Whether every block does.
pub spec fn holds_sound(blocks: [u8], samples: [i16]) -> Bool {
  every number in 0..(samples.size + 495) / 496 { block_plays_its_part(blocks, number, samples) }
}

pub spec fn Call.plays(self, samples: [i16]) -> Bool {
  @sample_count == samples.size and holds_sound(@blocks(), samples)
}

pub spec fn Call.is_packed_in(self, image: [u8], map: [u8], first_block: Int) -> Bool {
  @pages == image
    and @packing is some(packing)
    and packing.map == map
    and packing.first_block == first_block
}
