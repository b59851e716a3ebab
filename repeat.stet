// Plays a call over and over, for as long as its button is held.

part of call

// How many samples have been played since the button went down.
pub type Position = Int where it >= 0

// Fills all of `out` with the samples from `position` on, in a call whose first sample comes
// straight after its last. It's refused for the first bad block that it would play, or if the call
// has no samples to fill it with. If it fails, `out` is untouched.
pub fn Call.decode_repeating(self, position: Position, edit out: [i16]) fails BadCall {
  claim never allocates
  claim terminates

  if out.is_empty() { return }
  if @sample_count == 0 { fail BadCall { block: 0, reason: :no_such_block } }

  // At most one round is decoded: from `start` to the call's end, and then from its beginning.
  start = position % @sample_count
  (seam, round) = (min(out.size, @sample_count - start), min(out.size, @sample_count))
  @check_span(start, seam)
  @check_span(0, round - seam)
  @play_span(start, edit out[..seam])
  @play_span(0, edit out[seam..round])
  for at in round..out.size { out[at] = out[at - round] }
}

// Checks the blocks that have the `count` samples from `start` on.
fn Call.check_span(self, start: Size, count: Size) fails BadCall {
  require start + count <= @sample_count

  if count == 0 { return }
  for number in start / samples_per_block..blocks_for(start + count) {
    if @place_of(number) is some(place) { _ = @header(number, place) }
  }
}

// Fills `out` with the samples from `start` on, whose blocks have been checked.
fn Call.play_span(self, start: Size, edit out: [i16]) fails BadCall {
  require start + out.size <= @sample_count

  var samples = [i16(0); samples_per_block], done: Size = 0
  while done < out.size {
    (number, skipped) = ((start + done) / samples_per_block, (start + done) % samples_per_block)
    count = min(@decode_block(number, edit samples) - skipped, out.size - done)
    out[done..done + count].copy_from(samples[skipped..skipped + count])
    done += count
  }
}
