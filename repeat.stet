// Plays a call over and over, for as long as its button is held.

part of call

// How many samples have been played since the button went down.
pub type Position = Int where it >= 0

// Fills all of `out` with the samples from `position` on, in a call whose first sample comes
// straight after its last. It's refused for the first bad block that it would play, or if the call
// has no samples to fill it with. If it fails, `out` is untouched.
pub fn Call.decode_repeating(self, position: Position, edit out: [i16]) fails BadCall {
  claim never allocates
  claim terminates
  claim fails == not @can_repeat(position, out.size)
  claim if fails bad { @is_refusal_from(position, out.size, bad) }
  claim if fails { out == old out }
  claim if succeeds {
    every i in 0..out.size {
      out[i] == heard_at(@blocks(), wrapped(position + i, @sample_count))
    }
  }

  if out.is_empty() { return }
  if @sample_count == 0 { fail BadCall { block: 0, reason: :no_such_block } }

  // At most one round is decoded: from `start` to the call's end, and then from its beginning.
  start = position % @sample_count
  (seam, round) = (min(out.size, @sample_count - start), min(out.size, @sample_count))
  proof rounds_follow(position, @sample_count, out.size)
  proof span_fault_comes_first(self, position, 0, start, seam)
  @check_span(start, seam)
  proof span_fault_comes_first(self, position, seam, 0, round - seam)
  @check_span(0, round - seam)
  @play_span(start, edit out[..seam])
  @play_span(0, edit out[seam..round])
  for at in round..out.size {
    // Each sample so far is right, and the next is due to be the one from a round before.
    invariant every i in 0..at {
      out[i] == heard_at(@blocks(), wrapped(position + i, @sample_count))
    }

    out[at] = out[at - round]
  }
}

// Fills `out` with the samples from `start` on, whose blocks have been checked.
fn Call.play_span(self, start: Size, edit out: [i16]) fails BadCall {
  require start + out.size <= @sample_count
  proved require @has_span(start, out.size)

  claim succeeds and every i in 0..out.size { out[i] == heard_at(@blocks(), start + i) }

  if out.is_empty() { return }
  end = start + out.size
  var samples = [i16(0); samples_per_block]
  for number in start / samples_per_block..blocks_for(end) {
    // The samples from the blocks before this one are in place.
    invariant every i in 0..min(496 * number - start, out.size) {
      out[i] == heard_at(@blocks(), start + i)
    }

    first = number * samples_per_block
    count = @decode_block(number, edit samples)
    (from, to) = (max(first, start), min(first + count, end))
    out[from - start..to - start].copy_from(samples[from - first..to - first])
  }
}

// The rest of this file says what repeating means, for the claims.

// Which of a call's samples is due at a position. An empty call is still waiting for its first.
pub spec fn wrapped(position: Int, sample_count: Int) -> Int {
  opaque

  require position >= 0, sample_count >= 0

  claim 0 <= result < max(sample_count, 1)

  if sample_count == 0 { 0 } else { position % sample_count }
}

// Whether each of the `count` samples from a position on is in a block that can be played.
spec fn Call.can_repeat(self, position: Int, count: Int) -> Bool {
  require position >= 0

  every i in 0..count {
    is_playable(@blocks(), wrapped(position + i, @sample_count) / 496, @sample_count)
  }
}

// Whether a failure names the first bad block that a fill comes to, and the right reason.
spec fn Call.is_refusal_from(self, position: Int, count: Int, bad: BadCall) -> Bool {
  require position >= 0

  not is_playable(@blocks(), bad.block, @sample_count)
    and bad.reason == @fault_in(bad.block)
    and any i in 0..count {
      bad.block == wrapped(position + i, @sample_count) / 496 and @can_repeat(position, i)
    }
}
