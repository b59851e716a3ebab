// Why the tables give the plain encoder's codes.

part of coder

// A block that's being encoded, as it was at the start.
spec data Job { start: State, index: PredictorIndex, sound: List<i16> }

spec fn Job.state_at(self, taken: Int) -> State {
  require 0 <= taken <= @sound.size

  encoder_at(@start, @index, @sound, taken)
}

// Whether just the first few samples have been encoded.
spec fn Job.is_at(self, taken: Int, state: State, samples: [i16], codes: Codes) -> Bool {
  0 <= taken <= samples.size == @sound.size
    and state == @state_at(taken)
    and (every at in 0..496 {
      codes[at] == if at < taken { chosen_code(@start, @index, @sound, at) } else { 0 }
    })
    and every at in 0..samples.size {
      samples[at] == if at < taken { @state_at(at + 1).latest } else { @sound[at] }
    }
}

// No predictor misses silence, so the first is the best.
proof fn silence_is_kept(samples: [i16], count: Int) {
  require 0 <= count <= samples.size, every sample in samples { sample == 0 }

  claim block.error_of(0, adpcm.silence, samples, count) == 0
  claim every i in 0..=count { encoder_at(adpcm.silence, 0, samples, i) == adpcm.silence }

  if count > 0 { silence_is_kept(samples, count - 1) }
}

proof fn key_is_exact(difference: Int, step: adpcm.StepIndex) {
  require -(1 << 22) <= difference <= 1 << 22

  spec code = key_for(difference, tables.scales[step], u16(16 * step)) - 16 * step

  claim if 0 <= code < 16 { code == (8 * difference + 4).floor_div(steps[step]) + 8 }

  cases step
}

spec fn Tables.has_key(self, key: Int) -> Bool {
  require 0 <= key < key_count

  next = (key / 16 + moves[key % 16]).clamp(0, 103)
  @next_first_keys[key] == 16 * next
    and @next_scales[key] == @scales[next]
    and every index in 0..16 {
      @pulls[index][key] == predictors[index].latest * corrections[key]
    }
}

proof fn tables_follow_the_key(index: PredictorIndex, step: adpcm.StepIndex, code: adpcm.Code) {
  spec key = 16 * step + code
  spec next = (step + moves[code]).clamp(0, 103)

  claim corrections[key] == adpcm.correction(code, steps[step])
  claim tables.pulls[index][key] == predictors[index].latest * corrections[key]
  claim tables.next_first_keys[key] == 16 * next and tables.next_scales[key] == tables.scales[next]
}
