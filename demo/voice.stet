// A small synthesizer for one syllable of an animal's call. A throat buzzes or whistles, breath
// adds noise, and a mouth with two resonances shapes the vowel.

import math { pi, tau }
import random { Rng }

pub const sample_rate = 22_050

// A frequency in hertz, at the start, the middle and the end of a syllable.
pub type Glide = [F64; 3]

pub type Source = whistle | mouth(low: Glide, high: Glide)

pub data Syllable {
  seconds: F64,
  pitch: Glide,
  source: Source = :whistle,
  breath: F64 = 0.0,   // From 0 for a pure voice to 1 for nothing but air.
  wobble: F64 = 0.0,   // How far the pitch swings, as a fraction of it.
  flutter: F64 = 0.0,  // How far the loudness dips, from 0 to 1.
  rate: F64 = 6.0,     // The wobbles and flutters per second.
  attack: F64 = 0.15,  // The fraction of the syllable in which it swells.
  loudness: F64 = 1.0,
  rest: F64 = 0.08,  // The seconds of silence that follow.
  repeats: Int = 1,
}

// Returns the syllable and its rest, with a peak of its loudness. `pitch` and `length` scale it.
pub fn Syllable.sing(self, pitch: F64, length: F64, edit rng: Rng) -> List<F64> {
  size = samples_in(@seconds * length)
  var wave = List<F64>(), phase = 0.0, drift = 0.0, lower = Resonator {}, upper = Resonator {}
  for i in 0..size {
    progress = F64(i) / F64(size)
    swing = (tau * @rate * F64(i) / F64(sample_rate)).sin()

    // No animal holds a note perfectly, and one that does sounds like a machine.
    drift = 0.998 * drift + 0.0005 * rng.normal()
    advance = along(@pitch, progress) * pitch * (1.0 + @wobble * swing + drift) / F64(sample_rate)
    phase = (phase + advance) % 1.0
    air = @breath * 0.5 * rng.normal()
    sound = match @source {
      :whistle => (1.0 - @breath) * ((tau * phase).sin() + 0.1 * (2.0 * tau * phase).sin()) + air
      :mouth(low, high) => {
        // A smaller animal has a smaller mouth, but its vowels rise less than its pitch.
        throat = (1.0 - @breath) * sawtooth(phase, advance) + air
        first = lower.ring(throat, along(low, progress) * pitch.sqrt())
        upper.ring(first, along(high, progress) * pitch.sqrt())
      }
    }

    wave.push(sound * envelope(progress, @attack) * (1.0 - @flutter * (0.5 - 0.5 * swing)))
  }

  peak = wave.map(value => value.abs()).max() else 1.0
  for edit value in wave { value *= @loudness / peak }
  wave.grow_by(samples_in(@rest * length), 0.0)
  wave
}

pub fn samples_in(seconds: F64) -> Size {
  (seconds * F64(sample_rate)).to_int(0, 1 << 32) else panic("a sound can't last that long")
}

// The parabola through a glide's three points.
fn along(glide: Glide, progress: F64) -> F64 {
  [start, middle, end] = glide
  bulge = middle - (start + end) / 2.0
  start + (end - start) * progress + 4.0 * bulge * progress * (1.0 - progress)
}

// Swells from nothing, holds, and fades to nothing over the last third.
fn envelope(progress: F64, attack: F64) -> F64 {
  level = min(min(progress / attack, 3.0 * (1.0 - progress)), 1.0)
  0.5 - 0.5 * (pi * level).cos()
}

// The jump is rounded off over two samples, since a sharp one would add tones that are out of tune.
fn sawtooth(phase: F64, advance: F64) -> F64 {
  after_jump = max(1.0 - phase / advance, 0.0)
  before_jump = max(1.0 - (1.0 - phase) / advance, 0.0)
  2.0 * phase - 1.0 + after_jump.powi(2) - before_jump.powi(2)
}

// A filter that boosts what's near one frequency, passes what's below it, and damps what's above.
type Resonator { latest: F64 = 0.0, earlier: F64 = 0.0 }

fn Resonator.ring(edit self, input: F64, hertz: F64) -> F64 {
  radius = 1.0 - pi * (60.0 + hertz / 10.0) / F64(sample_rate)
  feedback = 2.0 * radius * (tau * hertz / F64(sample_rate)).cos()
  damping = radius * radius
  output = (1.0 - feedback + damping) * input + feedback * @latest - damping * @earlier
  (@latest, @earlier) = (output, @latest)
  output
}
