// The arithmetic of one sample: how it's predicted, and how a four-bit code corrects the guess.
//
// The plain encoder and decoder both move from sample to sample by `State.after`. The fast ones, in
// coder.stet, chorus.stet, single.stet, keys.stet and lanes.stet, have their own forms of this
// arithmetic and rely on the shape of its tables, so they have to change when it does.

must not panic

pub const step_count = 104
pub const predictor_count = 16

pub type Code = Int where 0 <= it < 16
pub type Nibble = u8 where it < 16
pub type Sample = Int where -32_768 <= it <= 32_767
pub type StepIndex = Int where 0 <= it < step_count
pub type PredictorIndex = Int where 0 <= it < predictor_count

// The distance between the corrections of neighboring codes, in eighths of a sample's unit.
type StepSize = Int where 8 <= it <= 61_440

// The step table has eight steps to the octave: 8, 9, … 15, then 16, 18, … 30, up to 61,440.
pub const steps: [StepSize; step_count] = step_table()

fn step_table() -> [StepSize; step_count] {
  var sizes: [StepSize; step_count] = [8; step_count]
  for i in 0..step_count { sizes[i] = (8 + i % 8) << (i / 8) }
  sizes
}

// How far each code moves along the step table. The codes at the ends stand for the largest
// corrections, which mean that the step is too small to keep up.
pub type Move = i8 where -2 <= it <= 10
pub const moves: [Move; 16] = [10, 6, 3, 1, 0, -1, -1, -2, -2, -1, -1, 0, 1, 3, 6, 10]

// A prediction is a weighted sum of the last two samples. The weights are in 64ths.
pub const weight_bits = 6
type Weight = Int where -128 <= it <= 128
pub data Predictor { latest: Weight, earlier: Weight }

// The first three suit noise. Each of the others continues a tone, from the lowest to the highest.
pub const predictors: [Predictor; predictor_count] = [
  Predictor { latest: 0, earlier: 0 },
  Predictor { latest: 60, earlier: 0 },
  Predictor { latest: 80, earlier: -36 },
  Predictor { latest: 126, earlier: -63 },
  Predictor { latest: 122, earlier: -62 },
  Predictor { latest: 116, earlier: -60 },
  Predictor { latest: 108, earlier: -60 },
  Predictor { latest: 98, earlier: -60 },
  Predictor { latest: 84, earlier: -60 },
  Predictor { latest: 68, earlier: -60 },
  Predictor { latest: 50, earlier: -60 },
  Predictor { latest: 28, earlier: -60 },
  Predictor { latest: 0, earlier: -60 },
  Predictor { latest: -36, earlier: -60 },
  Predictor { latest: -76, earlier: -60 },
  Predictor { latest: -112, earlier: -60 },
]

pub fn Predictor.predict(self, latest: i16, earlier: i16) -> Int {
  (@latest * latest + @earlier * earlier) >> weight_bits
}

// All that the codec remembers from one sample to the next.
pub data State { latest: i16, earlier: i16, step: StepIndex }

pub const silence = State { latest: 0, earlier: 0, step: 0 }

// The code that leaves silence as it is.
pub const silent_code: Nibble = 8

// Returns the state once a code has been played. Its `latest` is the code's sample.
pub inline fn State.after(self, predictor: Predictor, code: Code) -> State {
  State {
    latest: clipped(predictor.predict(@latest, @earlier) + correction(code, steps[@step])),
    earlier: @latest,
    step: (@step + moves[code]).clamp(0, step_count - 1),
  }
}

// Returns the code that comes nearest to a sample.
pub inline fn State.code_for(self, predictor: Predictor, sample: i16) -> Code {
  nearest_code(sample - predictor.predict(@latest, @earlier), steps[@step])
}

// A sound that overshoots is clipped, since wrapping around would be a loud click. The next sample
// waits for this, and decoding with `clamp` here takes a third longer.
pub inline fn clipped(sample: Int) -> i16 {
  i16.of(sample) else if sample < 0 { -32_768 } else { 32_767 }
}

// The codes stand for -7.5, -6.5, … 7.5 steps, rounded down. At the smallest step that's each whole
// number from -8 to 7, so silence stays silent.
pub fn correction(code: Code, size: StepSize) -> Int { ((2 * code - 15) * size) >> 4 }

fn nearest_code(difference: Int, size: StepSize) -> Code {
  require -(1 << 20) <= difference <= 1 << 20

  // No other code comes nearer, but for the one unit that rounding down can cost.
  claim every other: Code {
    (correction(result, size) - difference).abs()
      <= (correction(other, size) - difference).abs() + 1
  }

  ((8 * difference + 4).floor_div(size) + 8).clamp(0, 15)
}
