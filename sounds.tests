// Sounds, and ways to play them, that several modules' tests share.

import codec
import random
import ./call { BadCall, Call }
import ./test/support/signals { tone }

pub fn decoded(sound: Call) -> List<i16> {
  var out = List.filled(sound.sample_count, i16(0))
  sound.decode(edit out)
  out
}

pub type Decoder = fast | plain

pub fn Decoder.play(self, sound: Call, edit out: [i16]) {
  match self {
    :fast => sound.decode(edit out)
    :plain => sound.decode_in_sequence(edit out)
  }
}

// Returns a buffer of this size once it's been played into. A refusal has to leave it as it was.
pub fn played_into(room: Size, play: fn(edit [i16]) fails BadCall) -> List<i16> {
  var out = List.filled(room, i16(77))
  play(edit out) catch bad {
    expect out.all(sample => sample == 77)
    fail bad
  }

  out
}

// Why a call isn't played into a buffer of this size.
pub fn Decoder.refusal(self, sound: Call, room: u16) -> BadCall? {
  _ = played_into(room, out => @play(sound, edit out)) catch bad { return bad }
  none
}

// Why a block isn't played.
pub fn block_refusal(sound: Call, number: Int) -> BadCall? {
  _ = played_into(496, out => { _ = sound.decode_block(number, edit out) }) catch bad { return bad }

  none
}

// A block with any header that's possible. Its codes come in runs of small, large or any ones, and
// its step stays under a ceiling of its own, so that some blocks are clipped early, some late and
// some never.
pub fn any_block(count: Size, edit rng: random.Rng) -> List<u8> {
  ceiling = rng.between(0, 130)
  peak = (1 << rng.below(16)) - 1
  var page = List<u8>(), step = min(rng.between(0, ceiling), 103), codes = List<Int>()
  page.put_le16(u16(count))
  page.extend([u8(if rng.chance(0.5) { rng.between(3, 5) } else { rng.below(16) }), u8(step)])
  for _ in 0..2 { page.put_le16(u16.wrap(rng.between(-peak - 1, peak))) }
  while codes.size < 496 {
    (nearest, farthest) = [(0, 2), (5, 7), (0, 7), (0, 5)][rng.below(4)]
    for _ in 0..1 + rng.below(120) {
      distance = if step > ceiling { rng.below(3) } else { rng.between(nearest, farthest) }
      codes.push(if rng.chance(0.5) { 8 + distance } else { 7 - distance })
      step = (step + [-2, -1, -1, 0, 1, 3, 6, 10][distance]).clamp(0, 103)
    }
  }

  for i in 0..248 { page.push(u8(codes[2 * i] + 16 * codes[2 * i + 1])) }
  page
}

// README's buzz.
pub fn buzz() -> List<i16> { List.filled_by(1200, i => i16(i % 100 * 200 - 10_000)) }

// The buzz's plain image, as it was written when every call started from silence.
pub fn old_buzz_chip() -> List<u8> {
  blocks = """
    f001030000000000000000308f68888677878676586867767674666675566776
    6798b8bbcdbddcbbadbdbbadbcbbadcbdacadabacbdabadaaaad0000b9787868
    6869687877677766776566665666667575757788b9dcdbdbccdbbbcccbccdabb
    cbbbcbcbcbbbbccbcbcabbac0000e77868697878878686868676767657577665
    756576758678abcbcddcdbbbbdcbdbcaacadbcdacabbacccbbcbaccbcbba0000
    e77868697878878686868666686776667656676666777698a8cbbdbddcbbdcca
    bcccbbadcbbbbccbcbbbbccbcbcabbac0000e778686978788786868667675858
    67665766666676768697b8bbdcdbccdbbbcccbccdabbcbbbcbcbcbbbbccbcbca
    f001032a1f235322bbac0000e778686978788786868686767676575776657565
    76758678abcbcddcdbbbbdcbdbcaacadbcdacabbacccbbcbaccbcbba0000e778
    68697878878686868666686776667656676666777698a8cbbdbddcbbdccabccc
    bbadcbbbbccbcbbbbccbcbcabbac0000e7786869787887868686676758586766
    5766666676768697b8bbdcdbccdbbbcccbccdabbcbbbcbcbcbbbbccbcbcabbac
    0000e77868697878878686868676767657577665756576758678abcbcddcdbbb
    bdcbdbcaacadbcdacabbacccbbcbaccbcbba0000e77868697878878686868666
    686776667656676666777698a8cbbdbddcbbdccabcccbbadcbbbbccbcbbbbccb
    d000032904203c1fcbcabbac0000e77868697878878686866767585867665766
    666676768697b8bbdcdbccdbbbcccbccdabbcbbbcbcbcbbbbccbcbcabbac0000
    e77868697878878686868676767657577665756576758678abcbcddcdbbbbdcb
    dbcaacadbcdacabbacccbbcbaccbcbba00000000000000000000000000000000
    """
  var chip = from_hex("4d4f4f31225600000100000001000000b0040000")
  chip.grow_to(256, 0)
  chip.append(from_hex(blocks.replace("\n", "")))
  chip.grow_to(1024, 0)
  chip
}

fn from_hex(text: Str) -> List<u8> { codec.from_hex(text) else panic("it's hex") }

pub fn double_buzz() -> List<i16> { buzz() + zeros(3760) + buzz() + zeros(1840) }

pub fn buzz_with_hiss() -> List<i16> {
  buzz()[..992] + List.filled_by(4960, i => i16(if i % 2 == 0 { 20 } else { -20 }))
}

pub fn zeros(size: Size) -> List<i16> { List.filled(size, i16(0)) }

// The pitches that fit 22,050 samples a second.
pub type Hertz = Int where 0 <= it <= 11_025

// Stretches of tones, noise, clipping and silence, so that the step and the predictor keep
// changing.
pub fn medley(size: Size, seed: Int) -> List<i16> {
  var rng = random.new(seed), samples = List<i16>()
  while samples.size < size {
    length = 1 + rng.below(900)
    peak = (1 << rng.below(16)) - 1
    samples.append(match rng.below(3) {
      0 => List.filled_by(length, _ => i16(rng.between(-peak, peak)))
      1 => tone(length, rng.float() / 2.0, F64(peak))
      else => tone(length, rng.float() / 20.0, 4.0 * F64(peak))
    })
  }

  samples.truncate(size)
  samples
}
