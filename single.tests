import random
import ./sounds { any_block }

fn expect_plain_sound(page: [u8]) {
  header = Header.read(page)
  var fast = List.filled(header.count, i16(77)), plain = copy fast
  play(header, page, edit fast)
  block.play(header, page, edit plain)
  expect fast == plain
}

test "a block of any length sounds as the plain decoder says" {
  var rng = random.new(1)
  for count in 1..=496 { expect_plain_sound(any_block(count, edit rng)) }
}

test "generated blocks sound as the plain decoder says" (seed: u32) {
  var rng = random.new(seed)
  expect_plain_sound(any_block(496, edit rng))
}

test "a block that's silent but for one bit isn't taken for a rest" {
  rest: List<u8> = [0xf0, 1, 3, 0, 0, 0, 0, 0] + List.filled(248, u8(0x88))
  expect block.is_rest(Header.read(rest), rest)
  expect_plain_sound(rest)
  for at in 3..256 {
    var page = copy rest
    page[at] ^= 0x10
    expect not block.is_rest(Header.read(page), page)
    expect_plain_sound(page)
  }
}

test "a sound that overshoots is clipped, however soon it does" {
  // Predictors 3 to 6 carry on a steep rise, which passes the top after a few samples.
  (predictor, sign) = (each(3..=6), each(-1, 1))
  for room in 0..100 {
    var page: List<u8> = [0xf0, 1, u8(predictor), 0]
    page.put_le16(u16.wrap(sign * (32_767 - 300 * room)))
    page.put_le16(u16.wrap(sign * (28_000 - 300 * room)))
    page.grow_to(256, 0x88)
    expect_plain_sound(page)
  }
}
