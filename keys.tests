import random
import ./sounds { any_block }

fn expect_steps_in_order(page: [u8]) {
  all = of(page[3], page)
  var step: StepIndex = page[3]
  for i in 0..496 {
    code = (page[8 + i / 2] >> (4 * (i % 2))) & 15
    expect all[i % 8][2 + i / 8] == 16 * step + code
    step = (step + moves[code]).clamp(0, 103)
  }
}

test "each code gets the step that the codes before it lead to" (seed: u32) {
  var rng = random.new(seed)
  expect_steps_in_order(any_block(496, edit rng))
}

test "each code gets its step in long runs that push past each end of the step table" {
  (first, then) = each((u8(0xff), u8(0x88)), (0x88, 0xff), (0xcc, 0x99), (0x99, 0xcc))
  step = each(u8(0), u8(103))
  for length in 0..=248 by 7 {
    var page: List<u8> = [0xf0, 1, 0, step, 0, 0, 0, 0]
    page.grow_by(length, first)
    page.grow_to(256, then)
    expect_steps_in_order(page)
  }
}
