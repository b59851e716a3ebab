import ./sounds { buzz, buzz_with_hiss, zeros }

test "hiss is hushed at its own level, and not below it" {
  expect hushed(buzz_with_hiss(), 19) == buzz_with_hiss()
  expect hushed(buzz_with_hiss(), 20) == buzz()[..992] + zeros(4960)
}

test "one sample above the level keeps its whole block" {
  var sound = buzz_with_hiss()
  sound[each(2976, 3000, 3471)] = i16(each(-21, 21))
  expect hushed(sound, 20) == sound[..992] + zeros(1984) + sound[2976..3472] + zeros(2480)
}

test "a short last block is hushed by itself" {
  expect hushed(buzz()[..496] + [3, -3], 3) == buzz()[..496] + [0, 0]
}

test "the highest level hushes all but the lowest sample" {
  expect hushed([32_767, -32_767], 32_767) == [0, 0]
  expect hushed([5, -32_768], 32_767) == [5, -32_768]
  expect hushed([], 32_767).is_empty()
}

test "the lowest level changes nothing" (samples: List<i16>) {
  expect hushed(samples, 0) == samples
}
