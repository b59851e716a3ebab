test "a whistle has its pitch, its length and its rest" {
  var rng = random.new(1)
  wave = Syllable { seconds: 0.5, pitch: [500.0, 500.0, 500.0], rest: 0.1 }.sing(2.0, 2.0, edit rng)
  expect wave.size == 22_050 + 4410 and wave[22_050..].all(value => value == 0.0)

  var cycles = 0
  for i in 1..22_050 { cycles += Int(wave[i - 1] < 0.0 <= wave[i]) }
  expect 980 <= cycles <= 1020
}

test "a voice reaches its loudness, and starts and ends without a click" {
  var rng = random.new(1)
  source = Source.mouth([300.0, 800.0, 400.0], [2000.0, 1400.0, 900.0])
  syllable = Syllable { seconds: 0.2, pitch: [90.0, 300.0, 80.0], source, loudness: 0.5, rest: 0.0 }
  wave = Syllable { ..syllable, breath: each(0.0, 0.5, 1.0) }.sing(1.0, 1.0, edit rng)
  expect (try wave.map(value => value.abs()).max() - 0.5).abs() < 1e-9
  expect wave[0] == 0.0 and (try wave.last()).abs() < 0.001
}

expect along([1.0, 5.0, 2.0], 0.0) == 1.0 and along([1.0, 5.0, 2.0], 0.5) == 5.0
expect along([1.0, 5.0, 2.0], 1.0) == 2.0
