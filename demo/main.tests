test "a WAV file, worked by hand" {
  expect wav_file(8000, [1, -2]) == concat([
    "RIFF",
    [40, 0, 0, 0],
    "WAVE",
    "fmt ",
    [16, 0, 0, 0, 1, 0, 1, 0, 0x40, 0x1f, 0, 0, 0x80, 0x3e, 0, 0, 2, 0, 16, 0],
    "data",
    [4, 0, 0, 0, 1, 0, 0xfe, 0xff],
  ])
}
