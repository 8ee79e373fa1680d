test "the demo plays the whole round, is silent in the pause, and doesn't clip" {
  show = perform()
  for index, part in tune.parts() {
    expect show.rows[index + 1].cells.count(cell => cell == "*") == part.notes.size
  }

  expect show.sound[15 * sample_rate..16 * sample_rate].all(sample => sample == 0)
  expect 16_000 < (show.sound.max() else 0) < 32_767 and (show.sound.min() else 0) > -32_768
}

test "a WAV file has the usual header" {
  file = wav.encode([1, -2], 48_000)
  expect file.size == 48 and file.starts_with("RIFF") and file.le32(4) == 40
  expect file.le32(24) == 48_000 and file.le32(40) == 4 and file[44..] == [1, 0, 0xfe, 0xff]
}
