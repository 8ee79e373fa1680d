test "the demo plays the whole round, is silent in the pause, and doesn't clip" {
  show = perform()
  for index, part in tune.parts() {
    expect show.rows[index + 1].cells.count(cell => cell == "*") == part.notes.size
  }

  expect show.sound[15 * sample_rate..16 * sample_rate].all(sample => sample == 0)
  expect 16_000 < (show.sound.max() else 0) < 32_767 and (show.sound.min() else 0) > -32_768
}

test "the soft passage shows in the chart, and is heard" {
  show = perform()
  for row in show.rows[1..] {
    (soft, loud) = (
      row.cells[6800 / column_ms..8400 / column_ms],
      row.cells[9600 / column_ms..11_200 / column_ms],
    )
    expect soft.has("▃") and soft.all(cell => " ▁▂▃▄*".contains(cell))
    expect loud.has("▇")
  }

  soft = show.sound[7 * sample_rate..8 * sample_rate].max() else 0
  loud = show.sound[10 * sample_rate..11 * sample_rate].max() else 0
  expect 0 < 3 * Int(soft) < 2 * Int(loud)
}

test "a WAV file has the usual header" {
  file = wav.encode([1, -2], 48_000)
  expect file.size == 48 and file.starts_with("RIFF") and file.le32(4) == 40
  expect file.le32(24) == 48_000 and file.le32(40) == 4 and file[44..] == [1, 0, 0xfe, 0xff]
}
