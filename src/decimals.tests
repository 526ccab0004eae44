import ./model

fn figure(millimetres: Int, decimals: Decimals) -> Text {
  text = cells(Position { east: millimetres, north: millimetres }, decimals)
  (east, north) = text.cut(',')
  expect north == east
  east
}

fn figures(millimetres: Int) -> List<Text> {
  [0, 1, 2, 3].map(decimals => figure(millimetres, decimals))
}

test "a half goes away from zero" {
  expect figures(12_250) == ["12", "12.3", "12.25", "12.250"]
  expect figures(-12_250) == ["-12", "-12.3", "-12.25", "-12.250"]
  expect figures(-500) == ["-1", "-0.5", "-0.50", "-0.500"]
  expect figures(99_995) == ["100", "100.0", "100.00", "99.995"]
}

test "a figure is only rounded once" { expect figures(1449) == ["1", "1.4", "1.45", "1.449"] }

test "zero has no sign" {
  expect figures(-40) == ["0", "0.0", "-0.04", "-0.040"]
  expect figures(-4) == ["0", "0.0", "0.00", "-0.004"]
  expect figures(0) == ["0", "0.0", "0.00", "0.000"]
}

test "a figure is the millimetre one, rounded by hand" (metres: i32, decimals: Decimals) {
  for millimetres in Int(metres) * 1000 - 1000..=Int(metres) * 1000 + 1000 {
    expect figure(millimetres, decimals) == model.shorten("{Metres.units(millimetres)}", decimals)
  }
}
