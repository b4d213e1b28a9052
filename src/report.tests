test "noise doesn't change how a figure that's halfway between two hundredths is shown" {
  for below in 0..20_000 {
    halfway = (F64(below) + 0.5) / 100.0
    above = "{(below + 1) / 100}.{((below + 1) % 100).zero_pad(2)}"
    expect two_places(halfway * (1.0 - 1e-14)) == above
    expect two_places(halfway * (1.0 + 1e-14)) == above
  }
}
