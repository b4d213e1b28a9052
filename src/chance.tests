fn shown(favorable: u64, total: u64) -> Text {
  chance = Chance { favorable: Nat.from_u64(favorable), total: Nat.from_u64(total) }
  "{chance.percent()} {chance.fraction()}"
}

test "a chance is shown to two places, and in lowest terms" {
  expect shown(4, 6) == "66.67% 2/3"
  expect shown(1, 20) == "5.00% 1/20"
  expect shown(1, 20_000) == "0.01% 1/20000"
}

test "only a certainty is shown as 0% or 100%" {
  expect shown(0, 7) == "0% 0"
  expect shown(7, 7) == "100% 1"
  expect shown(1, 20_001) == "<0.01% 1/20001"
  expect shown(19_999, 20_000) == ">99.99% 19999/20000"
}
