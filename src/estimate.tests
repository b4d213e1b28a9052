import big { Nat }
import ./chance { Chance }

// A product of many large factors, both estimated and exact.
fn product(factors: [u64], repeats: u8) -> (Estimate, Nat) {
  var estimate = Estimate.from_u64(1), exact = Nat.from_u64(1)
  for factor in factors.first_items(3) {
    for _ in 0..repeats {
      estimate = estimate.mul(Estimate.from_u64(factor))
      exact = exact.mul(Nat.from_u64(factor))
    }
  }

  (estimate, exact)
}

fn expect_close(first: (Estimate, Nat), second: (Estimate, Nat)) {
  expect first.0.is_zero() == first.1.is_zero()
  total = first.1.add(second.1)
  if total.is_zero() { return }
  exact = Chance { favorable: first.1, total }.to_float()
  expect (first.0.share_of(first.0.add(second.0)) - exact).abs() < 1e-12
}

test "a share of a sum is close to the exact one" (first: [u64], second: [u64], repeats: u8) {
  expect_close(product(first, repeats), product(second, repeats))
}

test "numbers on either side of a change of scale, and beyond a float's range, add up" {
  power = each(u8(255), 51, 52)
  expect_close(product([32], power), product([32], power - 1))
  expect_close(product([2, 1 << 62], power), product([3, 1 << 62], power))
  expect_close(product([31], 52), product([30], 52))
}
