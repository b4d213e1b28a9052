// A whole number of any size, kept to a float's precision. It's many times faster than an exact
// one, and unlike a float it can't overflow, or lose the difference between unlikely and
// impossible.

const base = 2.0.powi(256)

// The number is `digits * base^scale`. `digits` is from 1 up to `base`, or else both are 0.
pub type Estimate { digits: F64, scale: Int }

pub fn Estimate.from_u64(n: u64) -> Estimate { Estimate { digits: F64(n), scale: 0 } }
pub fn Estimate.is_zero(self) -> Bool { @digits == 0.0 }

pub fn Estimate.add(self, other: Estimate) -> Estimate {
  (larger, smaller) = if @scale >= other.scale { (self, other) } else { (other, self) }
  match larger.scale - smaller.scale {
    0 => carried(larger.digits + smaller.digits, larger.scale)
    1 => carried(larger.digits + smaller.digits / base, larger.scale)
    else => larger  // The smaller one is far below its last digit.
  }
}

pub fn Estimate.mul(self, other: Estimate) -> Estimate {
  if @is_zero() or other.is_zero() { return Estimate.from_u64(0) }
  carried(@digits * other.digits, @scale + other.scale)
}

// This may round to 0. `total` has to be above 0, and at least about as large as this number.
pub fn Estimate.share_of(self, total: Estimate) -> F64 {
  @digits / total.digits * base.powi(@scale - total.scale)
}

fn carried(digits: F64, scale: Int) -> Estimate {
  if digits < base {
    Estimate { digits, scale }
  } else {
    Estimate { digits: digits / base, scale: scale + 1 }
  }
}
