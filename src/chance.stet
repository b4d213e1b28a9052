// An exact probability, and how it's shown.
import big { Nat }

pub data Chance { favorable: Nat, total: Nat }
  where not total.is_zero() and favorable.compare(total) <= 0

pub fn Chance.to_float(self) -> F64 {
  @favorable.to_integer().divide_to_float(@total.to_integer()) else panic("a chance is at most 1")
}

// In lowest terms, such as 2/3, 0 or 1.
pub fn Chance.fraction(self) -> Text {
  common = @favorable.gcd(@total)
  numerator = quotient(@favorable, common)
  denominator = quotient(@total, common)
  if denominator.to_u64() == 1 { "{numerator}" } else { "{numerator}/{denominator}" }
}

pub fn Chance.percent(self) -> Text {
  match @rounded() {
    :impossible => "0%"
    :almost_impossible => "<0.01%"
    :hundredths_of_a_percent(n) => "{n / 100}.{(n % 100).zero_pad(2)}%"
    :almost_certain => ">99.99%"
    :certain => "100%"
  }
}

type Rounded =
  | impossible
  | almost_impossible
  | hundredths_of_a_percent(Int)
  | almost_certain
  | certain

fn Chance.rounded(self) -> Rounded {
  // Rounding never turns a doubt into a certainty.
  claim (result is :impossible) == (@favorable.value() == 0)
  claim (result is :certain) == (@favorable.value() == @total.value())

  // It's the nearest hundredth of a percent, unless that would be 0% or 100%.
  claim if result is :almost_impossible { 20_000 * @favorable.value() < @total.value() }
  claim if result is :almost_certain { 20_000 * @favorable.value() >= 19_999 * @total.value() }
  claim if result is :hundredths_of_a_percent(n) {
    0 < n < 10_000
      and (2 * n - 1) * @total.value() <= 20_000 * @favorable.value() < (2 * n + 1) * @total.value()
  }

  if @favorable.is_zero() { return :impossible }
  if @favorable.compare(@total) == 0 { return :certain }
  halves = quotient(@favorable.mul(Nat.from_u64(20_000)), @total).to_u64()
    else panic("a chance is at most 1")

  match (Int(halves) + 1) / 2 {
    0 => :almost_impossible
    10_000 => :almost_certain
    n => :hundredths_of_a_percent(n)
  }
}

fn quotient(dividend: Nat, divisor: Nat) -> Nat {
  (dividend.div_rem(divisor) else panic("a total is never 0")).quotient
}

pub fn sum(weights: [Nat]) -> Nat {
  var total = Nat.zero()
  for weight in weights { total = total.add(weight) }
  total
}
