// What a pair adds to a plan. The second measure only breaks a tie in the first, and the third a
// tie in both. The third is wide enough for a total of relatedness.
pub data Worth { first: Int = 0, second: Int = 0, third: i128 = 0 }

pub Worth is Ordered

pub const nothing = Worth {}

pub fn Worth.plus(self, other: Worth) -> Worth {
  Worth { first: @first + other.first, second: @second + other.second, third: @third + other.third }
}

pub fn Worth.minus(self, other: Worth) -> Worth {
  Worth { first: @first - other.first, second: @second - other.second, third: @third - other.third }
}

// For claims: a worth that can't overflow.
pub spec data Total { first: Int, second: Int, third: Int }

pub spec fn Total.is_at_most(self, other: Total) -> Bool {
  if @first != other.first { return @first < other.first }
  if @second != other.second { return @second < other.second }
  @third <= other.third
}
