// Whole numbers of points, for each sibling or for a team of them.
import ./household { max_siblings }

// A number for each sibling. In a household of fewer than four, the rest are 0.
pub type BySibling = [Int; max_siblings]

// Says which of the siblings are in it.
pub type Team = [Bool; max_siblings]

pub fn add(first: BySibling, second: BySibling) -> BySibling {
  [first[0] + second[0], first[1] + second[1], first[2] + second[2], first[3] + second[3]]
}

// The sum of their squares says how uneven the amounts are.
pub fn squares(amounts: BySibling) -> Int {
  claim result == sum_of_squares(amounts)

  [first, second, third, fourth] = amounts
  first * first + second * second + third * third + fourth * fourth
}

pub spec fn sum_of_squares(amounts: BySibling) -> Int {
  square(amounts[0]) + square(amounts[1]) + square(amounts[2]) + square(amounts[3])
}

pub spec fn square(number: Int) -> Int { number * number }

pub spec fn team_sum(team: Team, amounts: BySibling) -> Int {
  Int(team[0]) * amounts[0]
    + Int(team[1]) * amounts[1]
    + Int(team[2]) * amounts[2]
    + Int(team[3]) * amounts[3]
}

pub spec fn rounded(amount: Int, divisor: Int) -> Int {
  if divisor == 0 { 0 } else { (2 * amount + divisor) / (2 * divisor) }
}

pub fn divide_rounding(amount: Int, divisor: Int) -> Int { (2 * amount + divisor) / (2 * divisor) }
