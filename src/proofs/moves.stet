// Why the tables of moves can stand in for the balances.
part of moves

proof fn square_keeps_parity(number: Int, rounding: Int) {
  require 0 <= rounding <= 1
  claim (rounded_square(number, rounding) - (1 - rounding) * number) % 2 == 0

  half = number.floor_div(2)
  if number == 2 * half {
    prove number * (number - 1) == 2 * (half * (number - 1))
  } else {
    prove number * (number - 1) == 2 * (number * half)
  }
}

// The three swings add up to twice what the first sibling gains.
proof fn fixed_cost_is_even(terms: Terms, rounding: Int, owner: Who, taker: Who) {
  require 0 <= rounding <= 1
  claim fixed_cost_of(terms, rounding, owner, taker) % 2 == 0 by { cases rounding }

  unfold fixed_cost_of(terms, rounding, owner, taker)
  square_keeps_parity(swing_of(terms, owner, taker, 0), rounding)
  square_keeps_parity(swing_of(terms, owner, taker, 1), rounding)
  square_keeps_parity(swing_of(terms, owner, taker, 2), rounding)
}
