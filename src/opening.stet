// How each search starts. They start in different ways, so that they don't all share one mistake.
import random
import ./household { Who }

// Whom a job starts with. `eighths` is what each point of its weight counts against a sibling.
//
// Heavy jobs aren't always best with whoever minds them least. It may be better to share them out,
// or to give them to whoever minds them most, who may need them to catch up.
pub table Leaning | eighths: Int {
  minds_least     | 8
  undecided       | 1
  minds_most      | -8
}

pub data Opening {
  roll: u32,  // The search's dice start from this.
  leaning: Leaning,
  // In a mend, a loyal search starts with every job that can stay just where it was. The rest start
  // as in a new chart, which finds the heavy jobs that ought to move, but may strand one.
  is_loyal: Bool,
}

// The searches go round these in turn, and every other one is loyal. The two unusual leanings would
// be wasted on a loyal search, which in a mend leans only for the few jobs that can't stay.
const rota: [(Leaning, Bool); 8] = [
  (:minds_least, true),
  (:minds_least, false),
  (:minds_least, true),
  (:undecided, false),
  (:minds_least, true),
  (:minds_least, false),
  (:minds_least, true),
  (:minds_most, false),
]

pub fn Opening.of(seed: u64, search: Size) -> Opening {
  (leaning, is_loyal) = rota[search % rota.size]
  Opening { roll: first_roll(seed, search), leaning, is_loyal }
}

// It's never 0. Any change to it, even to the last three bits, gives each seed another chart.
fn first_roll(seed: u64, search: Size) -> u32 {
  var rng = random.stream(seed, search + 1)
  u32(8 * rng.between(1, u32.max_value() / 8) + search % 8)
}

// Whatever the leaning, each candidate for a job has fewer than this many points counted against
// them at random. So light jobs start with anyone, and searches differ on near ties.
const blur = 128

// Each sibling's comes from their own byte of the roll, and is in eighths of a point.
pub fn handicap(roll: u32, who: Who) -> Int {
  claim 0 <= result < 8 * blur

  8 * (Int(roll >> (8 * who)) % blur)
}
