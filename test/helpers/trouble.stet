// The ways in which a candidate, a rule, a fetch or a report misbehaves in the tests and scripts.
// Each returns a number, so that its work can't be optimized away.

pub fn hang() -> Int {
  var even = 0
  while even != 1 { even = (even + 2) % 1000 }
  even
}

// Takes some nanoseconds for each turn, and returns an even number.
pub fn spin(seed: Int, turns: Int) -> Int {
  var even = seed * 2
  for _ in 0..turns { even = (even * 7 + 2) % 1000 }
  even
}

// Holds this many lists at once. The defaults take 80 MB.
pub fn hoard_lists(count: Size = 1000, ints_each: Size = 10_000) -> Int {
  List.filled_by(count, n => List.filled(ints_each, n)).sum(list => list.sum())
}

// Takes 8 GiB, which is far past the default limit.
pub fn hoard_gigabytes() -> Int { hoard_lists(1 << 20, 1 << 10) }

pub type Trouble = panics | hangs | hoards

// If this returns, a limit on memory didn't stop it.
pub fn Trouble.make(self) -> Int {
  match self {
    :panics => panic("it's broken on purpose")
    :hangs => hang()
    :hoards => hoard_lists()
  }
}
