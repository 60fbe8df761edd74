import ./service { Service }

// Looking up a number gives its double, and the clock is the test's.
pub data Doubles {}

pub Doubles is Service {
  Request = Int
  Answer = Int

  fn now(self) -> Moment { Clock.now() }

  fn lookup(self, key: Int) -> Int { key * 2 }
}
