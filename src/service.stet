// What the harness has to know about the code that it shadows.

import bytes { Bytes }

// One kind of request, and the real clock and lookups behind it. Only the leader calls these. A
// lookup may use ports and wait. If it can go wrong, make that a case of Value, so that the
// candidate is replayed the same trouble.
pub trait Service: Owned {
  type Request: Owned + Copy + Bytes<bytes.Anywhere>
  type Key: Owned + Copy + Equal + Bytes<bytes.Anywhere>
  type Value: Owned + Copy + Equal + Bytes<bytes.Anywhere>
  type Answer: Owned + Copy + Equal + Bytes<bytes.Anywhere>
  now(self) -> Moment
  lookup(self, key: Self.Key) -> Self.Value
}
