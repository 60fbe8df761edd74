// What the harness has to know about the code that it shadows.

import bytes { Bytes }
import ./codec { BytesCodec }

// One kind of request, and the real clock and lookups behind it. Only the leader calls these. A
// lookup may use ports and wait. If it can go wrong, make that a case of Value, so that the
// candidate is replayed the same trouble.
pub trait Service: Owned {
  type Request: Owned + Copy + Bytes<bytes.Anywhere>
  type Key: Owned + Copy + Equal + Bytes<bytes.Anywhere>
  type Value: Owned + Copy + Equal + Bytes<bytes.Anywhere>
  type Answer: Owned + Copy + Equal + Bytes<bytes.Anywhere>

  type Codec: codec.Codec<Self.Request> + codec.Codec<Self.Key> + codec.Codec<Self.Value> + codec.Codec<Self.Answer> + codec.Codec<Moment> =
    BytesCodec

  now(self) -> Moment
  lookup(self, key: Self.Key) -> Self.Value
}

// How shadowed code reads the world. Give it a parameter `edit inputs: any Inputs<S>`, and the same
// function can run as the live version or as the candidate.
pub trait Inputs<S: Service> {
  // A replay fails where the candidate parts from the record. The leader's calls never fail.
  type Failure
  now(edit self) -> Moment fails Self.Failure
  lookup(edit self, key: S.Key) -> S.Value fails Self.Failure
}
