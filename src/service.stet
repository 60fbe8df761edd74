// What the harness has to know about the code that it shadows.

import bytes { Bytes }
import ./codec { Coder, bytes_coder }

// One kind of request, and the real clock and lookups behind it. Only the leader calls these. A
// lookup may use ports and wait. If it can go wrong, make that a case of Value, so that the
// candidate is replayed the same trouble.
pub trait Service: Owned {
  type Request: Owned + Copy + Bytes<bytes.Anywhere>
  type Key: Owned + Copy + Equal + Bytes<bytes.Anywhere>
  type Value: Owned + Copy + Equal + Bytes<bytes.Anywhere>
  type Answer: Owned + Copy + Equal + Bytes<bytes.Anywhere>

  // Return `shadow.packed_codec()` for speed. A type member would break a caller's
  // `S: Service of Trait`, which asks that trait of every one.
  shadow_codec() -> Codec<Self> uses nothing { bytes_codec() }

  now(self) -> Moment
  lookup(self, key: Self.Key) -> Self.Value
}

// How a service's records are written.
pub type Codec<S: Service> {
  internal request: Coder<S.Request>,
  internal clock: Coder<Moment>,
  internal key: Coder<S.Key>,
  internal value: Coder<S.Value>,
  internal answer: Coder<S.Answer>,
  // Puts a key and then its value, which saves the leader a call for each lookup.
  internal put_lookup: fn(S.Key, S.Value, edit List<u8>, Size) -> Size?,
}

pub fn bytes_codec<S: Service>() -> Codec<S> {
  Codec {
    request: bytes_coder(),
    clock: bytes_coder(),
    key: bytes_coder(),
    value: bytes_coder(),
    answer: bytes_coder(),
    put_lookup: codec.encode_both_at,
  }
}

// How shadowed code reads the world. Give it a parameter `edit inputs: any Inputs<S>`, and the same
// function can run as the live version or as the candidate.
pub trait Inputs<S: Service> {
  // A replay fails where the candidate parts from the record. The leader's calls never fail.
  type Failure
  now(edit self) -> Moment fails Self.Failure
  lookup(edit self, key: S.Key) -> S.Value fails Self.Failure
}
