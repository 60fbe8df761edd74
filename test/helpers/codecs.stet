// Lets a test write a service once, and try it with each codec. The service takes a `packing`,
// which is one of these constants.

import bytes { Bytes }
import shadow { Codec, Packable, Service, packed_codec }
import /src/service { bytes_codec }

pub const unpacked = 0
pub const packed = 1

pub fn codec_for<S: Service of Packable, packing>() -> Codec<S> {
  if packing == packed { packed_codec() } else { bytes_codec() }
}

// Looking up a key gives that key.
pub data Echo<Asked, Looked, Answered, packing> {}

pub Echo<Asked: Owned + Copy + Bytes<bytes.Anywhere> + Packable, Looked: Owned + Copy + Equal + Bytes<bytes.Anywhere> + Packable, Answered: Owned + Copy + Equal + Bytes<bytes.Anywhere> + Packable, packing> is Service {
  Request = Asked
  Key = Looked
  Value = Looked
  Answer = Answered

  fn shadow_codec() -> Codec<Self> { codec_for<Self, packing>() }

  fn now(self) -> Moment { Clock.now() }

  fn lookup(self, key: Looked) -> Looked { key }
}
