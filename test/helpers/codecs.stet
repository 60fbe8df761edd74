// Lets a test write a service once, and try it with each codec. The service takes a `packing`,
// which is one of these constants.

import shadow { Codec, Packable, Service, packed_codec }
import /src/service { bytes_codec }

pub const unpacked = 0
pub const packed = 1

pub fn codec_for<S: Service of Packable, packing>() -> Codec<S> {
  if packing == packed { packed_codec() } else { bytes_codec() }
}
