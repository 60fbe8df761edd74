// The types that a service may not name, which are refused as its program is compiled.
//
// Most are those that may lose a part as they're written. The follower only sees what was written,
// so it couldn't tell, and would give wrong verdicts.

import bytes { Bytes }
import format
import type_parts { Refused }

// Code that calls this doesn't compile if Stet's binary format may lose a part of a T. It does
// nothing at run time.
pub inline fn refuse_if_lossy<T: Bytes<bytes.Anywhere>>() { checked_while_compiling<T> }

// Only a constant can stop a build.
const checked_while_compiling<T: Bytes<bytes.Anywhere>>: () =
  refuse_lossy_layout(bytes.layout<T, bytes.Anywhere>)

// allow(may-not-terminate): it walks a type, and stops at the names of declared ones.
pub fn refuse_lossy_layout(layout: format.Layout) fails Refused {
  var parts: List<format.Written> = [layout.root]
  for declared in layout.types {
    refuse_declared(declared.full_name, declared.laid)
    for part in declared.laid.parts() {
      // A record can leave a field out, so a field may be an optional of an optional.
      parts.push(
        if declared.laid is :record(_) and part is :optional(inner) { inner } else { part }
      )
    }
  }

  while parts.pop() is some(written) {
    match written {
      :json_text(inner) => refuse_lossy_layout(inner)
      :by_hand("json.RawJson") => refuse(
        "json.RawJson loses its whitespace as it's written, so it can't be replayed. Use a Text that holds its `text()`."
      )
      :optional(:optional(_)) => refuse(
        "An optional of an optional, such as `Int??`, can't be replayed unless it's a record's field. Make it one, or use a variant."
      )
      else => {}
    }

    parts.append(written.parts())
  }
}

// A library's other stand-ins are trusted, since a service can't declare them lossless.
fn refuse_declared(name: Str, laid: format.Laid) fails Refused {
  match laid {
    :record(record) => {
      if record.skipped.first() is some(field) { refuse_skipping(name, field) }
      if record.members.any(member => member.role is :passed_over) { refuse_unknown(name) }
    }
    :variant(variant) if variant.cases.any(case => case.role is :passed_over) =>
      refuse_unknown(name)
    :stand_in(_, false) if is_programs_own(name) => refuse(
      "{name} has a stand-in, so it may not be replayed as it was. If it loses nothing, put `is_lossless = true` in its line for StandIn."
    )
    // These are the narrow floats. They tell one NaN from another, and an F32 doesn't.
    :stand_in(:f32, _) if name.starts_with("std/") => refuse(
      "{name} loses the bits of a NaN as it's written, so it can't be replayed. Use its `bits()`, or an F32."
    )
    else => {}
  }
}

fn is_programs_own(full_name: Str) -> Bool { full_name.starts_with("./") }

pub fn refuse_skipping(name: Str, field: Str) fails Refused {
  refuse(
    "{name} skips `{field}`, so it can't be replayed. Write that field, or shadow a type that doesn't have it."
  )
}

// This is only for the packed codec, where a deep enough value would overflow the leader's stack.
pub fn refuse_if_recursive(name: Str, nests: Bool) fails Refused {
  if nests {
    refuse("{name} contains itself, so its service can't use the packed codec.")
  }
}

fn refuse_unknown(name: Str) fails Refused {
  refuse(
    "{name} has a bytes.Unknown, which JSON leaves out, so it can't be replayed inside a json.AsText. Use the type by itself."
  )
}

fn refuse(take message: Text) fails Refused { fail Refused { message } }
