import type_parts { Refused }
import ./refusals { refuse_lossy_layout }

data Leg { zone: u8, toll: F64? }
data Route is Bytes { name: Text, legs: List<Leg>, stops: Map<Text, Moment> }
data Cached { total: Int = 0 }

Cached is Bytes { skip total }

data Rounded { cents: Int }

Rounded is StandIn {
  fn stand_in(self) -> Int { @cents / 100 }

  fn from_stand_in(take dollars: Int) -> Rounded? { Rounded { cents: dollars * 100 } }
}

test "bytes stand for a value only if no part of it is converted" {
  expect is_written_by_parts<Int> and is_written_by_parts<Route>
  expect not is_written_by_parts<(Int, Rounded)>
}

test "a type that skips a field is refused before that's asked" {
  expect refuse_lossy_layout(bytes.layout<List<Cached>, bytes.Anywhere>) fails Refused { .. }
}
