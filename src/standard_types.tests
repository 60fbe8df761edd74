// Every standard type that a service can name either reads back from a record as it was, or is
// refused. These are the ones that have a stand-in, a text or a format of their own.

import addr
import big
import bitset
import bytes { Bytes }
import colors
import format
import glue
import half
import idmap
import json { Json }
import math
import messages
import random
import sorted
import system
import time
import u128
import uuid
import zone
import /test/helpers/codecs { Echo }
import ./codec { encoded }
import ./helpers { stream_of }
import ./refusals { refuse_lossy_layout }
import ./packed { Packable }
import ./service { Service }
import ./trace { Trace }

// Unlike an Echo, this takes the types that aren't Packable, such as a json.Tree.
data Unpacked<T> {}

Unpacked<T: Owned + Copy + Bytes<bytes.Anywhere>> is Service {
  Request = T
  Answer = Int

  fn now(self) -> Moment { Clock.now() }

  fn lookup(self, key: Int) -> Int { key }
}

fn read_back<S: Service>(written: Trace<S>) -> S.Request {
  (Trace<S>.decode(stream_of([written])[4..]) else panic("it's unreadable")).request
}

fn unpacked<T: Owned + Copy + Bytes<bytes.Anywhere>>(request: T) -> T {
  read_back(Trace<Unpacked<T>> { request, steps: [], answer: 0 })
}

fn packed<T: Owned + Copy + Bytes<bytes.Anywhere> + Packable>(request: T) -> T {
  read_back(Trace<Echo<T, Int, Int, codecs.packed>> { request, steps: [], answer: 0 })
}

// This only compiles if both codecs accept T. `observe` gives what a candidate could see of it.
fn check_seen<T: Owned + Copy + Bytes<bytes.Anywhere> + Packable, Seen: Equal>(
  value: T,
  observe: fn(T) -> Seen,
) {
  expect observe(unpacked(value)) == observe(value)
  expect observe(packed(value)) == observe(value)
}

fn check_kept<T: Owned + Copy + Equal + Bytes<bytes.Anywhere> + Packable>(value: T) {
  check_seen(value, same => copy same)
}

// The compiler would refuse a service for such a type, so this asks as it runs.
fn check_kept_or_refused<T: Owned + Equal + Bytes<bytes.Anywhere>>(value: T) {
  expect is_refused(bytes.layout<T, bytes.Anywhere>)
    or bytes.try_decode<T>(encoded(value) else panic("it isn't deep")) == value
}

fn is_refused(layout: format.Layout) -> Bool {
  refuse_lossy_layout(layout) catch _ { return true }
  false
}

test "numbers read back" (wide: i128, unsigned: u128.U128, integer: big.Integer, round: Round) {
  check_kept((wide, unsigned, integer, integer.magnitude, round))
  check_kept(json.AsText((wide, unsigned)))
  check_in_json(integer)
}

// Stet's JSON reader refuses a longer number, so its request is skipped and gets no verdict.
fn check_in_json(integer: big.Integer) {
  request = json.AsText(integer)
  record = stream_of([Trace<Unpacked<json.AsText<big.Integer>>> { request, steps: [], answer: 0 }])
  is_readable = "{integer.magnitude}".size <= big.max_decimal_digits
  expect Trace<Unpacked<json.AsText<big.Integer>>>.decode(record[4..])?.request
    == if is_readable { some(request) } else { none }
  expect packed(request) == request
}

test "a number that's too long for JSON is unreadable, and never misread" {
  check_in_json(big.Nat.from_limbs(List.filled(260, u64(0)) + [1]).to_integer())
}

test "floats read back, whatever their bits" (long: u64, short: u32, terms: List<F64>) {
  floats = (F64.from_bits(long), F32.from_bits(short))
  check_seen(floats, ((a, b)) => (a.bits(), b.bits()))
  check_seen(json.AsText(floats), text => (text.value.0.bits(), text.value.1.bits()))

  var sum = math.ExactSum.new()
  sum.add_all(terms)
  check_seen(sum, each => each.value().bits())
}

test "narrow floats read back, whatever their bits, or are refused" {
  for bits in 0..1 << 16 by 127 {
    check_kept_or_refused(half.F16.from_bits(u16(bits)))
    check_kept_or_refused(half.BF16.from_bits(u16(bits)))
  }
}

test "times read back" (local: zone.LocalTime, month: time.YearMonth, at: Moment, nanos: Int) {
  span = time.NanoDuration.of(Duration.from_ms(nanos))
  precise = (time.Timestamp.from_nanos(nanos), system.FileTime.from_nanos(nanos), span)
  check_kept((local, local.date, local.time, month, at, precise))
  check_kept(json.AsText((local, local.date, local.time, month, at, precise)))
}

test "a schedule reads back" {
  line = each("*/2 1-5 * JAN mon", "0 0 1-31 * 1", "0 0 */1 * 1", "0 0 1 * */2", "0 0 L * *")
  utc = zone.Zone.new_utc()
  check_seen(
    zone.parse_cron(line),
    cron => List.filled_by(40, day => cron.next(utc, Moment.epoch() + 24h * day)),
  )
}

test "addresses and ids read back" (endpoint: addr.Endpoint, prefix: u8, id: uuid.Uuid) {
  values = (endpoint, endpoint.address, addr.Net.new(endpoint.address, prefix), id)
  check_kept(values)
  check_kept(json.AsText(values))
}

test "types that are written as text read back" (text: Text, name: List<u8>, n: Int, rgba: u32) {
  color = colors.Color.read("#{rgba.hex(8)}") else panic("it's a color")
  check_kept((color, glue.LibraryError { message: text }, system.FileName.of(name)))
  check_kept(messages.Money.minor(n, text))
}

test "collections read back, in their order" (added: List<u8>, removed: List<u8>, seed: Int) {
  var bits = bitset.BitSet.new(), ordered = sorted.SortedMap<u8, Int>.new(), map = Map<u8, Int>()
  var ids = idmap.IdMap<u8>.new(), heap = Heap<u8>(), deque = Deque<u8>()
  for at, number in added {
    bits.add(number)
    _ = ordered.put(number, at)
    map[number] = at
    _ = ids.add(number)
    heap.push(number, (a, b) => a < b)
    deque.push_front(number)
  }

  for number in removed {
    bits.remove(number)
    _ = ordered.remove(number)
    _ = map.swap_remove(number)
    ids.retain((_, kept) => kept != number)
  }

  check_kept((bits, ordered, sorted.SortedSet.of(added), deque, ids.ids()))
  check_seen((map, Set.of(added)), ((entries, set)) => (entries.keys(), set.keys()))
  check_seen(heap, each => copy each.unordered())
  check_seen(ids, each => {
    var grown = copy each
    (grown.add(0), grown.ids(), grown.values)
  })

  check_seen(random.new(seed), rng => {
    var drawn = copy rng
    drawn.next()
  })
}

data Extended is Bytes, Json { known: Int = 0, added: Text }
data KeepsBytes is Bytes, Json { known: Int = 0, rest: bytes.Unknown }
data KeepsJson is Json { known: Int = 0, rest: json.Unknown }
data HoldsRaw is Json { added: json.RawJson }

test "JSON reads back, however it's spaced, or is refused" (sample: json.Sample, n: Int) {
  tree = sample.tree()
  spaced = json.pretty(tree.json())
  expect unpacked(tree) == tree
  check_kept(json.Number.from_int(n))
  check_kept_or_refused(json.RawJson.read_json(spaced) else panic("it's JSON"))

  object = "\{ \"added\":\t{spaced} \}"
  check_kept_or_refused(json.AsText(json.decode<KeepsJson>(object)))
  check_kept_or_refused(json.AsText(json.decode<HoldsRaw>(object)))
}

test "unknown fields read back, or are refused" (newer: Extended) {
  older = bytes.try_decode<KeepsBytes>(bytes.encode(newer)) else panic("it keeps the rest")
  expect unpacked(older) == older
  check_kept_or_refused(json.AsText(older))
}

type NewerCase is Bytes = known | added(Int)
type KeepsBytesCase is Bytes, Json = known | other(bytes.Unknown)
type KeepsJsonCase is Json = known | other(json.Unknown)

test "unknown cases read back, or are refused" (number: Int) {
  newer = bytes.encode(NewerCase.added(number))
  older = bytes.try_decode<KeepsBytesCase>(newer) else panic("it keeps the case")
  expect unpacked(older) == older
  check_kept_or_refused(json.AsText(older))
  check_kept_or_refused(json.AsText(json.decode<KeepsJsonCase>("\{ \"added\":\t{number} \}")))
}

data Patch is Bytes { tip: Int?? }

test "a field may be an optional of an optional" (patch: Patch) { check_kept(patch) }
