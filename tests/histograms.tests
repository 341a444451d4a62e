import metricspage { Conflict, Problem }
import ./collector { collect }
import ./helpers { buckets, component, count, counter, histogram, lines, refusal, text_of }

test "buckets are merged, and written as running totals" {
  wait = histogram("wait", [0.1, 1.0], ["queue"])
  web = component("web", wait, [buckets(["mail"], [1, 0, 2], 7.5)])
  worker = component("worker", wait, [buckets(["mail"], [10, 20, 0], 9.0)])

  expect text_of([web, worker]) == lines([
    "# TYPE wait histogram",
    `wait_bucket{queue="mail",le="0.1"} 11`,
    `wait_bucket{queue="mail",le="1"} 31`,
    `wait_bucket{queue="mail",le="+Inf"} 33`,
    `wait_sum{queue="mail"} 16.5`,
    `wait_count{queue="mail"} 33`,
  ])
}

test "a histogram needs no bounds or labels, and keeps its lines together" {
  // This name sorts between `wait_bucket` and `wait_sum`.
  var web = component("web", counter("wait_errors"), [count([], 1)])
  web.add(histogram("wait", []), [buckets([], [4], -2.0)])

  expect text_of([web]) == lines([
    "# TYPE wait histogram",
    `wait_bucket{le="+Inf"} 4`,
    "wait_sum -2",
    "wait_count 4",
    "# TYPE wait_errors counter",
    "wait_errors 1",
  ])
}

test "running totals are exact beyond 64 bits" {
  most = buckets([], [Int.max_value(), Int.max_value()], 0.0)
  text = text_of([component("web", histogram("size", [-1.0]), [most, most])])
  expect text.contains(`size_bucket{le="-1"} 18446744073709551614`)
  expect text.contains("size_count 36893488147419103228")
}

// The `le` of each bucket on the page.
fn written_bounds(bounds: List<F64>) -> List<Text> {
  sample = buckets([], List.filled(bounds.size + 1, 1), 0.0)
  page = text_of([component("web", histogram("wait", bounds), [sample])])
  collect(page).filter_map(line => line.labels.get("le").map(bound => copy bound))
}

test written_bounds {
  [0.0001, 0.0002]                 => ["0.0001", "0.0002", "+Inf"]
  [1.0, 1.0000000000000002]        => ["1", "1.0000000000000002", "+Inf"]
  [-5.0e-324, -0.0, 5.0e-324]      => ["-5e-324", "0", "5e-324", "+Inf"]
  [1.0e21, 1.7976931348623157e308] => ["1e+21", "1.7976931348623157e+308", "+Inf"]
}

test "bounds read back exactly, however close they are" (numbers: List<F64>) {
  // Flipping the last bit gives the nearest float on one side.
  var bounds = numbers + numbers.map(x => F64.from_bits(x.bits() ^ 1))
  bounds.retain(bound => bound.is_finite())
  bounds.sort()
  bounds.dedup()
  expect written_bounds(bounds).filter_map(bound => bound.to_float()) == bounds
}

test "no other family can take the name of a histogram's line" {
  suffix = each("bucket", "sum", "count")
  name = "wait.{suffix}"
  other = each(counter(name), histogram(name, []))
  expect text_of([component("a", histogram("wait", [])), component("b", other)]) fails Problem {
    component: "b",
    family: name,
    reason: :name_conflict(Conflict { first: "wait", second: name, spelling: "wait_{suffix}" }),
  }
}

test "only a histogram reserves the label le" {
  expect text_of([component("a", counter("hits", ["le"]))]) succeeds
  expect refusal([component("a", histogram("wait", [], ["le"]))])
    == `family "wait" of component "a": the label "le" would be written as one that the page adds`
}

test "bounds have to be finite and rising" {
  bounds: List<F64> = each([2.0, 1.0], [1.0, 1.0], [-0.0, 0.0], [F64.nan()], [1.0, F64.infinity()])
  expect refusal([component("a", histogram("wait", bounds))])
    == `family "wait" of component "a": its bounds have to be finite and rising (the +Inf bucket needs no bound)`
}

test "components have to agree on a histogram's bounds" {
  expect refusal([
    component("a", histogram("wait", [1.0])),
    component("b", histogram("wait", [2.0])),
  ]) == `family "wait" of component "b": component "a" declares it with other bounds`
}

test "a sample needs a count for each bucket, and none can be negative" {
  wait = histogram("wait", [1.0])
  expect refusal([component("a", wait, [buckets([], each([], [1], [1, 2, 3]), 0.0)])])
    == `family "wait" of component "a": samples[0] needs a count for each bound, and one more`
  expect text_of([component("a", wait, [buckets([], [1, -1], 0.0)])]) fails Problem {
    reason: :invalid_count(0),
    ..,
  }

  expect text_of([component("a", wait, [count([], 1)])]) fails Problem {
    reason: :wrong_value_kind(0),
    ..,
  }
}
