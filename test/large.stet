// Renders inputs that are large in each direction, checks their last lines and prints their times.
import metricspage { Buckets, Component, Family, Kind, Memory, Sample, SeriesLimit, Value }

fn check(title: Str, components: [Component], limit: SeriesLimit, lines: Int, last_line: Str) {
  start = Clock.monotonic()
  check_text(title, start, metricspage.render(components, limit).text, lines, last_line)
}

fn check_next(
  title: Str,
  edit memory: Memory,
  components: [Component],
  limit: SeriesLimit,
  lines: Int,
  last_line: Str,
) {
  start = Clock.monotonic()
  (page, next) = metricspage.render_with_memory(components, limit, memory, wait: 1)
  memory = next
  check_text("  with a memory, {title}", start, page.text, lines, last_line)
}

fn check_text(title: Str, start: MonotonicTime, text: Str, lines: Int, last_line: Str) {
  Console.print("{title}: {text.size} bytes in {Clock.monotonic() - start}")
  if text.count("\n") != lines or not text.ends_with("\n{last_line}\n") {
    panic("wrong page for {title}")
  }
}

fn one_family(take family: Family, take samples: List<Sample>) -> List<Component> {
  var component = Component { name: "large" }
  component.add(family, samples)
  [component]
}

// Gives each number below `size` once, out of order. 7919 is a prime that divides no size here.
fn scrambled(at: Int, size: Int) -> Text { (at * 7919 % size).zero_pad(6) }

fn many_series() {
  hits = one_family(
    Family { name: "hits", kind: :counter, labels: ["method", "path"] },
    List.filled_by(1_000_000, at => Sample {
      labels: ["GET", "/users/{scrambled(at, 1_000_000)}"],
      value: :count(3),
    }),
  )

  check("a million series", hits, 1_000_000, 1_000_001, `hits{method="GET",path="/users/999999"} 3`)
  check("a million series, folded", hits, 1000, 1001, `hits{series_overflow="true"} 2997003`)
}

// The counts are the numbers below a million, in neither the samples' order nor the labels'.
fn million_sizes(method: Str) -> List<Component> {
  one_family(
    Family { name: "hits", kind: :counter, labels: ["method", "path"] },
    List.filled_by(1_000_000, at => Sample {
      labels: [method, "/users/{scrambled(at, 1_000_000)}"],
      value: :count(at * 104_729 % 1_000_000),
    }),
  )
}

fn many_places() {
  gets = million_sizes("GET")
  last_line = `hits{method="GET",path="/users/999999"} 496009`
  all_folded = `hits{series_overflow="true"} 499999500000`
  var memory = Memory()
  check_next("a million newcomers", edit memory, gets, 1_000_000, 1_000_001, last_line)
  check_next("a million holders", edit memory, gets, 1_000_000, 1_000_001, last_line)
  check_next("a million absent", edit memory, million_sizes("PUT"), 1_000_001, 2, all_folded)
  check_next("a million lost", edit memory, gets, 1, 2, all_folded)
  check_next("a million still folded", edit memory, gets, 1_000_000, 2, all_folded)
}

// The last thousand paths are pinned, and a limit of 1001 leaves a place for each and no more.
fn many_pins() {
  var gets = million_sizes("GET")
  var rest = 499_999_500_000
  for sample in gets[0].metrics[0].samples {
    if sample.labels[1] >= "/users/999000" and sample.value is :count(count) { rest -= count }
  }

  var late = Memory()
  all_folded = `hits{series_overflow="true"} 499999500000`
  check_next("not yet pinned", edit late, gets, 1, 2, all_folded)

  gets[0].metrics[0].family.pins = List.filled_by(1000, at => ["GET", "/users/{999_999 - at}"])
  last_line = "hits\{series_overflow=\"true\"} {rest}"
  check("a thousand pins among a million series", gets, 1001, 1002, last_line)
  var memory = Memory()
  for title in ["new", "known"] { check_next(title, edit memory, gets, 1001, 1002, last_line) }
  check_next("pinned too late", edit late, gets, 1001, 2, all_folded)
}

// A thousand holders have 1 each, and the rest of a million are folded before they're pinned. Those
// with odd numbers have 3, which is too much to free, and each of the others has 1.
fn many_late_pins(kind: Kind, pins: Int) {
  var paths = one_family(
    Family { name: "hits", kind, labels: ["path"] },
    List.filled_by(1_000_000, at => {
      count = if at >= 1000 and at % 2 == 1 { 3 } else { 1 }
      value: Value = if kind is :counter { :count(count) } else { :number(F64(count)) }
      Sample { labels: [at.zero_pad(6)], value }
    }),
  )

  var memory = Memory()
  holders = one_family(paths[0].metrics[0].family, paths[0].metrics[0].samples[..1000])
  check_next("a thousand holders", edit memory, holders, 1001, 1001, `hits{path="000999"} 1`)
  last_line = `hits{series_overflow="true"} 1998000`
  check_next("the rest folded", edit memory, paths, 1001, 1002, last_line)

  paths[0].metrics[0].family.pins = List.filled_by(pins, at => [(999_999 - at).zero_pad(6)])
  start = Clock.monotonic()
  (page, _) = metricspage.render_with_memory(paths, 1001, memory, wait: 1)
  check_text("  with a memory, {pins} late pins of a {kind}", start, page.text, 1002, last_line)
  if page.folds[0].lost.size != min(pins / 2, 1000) { panic("wrong number of pins freed") }
}

fn many_histograms() {
  value = Buckets { counts: List.filled(20, 1), sum: 0.5 }
  waits = one_family(
    Family { name: "wait", kind: :histogram(List.filled_by(19, at => F64(at))), labels: ["user"] },
    List.filled_by(100_000, at => Sample {
      labels: [scrambled(at, 100_000)],
      value: :buckets(value),
    }),
  )

  check("100,000 histograms", waits, 100_000, 2_200_001, `wait_count{user="099999"} 20`)
  check("100,000 histograms, folded", waits, 1, 23, `wait_count{series_overflow="true"} 2000000`)
  var memory = Memory()
  for title in ["new", "known"] {
    check_next(title, edit memory, waits, 100_000, 2_200_001, `wait_count{user="099999"} 20`)
  }
}

fn many_families() {
  components = List.filled_by(200_000, at => {
    family = Family { name: "level.{scrambled(at, 100_000)}", kind: :gauge(:sum) }
    one_family(family, [Sample { value: :number(0.25) }])[0]
  })

  check("100,000 families", components, 1, 200_000, "level_099999 0.5")
  var memory = Memory()
  for title in ["new", "known"] {
    check_next(title, edit memory, components, 1, 200_000, "level_099999 0.5")
  }

  check_next("all but one missing", edit memory, components[..1], 1, 2, "level_000000 0.25")
}

fn many_labels() {
  labels = List.filled_by(100_000, at => "label.{scrambled(at, 100_000)}")
  wide = one_family(
    Family { name: "wide", kind: :counter, labels },
    List.filled_by(10, at => Sample { labels: List.filled(labels.size, "{at}"), value: :count(1) }),
  )

  check("100,000 labels", wide, 5, 6, `wide{series_overflow="true"} 6`)
  var memory = Memory()
  for title in ["new", "known"] {
    check_next(title, edit memory, wide, 5, 6, `wide{series_overflow="true"} 6`)
  }
}

fn main() {
  many_series()
  many_places()
  many_pins()
  many_late_pins(:counter, 1000)
  many_late_pins(:float_counter, 1000)
  many_late_pins(:float_counter, 999_000)
  many_histograms()
  many_families()
  many_labels()
}
