// Pinned combinations, with and without a memory. late_pins.tests has those already folded.

import metricspage { Component, Family, Page, Problem, SeriesLimit, render }
import ./helpers { buckets, component, counter, histogram, lines }
import ./scraper { Scraper, counts, hits, pinned, summary }

fn plain_scrape(samples: Str, family: Family) -> Text {
  summary(render([component("web", family, counts(samples))], max_series: 3))
}

// Renders one page in each way, starting from an empty memory.
fn either_page(components: [Component], limit: SeriesLimit = 3) -> Page {
  var run = Scraper { limit }
  if each(false, true) { run.page(components) } else { render(components, limit) }
}

test "a pin with the wrong number of values is refused, and isn't quoted" {
  family = Family { ..hits, pins: [["a"], ["secret", "x"]] }
  problem = Problem { component: "web", family: "hits", reason: :wrong_pin_size(1) }
  _ = either_page([component("web", family, counts(each("", "a=1")))]) catch refusal {
    expect refusal == problem
    expect "{refusal}"
      == `family "hits" of component "web": pins[1] doesn't have one value for each label`
    return
  }

  panic("not refused")
}

test "a pinned combination gets its line first, and keeps its order among the lines" {
  expect plain_scrape("a=1 b=2 c=3 z=4", pinned("z")) == "a=1 z=4 overflow=5 | folded b c"
  expect plain_scrape("a=1 b=2 z=4", pinned("z")) == "a=1 b=2 z=4"
}

test "a pin with no sample writes no line and reserves nothing" {
  samples = each("a=1 b=2 c=3", "")
  expect summary(either_page([component("web", pinned("z"), counts(samples))])) == samples
}

test "pins don't raise the limit, and go in label order" {
  expect summary(either_page([component("web", pinned("z y x"), counts("a=1 x=2 y=3 z=4"))]))
    == "x=2 y=3 overflow=5 | folded a z"
}

test "the overflow series takes the only place, even from a pin" {
  (samples, expected) = each(("a=1 z=4", "overflow=5 | folded a z"), ("z=4", "z=4"))
  expect summary(either_page([component("web", pinned("z"), counts(samples))], limit: 1))
    == expected
}

test "a family has the pins of all its declarations, each in its own order of labels" {
  first = pinned("PUT,/z", counter("hits", ["method", "path"]))
  second = pinned("/pay,POST /z,PUT", counter("hits", ["path", "method"]))
  components = [
    component("web", first, counts("GET,/a=1 GET,/b=2 GET,/c=3 POST,/pay=4")),
    component("api", second, counts("/pay,POST=5 /z,PUT=6")),
  ]

  expect summary(render(components, max_series: 4))
    == "GET,/a=1 POST,/pay=9 PUT,/z=6 overflow=5 | folded GET,/b GET,/c"
}

test "a declaration with no samples can pin, whatever cleaning does to its labels' order" {
  components = [
    component("web", counter("hits", ["a0", "b", "a.z"]), counts("1,2,3=1 2,3,1=2 3,1,2=4")),
    component("alerts", pinned("2,3,1", counter("hits", ["a.z", "a0", "b"]))),
  ]

  expect summary(either_page(components, limit: 2)) == "3,2,1=4 overflow=3 | folded 1,3,2 2,1,3"
}

test "a pinned histogram keeps its lines" {
  wait = pinned("c", histogram("wait", [1.0], ["queue"]))
  samples = [buckets(["a"], [1, 0], 0.5), buckets(["b"], [1, 2], 6.0), buckets(["c"], [0, 2], 40.0)]
  page = either_page([component("web", wait, samples)], limit: 2)
  expect page.folds.map(fold => (fold.combinations, fold.lost)) == [([["a"], ["b"]], [])]
  expect page.text == lines([
    "# TYPE wait histogram",
    `wait_bucket{queue="c",le="1"} 0`,
    `wait_bucket{queue="c",le="+Inf"} 2`,
    `wait_sum{queue="c"} 40`,
    `wait_count{queue="c"} 2`,
    `wait_bucket{series_overflow="true",le="1"} 2`,
    `wait_bucket{series_overflow="true",le="+Inf"} 4`,
    `wait_sum{series_overflow="true"} 6.5`,
    `wait_count{series_overflow="true"} 4`,
  ])
}

test "a pin takes a holder's place, and keeps it once it's unpinned" {
  var run = Scraper {}
  expect run.scrape("a=9 b=8 c=2 d=1", pinned("z")) == "a=9 b=8 overflow=3 | folded c d"
  samples = "a=9 b=8 c=2 d=1 z=1"
  expect run.scrape(samples, pinned("z")) == "a=9 z=1 overflow=11 | folded b c d | lost b"
  for _ in 0..=run.wait {
    expect run.scrape(samples) == "a=9 z=1 overflow=11 | folded b c d"
  }

  run.limit = 2
  expect run.scrape(samples) == "a=9 overflow=12 | folded b c d z | lost z"
}

test "a holder that's pinned outranks older holders, but only while it's pinned" {
  var run = Scraper {}
  expect run.scrape("a=9 b=8 c=7") == "a=9 b=8 c=7"
  expect run.scrape("a=9 b=8 c=7 d=1", pinned("c")) == "a=9 c=7 overflow=9 | folded b d | lost b"
  expect run.scrape("a=9 b=8 c=7 d=1") == "a=9 c=7 overflow=9 | folded b d"
  run.limit = 2
  expect run.scrape("a=9 b=8 c=7 d=1") == "a=9 overflow=16 | folded b c d | lost c"
}

test "an absent pin's place is saved only for the wait" {
  var run = Scraper {}
  family = pinned("z")
  expect run.scrape("a=9 b=8 c=2 z=1", family) == "a=9 z=1 overflow=10 | folded b c"
  expect run.scrape("a=9 b=8 c=2 e=5", family) == "a=9 overflow=15 | folded b c e"
  expect run.scrape("a=9 b=8 c=2 e=5 f=1", family) == "a=9 f=1 overflow=15 | folded b c e"
  expect run.scrape("a=9 b=8 c=2 e=5 f=1 z=2", family)
    == "a=9 z=2 overflow=16 | folded b c e f | lost f"
}

test "a pinned holder loses its place to an earlier pin" {
  var run = Scraper { limit: 2 }
  expect run.scrape("a=1 b=1 z=5", pinned("y z")) == "z=5 overflow=2 | folded a b"
  expect run.scrape("a=1 b=1 y=1 z=5", pinned("y z")) == "y=1 overflow=7 | folded a b z | lost z"
}
