// Runs of pages, in which each takes the memory of the one before.

import metricspage { Component, Family, Fold, Problem }
import ./collector { collect, read_number }
import ./helpers { Limit, Path, buckets, component, count, counter, histogram, lines, number }
import ./scraper { Scraper, counts, hits, spent, summary }

test "the overflow series takes the last place, once" {
  var run = Scraper {}
  expect run.scrape("b=1000 c=500 d=700") == "b=1000 c=500 d=700"
  expect run.scrape("b=1000 c=500 d=700 e=1") == "b=1000 d=700 overflow=501 | folded c e | lost c"
  expect run.scrape("b=1000 c=500 d=700 e=1 a=1") == "b=1000 d=700 overflow=502 | folded a c e"
}

test "the largest newcomers go first, and size counts only then" {
  var run = Scraper {}
  api = component("api", hits, counts("d=5"))
  expect summary(run.page([component("web", hits, counts("a=1 b=5 c=5 d=4")), api]))
    == "b=5 d=9 overflow=6 | folded a c"
  expect summary(run.page([component("web", hits, counts("a=99 b=5 c=5 d=4")), api]))
    == "b=5 d=9 overflow=104 | folded a c"
}

test "a gauge's newcomers go in label order" {
  var run = Scraper {}
  level = Family { ..hits, kind: :gauge(:sum) }
  samples = [number(["a"], 1.0), number(["b"], 5.0), number(["c"], 5.0), number(["d"], 4.0)]
  page = run.page([component("web", level, samples), component("api", level, [number(["d"], 5.0)])])
  expect summary(page) == "a=1 b=5 overflow=14 | folded c d"
}

test "a place is saved for an absent holder" {
  var run = Scraper {}
  expect run.scrape("a=9 b=8 c=2 d=1") == "a=9 b=8 overflow=3 | folded c d"
  var impatient = Scraper { ..run, wait: 0 }
  expect impatient.scrape("b=8 c=2 d=1 e=4") == "b=8 e=4 overflow=3 | folded c d"
  expect run.scrape("b=8 c=2 d=1 e=4") == "b=8 overflow=7 | folded c d e"
  expect run.scrape("a=10 b=8 c=2 d=1 e=4") == "a=10 b=8 overflow=7 | folded c d e"
}

test "a free place goes only to a newcomer" {
  var run = Scraper {}
  expect run.scrape("a=9 b=8 c=2 d=1") == "a=9 b=8 overflow=3 | folded c d"
  expect run.scrape("b=8 c=2 d=1") == "b=8 overflow=3 | folded c d"
  expect run.scrape("b=8 c=2 d=1 e=1") == "b=8 e=1 overflow=3 | folded c d"
}

test "the limit changes" {
  var run = Scraper {}
  expect run.scrape("a=9 b=8 c=2 d=1") == "a=9 b=8 overflow=3 | folded c d"
  run.limit = 10
  expect run.scrape("a=9 b=8 c=2 d=1 e=1") == "a=9 b=8 e=1 overflow=3 | folded c d"
  run.limit = 2
  expect run.scrape("a=9 b=8 c=2 d=1 e=1") == "a=9 overflow=12 | folded b c d e | lost b e"
}

test "an absent holder gives way before a present one" {
  var run = Scraper {}
  expect run.scrape("a=9 b=8 c=7") == "a=9 b=8 c=7"
  expect run.scrape("b=8 c=7 d=1") == "b=8 c=7 overflow=1 | folded d"
}

test "a holder that lost its place while it was absent is folded, and isn't reported as lost" {
  var run = Scraper { wait: 100 }
  expect run.scrape("a=1000000 b=8 c=7") == "a=1000000 b=8 c=7"
  expect run.scrape("b=8 c=7 d=1") == "b=8 c=7 overflow=1 | folded d"
  expect run.scrape("a=1000000 b=8 c=7 d=1") == "b=8 c=7 overflow=1000001 | folded a d"
}

test "places outlast a refusal and a missing family, but not a renamed label" {
  var run = Scraper {}
  expect run.scrape("a=9 b=8 c=2 d=1") == "a=9 b=8 overflow=3 | folded c d"
  expect run.scrape("a=-1") fails Problem {
    component: "web",
    family: "hits",
    reason: :invalid_count(0),
  }

  empty = run.page([])
  expect empty.text == "" and empty.folds.is_empty()

  var renamed = copy run
  expect renamed.scrape("a=9 b=8 c=20 d=30", counter("hits", ["url"]))
    == "c=20 d=30 overflow=17 | folded a b"
  expect run.scrape("a=9 b=8 c=20 d=30") == "a=9 b=8 overflow=50 | folded c d"
}

test "a histogram's newcomers go by their counts" {
  var run = Scraper { limit: 2 }
  wait = histogram("wait", [1.0], ["queue"])
  others = [buckets(["b"], [1, 2], 6.0), buckets(["c"], [0, 2], 40.0)]
  kept = lines([
    "# TYPE wait histogram",
    `wait_bucket{queue="b",le="1"} 1`,
    `wait_bucket{queue="b",le="+Inf"} 3`,
    `wait_sum{queue="b"} 6`,
    `wait_count{queue="b"} 3`,
  ])
  fold = Fold { family: "wait", max_series: 2, labels: ["queue"], combinations: [["a"], ["c"]] }

  first = run.page([component("web", wait, [buckets(["a"], [1, 0], 0.5)] + others)])
  expect first.folds == [fold]
  expect first.text
    == kept + lines([
      `wait_bucket{series_overflow="true",le="1"} 1`,
      `wait_bucket{series_overflow="true",le="+Inf"} 3`,
      `wait_sum{series_overflow="true"} 40.5`,
      `wait_count{series_overflow="true"} 3`,
    ])

  second = run.page([component("web", wait, [buckets(["a"], [11, 0], 5.5)] + others)])
  expect second.folds == [fold]
  expect second.text
    == kept + lines([
      `wait_bucket{series_overflow="true",le="1"} 11`,
      `wait_bucket{series_overflow="true",le="+Inf"} 13`,
      `wait_sum{series_overflow="true"} 45.5`,
      `wait_count{series_overflow="true"} 13`,
    ])
}

data Growth { added: List<(Path, u8, u8, F64)>, pins: List<Path>, limit: Limit, wait: u8 }

// A collector takes a fall for a restart. A line is compared with the last page that had it.
test "no counter or bucket line falls while the samples only grow" (steps: List<Growth>) {
  var run = Scraper {}, web = Component { name: "web" }, latest = Map<Text, F64>()
  has_pins = each(false, true)
  for step in steps {
    web.add(hits, step.added.map(((path, low, _, _)) => count(["{path}"], low)))
    web.add(
      histogram("wait", [1.0], ["path"]),
      step.added.map(((path, low, high, _)) => buckets(["{path}"], [low, high], 0.0)),
    )

    // A float counter refuses NaN.
    amounts = step.added.filter(((_, _, _, amount)) => not amount.is_nan())
    web.add(spent, amounts.map(((path, _, _, amount)) => number(["{path}"], amount.abs())))

    // The pins come from a component of their own, so that they can change from page to page.
    pins = if has_pins { step.pins.map(path => List<Text>.filled(1, "{path}")) } else { [] }
    var alerts = component("alerts", Family { ..hits, pins })
    alerts.add(Family { ..histogram("wait", [1.0], ["path"]), pins }, [])
    alerts.add(Family { ..spent, pins }, [])

    run = Scraper { ..run, limit: step.limit, wait: step.wait }
    for line in collect(run.page([web, alerts]).text) {
      series = "{line.name} {line.labels}"
      value = read_number(line.value)
      expect value >= (latest.get(series) else 0.0)
      latest[series] = value
    }
  }
}
