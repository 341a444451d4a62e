// What the memory keeps and forgets, and how it ranks odd sizes.

import metricspage { Component, Family, Memory, Page }
import ./collector { collect }
import ./helpers { buckets, component, count, counter, histogram, number, problem_in }
import ./scraper { Scraper, hits, spent, summary }

test "a family is known by its clean names, in whatever order they're declared" {
  var run = Scraper { limit: 2 }
  expect run.scrape("x,a=9 y,b=1 z,c=1", counter("web.hits", ["host.name", "path"]))
    == "x,a=9 overflow=2 | folded y,b z,c"
  expect run.scrape("a,x=9 b,y=50 c,z=1", counter("web-hits", ["path", "host_name"]))
    == "x,a=9 overflow=51 | folded y,b z,c"
}

test "a family whose labels change back starts afresh again" {
  var run = Scraper { limit: 2, wait: 9 }
  expect run.scrape("a=9 b=1 c=1") == "a=9 overflow=2 | folded b c"
  expect run.scrape("", counter("hits", ["url"])) == ""
  expect run.scrape("a=9 b=50 c=1") == "b=50 overflow=10 | folded a c"
}

test "a family that changes its kind keeps its places" {
  var run = Scraper { limit: 2 }
  expect run.scrape("a=1 b=1 c=9") == "c=9 overflow=2 | folded a b"
  samples = [number(["a"], 1.0), number(["b"], 2.0), number(["c"], 3.0)]
  expect summary(run.page([component("web", Family { ..hits, kind: :gauge(:max) }, samples)]))
    == "c=3 overflow=2 | folded a b"
}

test "a missing family's holders aren't held to the page's limit" {
  var run = Scraper { limit: 1 }
  roomy = Family { ..hits, max_series: 3 }
  expect run.scrape("a=1 b=1", roomy) == "a=1 b=1"
  _ = run.page([])
  expect run.scrape("a=1 b=1 c=9 d=9", roomy) == "a=1 b=1 overflow=18 | folded c d"
}

test "the memory is empty again once every wait is over" {
  var run = Scraper { wait: each(0..4) }
  is_declared = each(false, true)
  _ = run.scrape("a=9 b=8 c=2 d=1")
  for _ in 0..=run.wait {
    expect run.memory != Memory()
    _ = run.page(if is_declared { [component("web", hits)] } else { [] })
  }

  expect run.memory == Memory()
}

test "one-off paths leave nothing behind, and the busy ones keep their lines" {
  var run = Scraper { limit: 4, wait: Int.max_value() }, short_run = copy run
  _ = run.scrape("x=9 y=8 z=7")
  _ = short_run.scrape("x=9 y=8 z=7")
  for at in 0..240 {
    expect run.scrape("a{at}=99 b{at}=99 x=9 y=8 z=7")
      == "x=9 y=8 z=7 overflow=198 | folded a{at} b{at}"
  }

  _ = short_run.scrape("a239=99 b239=99 x=9 y=8 z=7")
  expect run.memory == short_run.memory
}

test "a float counter's newcomers go by their values, and the two zeros tie" {
  var run = Scraper {}
  samples = [
    number(["a"], 0.5),
    number(["b"], 0.25),
    number(["c"], 0.375),
    number(["c"], 0.375),
    number(["d"], F64.infinity()),
  ]

  expect summary(run.page([component("web", spent, samples)]))
    == "c=0.75 d=+Inf overflow=0.75 | folded a b"

  run = Scraper { limit: 2 }
  zero = each(0.0, -0.0)
  zeros = [number(["a"], zero), number(["b"], -zero), number(["c"], -zero)]
  expect summary(run.page([component("web", spent, zeros)])) == "a=0 overflow=0 | folded b c"
}

test "sizes are compared exactly, even beyond 64 bits" {
  most = Int.max_value()
  var run = Scraper { limit: 2 }
  expect run.scrape("a={most} a={most} b={most} b={most} b=1 c=0")
    == "b=18446744073709551615 overflow=18446744073709551614 | folded a c"

  samples = [
    buckets(["a"], [most, most - 1], 9.0),
    buckets(["b"], [most, most], 0.0),
    buckets(["c"], [0, 0], 0.0),
  ]

  page = run.page([component("web", histogram("wait", [1.0], ["queue"]), samples)])
  expect page.folds.map(fold => fold.combinations) == [[["a"], ["c"]]]
}

test "the overflow series' sum is rounded only once" {
  var run = Scraper { limit: 1 }
  samples = [number(["a"], 1e16), number(["a"], 1.0), number(["b"], -1e16)]
  expect summary(run.page([component("web", Family { ..hits, kind: :gauge(:sum) }, samples)]))
    == "overflow=1 | folded a b"
}

test "a family with no labels keeps its line at a limit of one" {
  var run = Scraper { limit: 1 }
  for total in 0..3 {
    expect run.page([component("web", counter("starts"), [count([], total)])])
      == Page { text: "# TYPE starts counter\nstarts {total}\n", folds: [] }
  }
}

test "any input gives a sound page, or the Problem that `render` gives" (
  pages: List<List<Component>>,
) {
  var run = Scraper {}
  _ = run.scrape("a=9 b=8 c=2 d=1")
  for components in pages {
    page = run.page(components) catch problem {
      expect problem_in(components, run.limit) == problem
      continue
    }

    expect problem_in(components, run.limit) is none
    expect collect(page.text) succeeds
  }
}
