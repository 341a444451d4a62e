// Runs of pages that leave out a pin, or a family's own limit.

import metricspage { Component, Family, Memory, SeriesLimit }
import ./helpers { Limit, Path, component, counter }
import ./scraper { Scraper, counts, hits, numbers, pinned, summary }

const four = "a=9 b=8 c=7 d=6"

fn limited(max_series: SeriesLimit) -> Family { Family { ..hits, max_series } }

// One component has the declaration, and another has the samples.
fn apart(declared: Family, samples: Str) -> List<Component> {
  [component("settings", declared), component("web", hits, counts(samples))]
}

test "a family's limit stays in force for the wait" {
  var run = Scraper { limit: 2 }
  expect summary(run.page(apart(limited(100), four))) == four
  expect run.scrape(four) == four
  expect summary(run.page(apart(limited(100), four))) == four
  expect run.scrape(four) == four
  page = run.page([component("web", hits, counts(four))])
  expect summary(page) == "a=9 overflow=21 | folded b c d | lost b c d"
  expect page.folds.map(fold => fold.max_series) == [2]
}

test "a limit that's declared replaces the last one at once" {
  var run = Scraper { limit: 2 }
  expect summary(run.page(apart(limited(100), four))) == four
  expect summary(run.page(apart(limited(3), four))) == "a=9 b=8 overflow=13 | folded c d | lost c d"
  expect summary(run.page(apart(limited(4), "{four} e=5")))
    == "a=9 b=8 e=5 overflow=13 | folded c d"
}

test "a higher limit applies at once if the component with the lowest misses a page" {
  var run = Scraper {}
  strict = component("strict", limited(2))
  expect summary(run.page([strict, component("web", limited(5), counts("a=9 b=8"))])) == "a=9 b=8"
  web = component("web", limited(5), counts("a=9 b=8 c=7"))
  expect summary(run.page([web])) == "a=9 b=8 c=7"
  page = run.page([strict, web])
  expect summary(page) == "a=9 overflow=15 | folded b c | lost b c"
  expect page.folds.map(fold => fold.max_series) == [2]
}

test "a pin stays in force for the wait" {
  var run = Scraper {}
  expect summary(run.page(apart(pinned("pay"), "a=9 b=8"))) == "a=9 b=8"
  expect summary(run.page(apart(pinned("pay"), "a=9 b=8 pay=500"))) == "a=9 b=8 pay=500"
  samples = "a=9 b=8 e=1 pay=500"
  var impatient = Scraper { ..run, wait: 0 }
  expect impatient.scrape(samples) == "a=9 b=8 overflow=501 | folded e pay | lost pay"
  expect run.scrape(samples) == "a=9 pay=500 overflow=9 | folded b e | lost b"
  expect summary(run.page(apart(pinned("pay"), samples))) == "a=9 pay=500 overflow=9 | folded b e"
}

test "the report gives the limit that's in force, even if it's below the page's" {
  var run = Scraper { limit: 9 }
  _ = run.scrape("", limited(2))
  page = run.page([component("web", hits, counts(four))])
  expect summary(page) == "a=9 overflow=21 | folded b c d"
  expect page.folds.map(fold => fold.max_series) == [2]
}

test "pages that lack the whole family count toward the wait" {
  var run = Scraper { wait: 2 }
  (missing, expected) =
    each((1, "d=6 overflow=24 | folded a b c"), (2, "a=9 b=8 overflow=13 | folded c d"))

  _ = run.scrape("", pinned("d", limited(2)))
  for _ in 0..missing { _ = run.page([]) }
  expect run.scrape(four) == expected
}

test "a longer wait doesn't bring back a limit or a pin that has been forgotten" {
  (wait, expected, limit) =
    each((0, "a=9 b=8 overflow=13 | folded c d", 3), (1, "d=6 overflow=24 | folded a b c", 2))

  var run = Scraper {}
  _ = run.scrape("", pinned("d", limited(2)))
  run.wait = wait
  _ = run.scrape("")
  run.wait = 9
  page = run.page([component("web", hits, counts(four))])
  expect summary(page) == expected
  expect page.folds.map(fold => fold.max_series) == [limit]
}

test "a family that changes its kind keeps its limit and its pins" {
  var run = Scraper {}
  _ = run.scrape("", pinned("d", limited(2)))
  page = run.page([component("web", Family { ..hits, kind: :gauge(:max) }, numbers(four))])
  expect summary(page) == "d=6 overflow=9 | folded a b c"
  expect page.folds.map(fold => fold.max_series) == [2]
}

test "a family whose labels change forgets its limit and its pins" {
  var run = Scraper { wait: 9 }
  _ = run.scrape("", pinned("d", limited(2)))
  renamed = counter("hits", ["url"])
  changes_back = each(false, true)
  if changes_back { _ = run.scrape("", renamed) }
  expect run.scrape(four, if changes_back { hits } else { renamed })
    == "a=9 b=8 overflow=13 | folded c d"
}

test "the memory forgets a limit and a pin once their wait is over" {
  var run = Scraper { wait: each(0..4) }
  is_declared = each(false, true)
  _ = run.scrape("", each(pinned("d"), limited(2)))
  for _ in 0..=run.wait {
    expect run.memory != Memory()
    _ = run.page(if is_declared { [component("web", hits)] } else { [] })
  }

  expect run.memory == Memory()
}

type ShortWait = Int where 1 <= it <= 3

data Gap { samples: List<(Path, u8)>, has_limit: Bool, has_pin: [Bool; 8] }

// Some pages that mean the same declaration. The first and the last have all of it.
data Spell { limit: Limit?, pins: List<Path>, samples: List<(Path, u8)>, gaps: List<Gap> }

fn declaring(max_series: Limit?, pins: [Path], samples: [(Path, u8)]) -> List<Component> {
  family = pinned(pins.map(path => "{path}").join(" "), Family { ..hits, max_series })
  apart(family, samples.map(((path, count)) => "{path}={count}").join(" "))
}

test "leaving out pins or the limit for no longer than the wait changes no page" (
  spells: List<Spell>,
  limit: Limit,
  wait: ShortWait,
) {
  var steady = Scraper { limit, wait }, patchy = Scraper { limit, wait }
  for spell in spells {
    whole = declaring(spell.limit, spell.pins, spell.samples)
    expect patchy.page(whole) == steady.page(whole)
    for gap in spell.gaps.first_items(wait) {
      pins = spell.pins.filter(path => gap.has_pin[path])
      partial = declaring(if gap.has_limit { spell.limit } else { none }, pins, gap.samples)
      expect patchy.page(partial) == steady.page(declaring(spell.limit, spell.pins, gap.samples))
    }

    expect patchy.page(whole) == steady.page(whole)
  }
}
