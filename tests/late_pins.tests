// Pins for combinations that are already folded.

import metricspage { Family, Page, Sample }
import ./collector { collect, read_number }
import ./helpers { buckets, component, count, histogram, lines, number }
import ./scraper { Scraper, hits, pinned, spent, summary }

test "a late pin stays folded if the overflow series would fall, until the memory is emptied" {
  var run = Scraper {}
  expect run.scrape("a=1 b=1") == "a=1 b=1"
  expect run.scrape("a=1 b=1 c=1 pay=500") == "a=1 b=1 overflow=501 | folded c pay"
  expect run.scrape("a=1 b=1 c=1 pay=600", pinned("pay")) == "a=1 b=1 overflow=601 | folded c pay"
  run = Scraper {}
  expect run.scrape("a=1 b=1 c=1 pay=700", pinned("pay")) == "a=1 pay=700 overflow=2 | folded b c"
}

test "a late pin gets its line as soon as the overflow series wouldn't fall" {
  var run = Scraper {}
  expect run.scrape("a=9 b=8 c=2 d=1") == "a=9 b=8 overflow=3 | folded c d"
  var outgrown = copy run
  expect run.scrape("a=9 b=8 c=2 d=1", pinned("c")) == "a=9 c=2 overflow=9 | folded b d | lost b"

  expect outgrown.scrape("a=9 b=8 c=20 d=1") == "a=9 b=8 overflow=21 | folded c d"
  expect outgrown.scrape("a=9 b=8 c=20 d=12", pinned("c")) == "a=9 b=8 overflow=32 | folded c d"
  expect outgrown.scrape("a=9 b=8 c=20 d=24", pinned("c"))
    == "a=9 c=20 overflow=32 | folded b d | lost b"
}

test "a pin that stays folded doesn't hold up one that's new" {
  var run = Scraper {}
  expect run.scrape("a=9 b=8") == "a=9 b=8"
  expect run.scrape("a=9 b=8 c=50 d=1") == "a=9 b=8 overflow=51 | folded c d"
  expect run.scrape("a=9 b=8 c=50 d=1 z=1", pinned("c z"))
    == "a=9 z=1 overflow=59 | folded b c d | lost b"
}

test "a higher limit doesn't let pins empty the overflow series" {
  var run = Scraper { limit: 1 }
  expect run.scrape("y=1 z=2", pinned("y z")) == "overflow=3 | folded y z"
  run.limit = 9
  expect run.scrape("y=1 z=2", pinned("y z")) == "overflow=3 | folded y z"
}

test "a late pin gets its line if the overflow series would fall even with none freed" {
  var run = Scraper {}
  expect run.scrape("a=1 b=1") == "a=1 b=1"
  expect run.scrape("a=1 b=1 c=5 pay=500") == "a=1 b=1 overflow=505 | folded c pay"
  (samples, expected) = each(
    ("a=1 b=1 pay=500", "a=1 b=1 pay=500"),
    ("a=1 b=1 c=0 pay=7", "a=1 pay=7 overflow=1 | folded b c | lost b"),
  )

  expect run.scrape(samples, pinned("pay")) == expected
}

test "a gauge's late pin gets its line at once" {
  family = Family { ..hits, kind: :gauge(:sum) }
  samples = [number(["a"], 1.0), number(["z"], 50.0)]
  var run = Scraper { limit: 1 }
  expect summary(run.page([component("web", family, samples)])) == "overflow=51 | folded a z"
  run.limit = 2
  expect summary(run.page([component("web", pinned("z", family), samples)]))
    == "z=50 overflow=1 | folded a"
}

test "a histogram's late pin stays folded if any one bucket line would fall" {
  wait = histogram("wait", [1.0], ["queue"])
  (held, is_freed) = each(([0, 9], false), ([1, 0], false), ([2, 0], true), ([1, 1], true))
  holder = buckets(["a"], held, 0.0)
  samples = [holder, buckets(["b"], [0, 0], 0.0), buckets(["z"], [1, 1], 0.0)]
  var run = Scraper { limit: 2 }
  _ = run.page([component("web", wait, [holder])])
  _ = run.page([component("web", wait, samples)])
  page = run.page([component("web", pinned("z", wait), samples)])
  expect page.folds.map(fold => fold.combinations.has(["z"])) == [not is_freed]
}

test "a late pin stays folded on a page that changes the number of buckets" {
  var run = Scraper { limit: 1 }
  narrow = [buckets(["a"], [1], 0.0), buckets(["z"], [5], 0.0)]
  _ = run.page([component("web", histogram("wait", [], ["queue"]), narrow)])
  run.limit = 2
  wide = [buckets(["a"], [1, 0], 0.0), buckets(["z"], [5, 0], 0.0)]
  page = run.page([component("web", pinned("z", histogram("wait", [1.0], ["queue"])), wide)])
  expect page.text.ends_with(lines([`wait_count{series_overflow="true"} 6`]))
}

test "a float counter's late pin waits until the overflow series wouldn't fall" {
  var run = Scraper {}
  expect run.scrape("a=1 b=1", spent) == "a=1 b=1"
  expect run.scrape("a=1 b=1 c=1 pay=500", spent) == "a=1 b=1 overflow=501 | folded c pay"
  family = pinned("pay", spent)
  expect run.scrape("a=1 b=1 c=1 pay=500", family) == "a=1 b=1 overflow=501 | folded c pay"
  expect run.scrape("a=1 b=1 c=500 pay=500", family)
    == "a=1 pay=500 overflow=501 | folded b c | lost b"
}

test "a late pin only lowers an overflow series that would fall without it" {
  family = each(hits, spent)
  var run = Scraper {}
  expect run.scrape("a=1 b=1", family) == "a=1 b=1"
  expect run.scrape("a=1 b=1 c=1 d=400 pay=500", family) == "a=1 b=1 overflow=901 | folded c d pay"
  expect run.scrape("a=1 b=1 d=400 e=5 pay=500", pinned("pay", family))
    == "a=1 b=1 overflow=905 | folded d e pay"
  expect run.scrape("a=1 b=1 e=5 pay=500", pinned("pay", family))
    == "a=1 pay=500 overflow=6 | folded b e | lost b"
}

test "a histogram's late pin may lower its sum, and a line that would fall anyway" {
  wait = histogram("wait", [1.0], ["queue"])
  others = [buckets(["a"], [0, 5], 0.0), buckets(["b"], [0, 0], 0.0)]
  var run = Scraper { limit: 2 }
  _ = run.page([component("web", wait, others[..1])])
  _ = run.page([component("web", wait, others + [buckets(["z"], [3, 1], 90.0)])])

  // The first bucket's line falls either way. The count's would go from 4 to 6 or 5.
  page = run.page([component("web", pinned("z", wait), others + [buckets(["z"], [2, 4], 99.0)])])
  expect overflow_lines(page) == [0.0, 5.0, 0.0, 5.0]
}

test "after a bound is moved, a late pin is judged by the bucket lines in order" {
  var run = Scraper { limit: 1 }
  samples = [buckets(["a"], [2, 0], 0.0), buckets(["z"], [0, 1], 0.0)]
  first = run.page([component("web", histogram("wait", [1.0], ["queue"]), samples)])
  expect folded_paths(first) == ["a", "z"] and overflow_lines(first) == [2.0, 3.0, 0.0, 3.0]

  // Each series has two buckets, a sum and a count.
  overflow = "overflow=3 overflow=3 overflow=0 overflow=3"
  (low, expected) =
    each((3, "z,5=1 z,+Inf=1 z=0 z=1 {overflow} | folded a"), (2, "{overflow} | folded a z"))

  run.limit = 3
  moved = pinned("z", histogram("wait", [5.0], ["queue"]))
  later = [buckets(["a"], [low, 0], 0.0), buckets(["z"], [1, 0], 0.0)]
  expect summary(run.page([component("web", moved, later)])) == expected
}

test "a gauge that becomes a float counter is held to its last overflow line" {
  level = Family { ..spent, kind: :gauge(:sum) }
  (last, expected) = each(
    (50.0, "overflow=51 | folded a z"),
    (-50.0, "z=50 overflow=1 | folded a"),
    (0.0 / 0.0, "z=50 overflow=1 | folded a"),
  )

  var run = Scraper { limit: 1 }
  _ = run.page([component("web", level, [number(["a"], 1.0), number(["z"], last)])])
  expect run.memory == copy run.memory
  run.limit = 2
  expect run.scrape("a=1 z=50", pinned("z", spent)) == expected
}

test "a busy late pin doesn't hold back a quiet one, before it or after it" {
  (quiet, folded) = each(("c", "c pay"), ("z", "pay z"))
  samples = "a=9 b=8 {quiet}=2 pay=500"
  family = each(hits, spent)
  var run = Scraper {}
  expect run.scrape("a=9 b=8", family) == "a=9 b=8"
  expect run.scrape(samples, family) == "a=9 b=8 overflow=502 | folded {folded}"
  expect run.scrape(samples, pinned("{quiet} pay", family))
    == "a=9 {quiet}=2 overflow=508 | folded b pay | lost b"
}

test "late pins are all freed if that's safe, though neither would be alone" {
  var run = Scraper {}
  samples = "a=1000 b=1 c=5 d=5 e=1"
  expect run.scrape("a=1000 b=1") == "a=1000 b=1"
  expect run.scrape(samples) == "a=1000 b=1 overflow=11 | folded c d e"
  expect run.scrape(samples, pinned("c d")) == "c=5 d=5 overflow=1002 | folded a b e | lost a b"
}

test "a histogram's late pin that would lower a bucket doesn't hold back another" {
  wait = histogram("wait", [1.0], ["queue"])
  holders = [buckets(["a"], [0, 9], 0.0), buckets(["b"], [0, 8], 0.0)]
  samples = holders[..] + [buckets(["c"], [1, 0], 0.0), buckets(["d"], [0, 2], 0.0)]
  var run = Scraper {}
  expect run.page([component("web", wait, holders)]).folds.is_empty()

  // The overflow lines are the two buckets, the sum and the count.
  before = run.page([component("web", wait, samples)])
  expect folded_paths(before) == ["c", "d"] and overflow_lines(before) == [1.0, 3.0, 0.0, 3.0]
  page = run.page([component("web", pinned("c d", wait), samples)])
  expect folded_paths(page) == ["b", "c"] and overflow_lines(page) == [1.0, 9.0, 0.0, 9.0]
  expect page.folds.map(fold => fold.lost) == [[["b"]]]
}

test "the last late pin stays folded if the overflow series would vanish with it" {
  var run = Scraper { limit: 1 }
  expect run.scrape("x=0 y=1") == "overflow=1 | folded x y"
  run.limit = 3
  expect run.scrape("a=50 x=0 y=1", pinned("x y")) == "a=50 x=0 overflow=1 | folded y"
}

test "a late pin can be freed on a page that leaves it out, while it's still in force" {
  var run = Scraper {}
  expect run.scrape("a=1 b=1") == "a=1 b=1"
  expect run.scrape("a=1 b=1 c=1 pay=500") == "a=1 b=1 overflow=501 | folded c pay"
  expect run.scrape("a=1 b=1 c=1 pay=500", pinned("pay")) == "a=1 b=1 overflow=501 | folded c pay"
  expect run.scrape("a=1 b=1 c=500 pay=500") == "a=1 pay=500 overflow=501 | folded b c | lost b"
}

test "a late pin that's safe to free is still folded while earlier pins have every place" {
  var run = Scraper {}
  samples = "a=9 b=8 c=2 z=0"
  expect run.scrape(samples, pinned("a b")) == "a=9 b=8 overflow=2 | folded c z"
  expect run.scrape(samples, pinned("a b z")) == "a=9 b=8 overflow=2 | folded c z"
  run.limit = 4
  expect run.scrape(samples, pinned("a b z")) == "a=9 b=8 z=0 overflow=2 | folded c"
}

test "a float counter's late pins are judged by the lines as they're written" {
  (samples, expected) = each(
    // A pin that's refused leaves no rounding behind, and what rounding hides isn't a fall.
    ("a=1 x=1e300 y=1 z=1e300", "y=1 overflow=2e+300 | folded a x z"),
    ("a=0.1 x=0.2 y=0.3 z=0", "z=0 overflow=0.6 | folded a x y"),
    // An infinite line stays so if it has another infinity, or enough that's finite.
    ("a=1 x=+Inf y=1 z=0", "y=1 z=0 overflow=+Inf | folded a x"),
    ("a=1 x=+Inf y=+Inf z=0", "x=+Inf z=0 overflow=+Inf | folded a y"),
    ("a=1 x=1e308 y=1e308 z=1e308", "x=1e+308 overflow=+Inf | folded a y z"),
  )

  var run = Scraper { limit: 1 }
  _ = run.scrape(samples, spent)
  run.limit = 9
  expect run.scrape(samples, pinned("x y z", spent)) == expected
}

// These are narrower than Path and Limit, so that most pages fold something that can then be
// pinned.
type OneOfSix = Int where 0 <= it <= 5
type TightLimit = Int where 1 <= it <= 6
type Small = Int where 0 <= it <= 9

// Each path is absent, or has a count for each of two buckets.
data PathCounts { paths: [(Small, Small)?; 6], limit: TightLimit }

fn Scraper.page_of(edit self, drawn: PathCounts, family: Family, pins: [Text]) -> Page {
  var samples = List<Sample>()
  for path, counts in drawn.paths {
    (low, high) = counts else continue
    samples.push(match family.kind {
      :counter => count(["{path}"], low)
      :float_counter | :gauge(_) => number(["{path}"], F64(low) / 10.0)
      :histogram(_) => buckets(["{path}"], [low, high], 0.0)
    })
  }

  @limit = drawn.limit
  @page([component("web", pinned(pins.join(" "), family), samples)])
}

fn overflow_lines(page: Page) -> List<F64> {
  collect(page.text)
    .filter(line => line.labels.has("series_overflow"))
    .map(line => read_number(line.value))
}

fn folded_paths(page: Page) -> List<Text> {
  page.folds.flat_map(fold => fold.combinations.map(values => values[0]))
}

// The samples come, go, grow and shrink. An overflow series that's gone counts as zero.
test "no overflow line falls because of late pins" (
  pages: [PathCounts; 3],
  early_pins: List<OneOfSix>,
  is_pinned: [Bool; 6],
) {
  family = each(hits, spent, histogram("wait", [1.0], ["path"]))
  early = early_pins.first_items(2).map(path => "{path}")
  var run = Scraper { wait: 0 }
  _ = run.page_of(pages[0], family, early)
  last = run.page_of(pages[1], family, early)
  folded = folded_paths(last)
  others = early.filter(path => not folded.has(path))
  late = folded.filter(path => is_pinned[path.to_int() else panic("not a path")])

  var unpinned = copy run
  without = overflow_lines(unpinned.page_of(pages[2], family, others))
  with_late = overflow_lines(run.page_of(pages[2], family, others + late))
  for at, before in overflow_lines(last) {
    expect (with_late.get(at) else 0.0) >= before or (without.get(at) else 0.0) < before
  }
}
