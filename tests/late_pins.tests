// Pins for combinations that are already folded.

import metricspage { Family }
import ./scraper { Scraper, hits, pinned }

const spent = Family { ..hits, kind: :float_counter }

test "a float counter's late pin waits until the overflow series wouldn't fall" {
  var run = Scraper {}
  expect run.scrape("a=1 b=1", spent) == "a=1 b=1"
  expect run.scrape("a=1 b=1 c=1 pay=500", spent) == "a=1 b=1 overflow=501 | folded c pay"
  family = pinned("pay", spent)
  expect run.scrape("a=1 b=1 c=1 pay=500", family) == "a=1 b=1 overflow=501 | folded c pay"
  expect run.scrape("a=1 b=1 c=500 pay=500", family)
    == "a=1 pay=500 overflow=501 | folded b c | lost b"
}

test "a late pin only lowers an overflow series that would fall without it" {
  family = each(hits, spent)
  var run = Scraper {}
  expect run.scrape("a=1 b=1", family) == "a=1 b=1"
  expect run.scrape("a=1 b=1 c=1 d=400 pay=500", family) == "a=1 b=1 overflow=901 | folded c d pay"
  expect run.scrape("a=1 b=1 d=400 e=5 pay=500", pinned("pay", family))
    == "a=1 b=1 overflow=905 | folded d e pay"
  expect run.scrape("a=1 b=1 e=5 pay=500", pinned("pay", family))
    == "a=1 pay=500 overflow=6 | folded b e | lost b"
}
