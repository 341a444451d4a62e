// Keeps a family's own limit and its pins in force for the wait, since a page can't tell a
// component that's missing from a declaration that was changed.

import ./metricspage { SeriesLimit, Wait }
import ./places { Combination }

// What's in force on one page. Each pin has its absences, which are how many pages in a row have
// left it out.
pub data InForce { own_limit: OwnLimit? = none, pins: Map<Combination, Int> = Map() }

pub data OwnLimit { max_series: SeriesLimit, absences: Int = 0 }

// Returns what's in force on the next page, given what that page declares.
pub fn InForce.next(self, max_series: SeriesLimit?, pins: [List<Str>], wait: Wait) -> InForce {
  var next = InForce {}
  if max_series is some(declared) {
    next.own_limit = OwnLimit { max_series: declared }
  } else if @own_limit is some(last) and last.absences < wait {
    next.own_limit = OwnLimit { ..last, absences: last.absences + 1 }
  }

  for pin, absences in @pins {
    if absences < wait { next.pins[pin] = absences + 1 }
  }

  for pin in pins { next.pins[pin.map(value => copy value)] = 0 }

  next
}

pub fn InForce.limit(self, of_page: SeriesLimit) -> SeriesLimit {
  @own_limit?.max_series else of_page
}

pub fn InForce.pin_list(self) -> List<List<Str>> {
  @pins.map((pin, _) => pin.map(value => value[..]))
}

pub fn InForce.is_empty(self) -> Bool { @own_limit is none and @pins.is_empty() }
