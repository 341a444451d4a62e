// Keeps a family's own limit and its pins in force for the wait, since a page can't tell a
// component that's missing from a declaration that was changed.

import ./metricspage { SeriesLimit, Wait }
import ./places { Combination }

// What's in force on one page. Each pin has its absences, which are how many pages in a row have
// left it out.
pub data InForce { own_limit: OwnLimit? = none, pins: Map<Combination, Int> = Map() }

pub data OwnLimit { max_series: SeriesLimit, absences: Int = 0 }

// Returns what's in force on the next page, given what that page declares.
pub fn InForce.next(self, max_series: SeriesLimit?, pins: [List<Str>], wait: Wait) -> InForce {
  claim result.honors_wait(self, max_series, pins, wait)

  var next = InForce {}
  if max_series is some(declared) {
    next.own_limit = OwnLimit { max_series: declared }
  } else if @own_limit is some(last) and last.absences < wait {
    next.own_limit = OwnLimit { ..last, absences: last.absences + 1 }
  }

  for pin, absences in @pins {
    if absences < wait { next.pins[pin] = absences + 1 }
  }

  for pin in pins { next.pins[pin.map(value => copy value)] = 0 }

  next
}

pub fn InForce.limit(self, of_page: SeriesLimit) -> SeriesLimit {
  @own_limit?.max_series else of_page
}

pub fn InForce.pin_list(self) -> List<List<Str>> {
  claim every pin, _ in @pins { result.has(pin) }
  claim every listed in result {
    any pin, _ in @pins { pin == listed }
  }

  @pins.map((pin, _) => pin.map(value => value[..]))
}

pub fn InForce.is_empty(self) -> Bool { @own_limit is none and @pins.is_empty() }

// What's declared has no absences. What's left out has one more, unless its wait is over.
pub spec fn InForce.honors_wait(
  self,
  last: InForce,
  max_series: SeriesLimit?,
  pins: [[[u8]]],
  wait: Int,
) -> Bool {
  has_limit = if max_series is some(declared) {
    @own_limit is some(own) and own.max_series == declared and own.absences == 0
  } else if last.own_limit is some(saved) and saved.absences < wait {
    @own_limit is some(own)
      and own.max_series == saved.max_series
      and own.absences == saved.absences + 1
  } else {
    @own_limit is none
  }

  has_limit
    and (every declared in pins {
      any pin, _ in @pins { pin == declared }
    })
    and (every pin, absences in last.pins {
      if absences < wait { @pins.has(pin) }
    })
    and every pin, absences in @pins {
      if pins.has(pin) {
        absences == 0
      } else {
        absences <= wait and last.pins.get(pin) is some(before) and absences == before + 1
      }
    }
}

// Whether the pin would stay in force on a next page that left it out.
pub spec fn InForce.saves(self, values: [[u8]], wait: Int) -> Bool {
  any pin, absences in @pins { pin == values and absences < wait }
}
