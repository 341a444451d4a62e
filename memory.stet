// Carries each family's places, limit and pins from one page to the next.

import ./declarations { InForce }
import ./families { MergedFamily }
import ./metricspage { Wait }
import ./places { Places }
import ./totals { Total }

// Has an entry for each family that has anything to remember, under its clean name.
pub type Memory { families: Map<Text, Remembered> }

// What's known of one family from the last page.
pub data Remembered {
  // These are clean and in order, so it doesn't matter how they were declared.
  labels: List<Text>,
  in_force: InForce,
  places: Places,
  // The overflow series, which has no counts and is zero if nothing was folded.
  overflow: Total = Total {},
}

Memory is Equal

const nothing = Remembered { labels: [], in_force: InForce {}, places: Places {} }

// An empty memory, for the first page.
pub fn Memory.new() -> Memory { Memory { families: Map() } }

// A family whose labels have changed starts afresh.
internal fn Memory.recall(self, family: MergedFamily) -> read Remembered {
  if @families.get(family.name) is some(last) and last.labels == family.labels { return last }
  nothing
}

internal fn Memory.remember(edit self, name: Str, take next: Remembered) {
  if not next.is_empty() { @families[name] = next }
}

// There's no overflow series unless the places have something folded.
fn Remembered.is_empty(self) -> Bool { @places.is_empty() and @in_force.is_empty() }

// Returns an overflow series as it's remembered. A NaN would make the memory unequal to itself.
// Zero does as well, since a counter is never lower than either.
internal fn overflow_to_remember(overflow: Total?) -> Total {
  total = overflow else return Total {}
  Total { counts: total.counts, number: if total.number.is_nan() { 0.0 } else { total.number } }
}

// Returns what the next memory has of the families that this page lacks.
internal fn Memory.of_missing(self, on_page: [MergedFamily], wait: Wait) -> Memory {
  claim every family in on_page { not result.has(family.name) }

  names = Set.of(on_page.map(family => family.name[..]))
  var next = Memory()
  for name, last in @families {
    if names.has(name) { continue }

    // A missing family writes no lines, so no limit applies to its saved places.
    queue = places.queue_for_places(last.places, [], wait)
    dealt = places.deal(last.places, [], queue, limit: Int.max_value())
    in_force = last.in_force.next(max_series: none, pins: [], wait)
    next.remember(name, Remembered { labels: last.labels, in_force, places: dealt.next })
  }

  next
}

internal spec fn Memory.has(self, name: Str) -> Bool { @families.has(name) }

internal spec fn Memory.has_folded(self, name: Str, labels: [Text], values: [[u8]]) -> Bool {
  @families.get(name) is some(last) and last.labels == labels and last.places.has_folded(values)
}

internal spec fn Memory.has_overflow(self, name: Str, counts: [i128]) -> Bool {
  @families.get(name) is some(last) and last.overflow.counts == counts
}
