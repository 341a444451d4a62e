// Carries each family's places from one page to the next.

import ./families { MergedFamily }
import ./metricspage { Wait }
import ./places { Places }

// Has an entry for each family that has a holder or a folded combination, under its clean name.
pub type Memory { families: Map<Text, Remembered> }

// `labels` are clean and in order, so it doesn't matter how they were declared.
data Remembered { labels: List<Text>, places: Places }

Memory is Equal

const no_places = Places {}

// An empty memory, for the first page.
pub fn Memory.new() -> Memory { Memory { families: Map() } }

// A family whose labels have changed starts afresh.
internal fn Memory.places_of(self, family: MergedFamily) -> read Places {
  if @families.get(family.name) is some(last) and last.labels == family.labels {
    return last.places
  }

  no_places
}

internal fn Memory.remember(edit self, name: Str, labels: [Text], take next: Places) {
  if next.holders.is_empty() and next.folded.is_empty() { return }
  @families[name] = Remembered { labels, places: next }
}

// Returns what the next memory has of the families that this page lacks.
internal fn Memory.of_missing(self, on_page: [MergedFamily], wait: Wait) -> Memory {
  names = Set.of(on_page.map(family => family.name[..]))
  var next = Memory()
  for name, last in @families {
    if names.has(name) { continue }

    // The family's limit is missing too, and the page's could be lower, so none applies.
    queue = places.queue_for_places(last.places, [], wait)
    dealt = places.deal(last.places, [], queue, limit: Int.max_value())
    next.remember(name, last.labels, dealt.next)
  }

  next
}

internal spec fn Memory.has_folded(self, name: Str, labels: [Text], values: [[u8]]) -> Bool {
  @families.get(name) is some(last) and last.labels == labels and last.places.has_folded(values)
}

internal spec fn Memory.has_overflow(self, name: Str, counts: [i128]) -> Bool {
  @families.get(name) is some(last) and last.places.overflow == counts
}
