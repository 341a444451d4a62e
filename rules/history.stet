// Says how a page follows from the one before. Only claims use this.

import ../memory { Memory }
import ../metricspage { Metric, Page, SeriesLimit, Wait }
import ../series { Limited }
import ../totals { Total, count_columns }
import ./choosing
import ./layout { Layout, Section, is_layout_of, shows, total_in }
import ./merging { Reading, readings_of, written_as }

// A page, and what it was rendered from.
pub spec data Rendering { page: Page, metrics: [Metric], max_series: SeriesLimit, wait: Wait }

// Whether the page has its metrics' families and nothing else, and comes between these memories.
pub spec fn is_page_between(rendering: Rendering, last: Memory, next: Memory) -> Bool {
  any layout: Layout {
    is_shown_in(layout.sections, rendering) and every section in layout.sections {
      is_in_force(section, last, rendering.max_series, rendering.wait)
        and frees_only_pins(section, last)
        and serves_pins(section, last)
        and remembers_fold(section, next)
        and remembers_in_force(section, last, next, rendering.wait)
    }
  }
}

// The limit and the pins are the page's own, or else those that haven't been left out for too long.
pub spec fn is_in_force(
  section: Section,
  last: Memory,
  max_series: SeriesLimit,
  wait: Wait,
) -> Bool {
  family = section.family
  earlier = last.recall(family).in_force
  saved = if earlier.own_limit is some(own) and own.absences < wait {
    own.max_series
  } else {
    max_series
  }

  section.limit == (family.max_series else saved)
    and (every pin in family.pins { section.pins.has(pin) })
    and (every pin, absences in earlier.pins {
      if absences < wait { section.pins.has(pin) }
    })
    and every pin in section.pins { family.pins.has(pin) or earlier.saves(pin, wait) }
}

// What the last page folded has no line of its own, unless it's pinned.
pub spec fn frees_only_pins(section: Section, last: Memory) -> Bool {
  family = section.family
  choosing.frees_only_pins(
    section.limited,
    family.kind,
    family.rows,
    section.pins,
    last.recall(family),
  )
}

// A pin is only folded if the last page folded it, or if earlier pins have every place.
pub spec fn serves_pins(section: Section, last: Memory) -> Bool {
  choosing.puts_pins_first(
    section.limited,
    section.pins,
    section.limit,
    last.recall(section.family),
  )
}

// The next memory has the family's own limit and its pins that are in force, with their absences.
pub spec fn remembers_in_force(section: Section, last: Memory, next: Memory, wait: Wait) -> Bool {
  family = section.family
  next.recall(family).in_force
    .honors_wait(last.recall(family).in_force, family.max_series, family.pins, wait)
}

// The next memory has each combination that was folded, and the overflow series' counts.
pub spec fn remembers_fold(section: Section, next: Memory) -> Bool {
  family = section.family
  (every values in section.limited.folded { next.has_folded(family.name, family.labels, values) })
    and if section.limited.overflow is some(total) { next.has_overflow(family.name, total.counts) }
}

pub spec fn is_shown_in(sections: [Section], rendering: Rendering) -> Bool {
  is_layout_of(sections, rendering.metrics) and shows(rendering.page, sections)
}

// In each family whose samples only grow from the first page to the second, no line falls.
pub spec fn has_no_fall(first: Rendering, second: Rendering) -> Bool {
  any before: Layout {
    any after: Layout {
      is_shown_in(before.sections, first)
        and is_shown_in(after.sections, second)
        and every earlier in before.sections {
          every later in after.sections {
            if only_grows(earlier, first.metrics, later, second.metrics) {
              is_no_lower(earlier.limited, later.limited)
            }
          }
        }
    }
  }
}

// It's the same family, each of its combinations stays, and none of their counts falls.
pub spec fn only_grows(
  earlier: Section,
  first: [Metric],
  later: Section,
  second: [Metric],
) -> Bool {
  columns = count_columns(earlier.family.kind)
  earlier.family.name == later.family.name
    and earlier.family.labels == later.family.labels
    and columns == count_columns(later.family.kind)
    and samples_grow(samples_of(earlier, first), samples_of(later, second), columns)
}

pub spec fn samples_grow(before: [Reading], after: [Reading], columns: Int) -> Bool {
  every sample in before {
    (any later in after { later.values == sample.values }) and every column in 0..columns {
      total_for(sample.values, before, column) <= total_for(sample.values, after, column)
    }
  }
}

pub spec fn samples_of(section: Section, metrics: [Metric]) -> [Reading] {
  readings_of(written_as(section.family.name, metrics), section.family.labels)
}

pub spec fn total_for(values: [[u8]], samples: [Reading], column: Int) -> Int {
  total_in(samples.filter(sample => sample.values == values), column)
}

// The overflow series is no lower, and can only go if it had no counts. Any other series that's on
// both pages is no lower either.
pub spec fn is_no_lower(before: Limited, after: Limited) -> Bool {
  (if before.overflow is some(earlier) {
    if after.overflow is some(later) {
      has_no_lower_line(earlier, later)
    } else {
      every end in 0..=earlier.counts.size { earlier.counts[..end].sum() <= 0 }
    }
  })
    and every earlier in before.kept {
      every later in after.kept {
        if earlier.labels == later.labels { has_no_lower_line(earlier.total, later.total) }
      }
    }
}

// A counter's line, each bucket's and a histogram's `_count` all show one of these running totals.
pub spec fn has_no_lower_line(earlier: Total, later: Total) -> Bool {
  earlier.counts.size == later.counts.size and every end in 0..=earlier.counts.size {
    earlier.counts[..end].sum() <= later.counts[..end].sum()
  }
}
