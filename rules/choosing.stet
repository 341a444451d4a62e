// Says which of a family's series are kept, with and without a memory. Only claims use this.

import ../memory { Remembered }
import ../metricspage { Kind }
import ../series { Limited }
import ../totals { Row, count_columns }

// What `merge_and_fold` promises of which series it keeps: nothing is folded unless it has to be,
// and then it's the last ones, where the pinned ones count as coming first.
pub spec fn folds_the_last(limited: Limited, pins: [[[u8]]], limit: Int) -> Bool {
  present = limited.kept.size + limited.folded.size
  limited.kept.size == (if present <= limit { present } else { limit - 1 })
    and limited.lost.is_empty()
    and every series in limited.kept {
      every labels in limited.folded { goes_before(series.labels, labels, pins) }
    }
}

pub spec fn goes_before(first: [[u8]], second: [[u8]], pins: [[[u8]]]) -> Bool {
  if pins.has(first) == pins.has(second) { first < second } else { pins.has(first) }
}

// A pinned combination is only folded if it was on the last page, or if every place has gone to a
// pinned one that's earlier.
pub spec fn puts_pins_first(
  limited: Limited,
  pins: [[[u8]]],
  limit: Int,
  last: Remembered,
) -> Bool {
  every labels in limited.folded {
    if pins.has(labels) and not last.places.has_folded(labels) {
      limited.kept.size == limit - 1
        and every series in limited.kept { pins.has(series.labels) and series.labels < labels }
    }
  }
}

// Nothing that was folded on the last page has its own line, unless it's pinned. If one is freed,
// the overflow series only falls if what was folded has shrunk.
pub spec fn frees_only_pins(
  limited: Limited,
  kind: Kind,
  rows: [Row],
  pins: [[[u8]]],
  last: Remembered,
) -> Bool {
  every series in limited.kept {
    if last.places.has_folded(series.labels) {
      pins.has(series.labels) and falls_only_if_shrunk(limited, kind, rows, last)
    }
  }
}

// None of the overflow series' lines is lower than on the last page, or else what that page folded
// has shrunk. This isn't the rule for freeing a pin, which is `Baseline.is_safe` in late_pins.stet.
// It's just the consequence of that rule that proofs/growth.stet needs.
pub spec fn falls_only_if_shrunk(
  limited: Limited,
  kind: Kind,
  rows: [Row],
  last: Remembered,
) -> Bool {
  columns = count_columns(kind)
  last.overflow.counts.size == columns
    and ((every end in 0..=columns {
      last.overflow.counts[..end].sum() <= overflow_line(limited, end)
    })
      or any column in 0..columns {
        still_folded(rows, last, column) < last.overflow.counts[column]
      })
}

// The running total of the first buckets, which is zero if there's no overflow series.
pub spec fn overflow_line(limited: Limited, buckets: Int) -> Int {
  if limited.overflow is some(total) { total.counts.first_items(max(buckets, 0)).sum() } else { 0 }
}

pub spec fn still_folded(rows: [Row], last: Remembered, column: Int) -> Int {
  rows.sum(row => if last.places.has_folded(row.labels) {
    row.counts.get(column) else 0
  } else {
    0
  })
}
