// Says how a family's series follow from its rows, whichever are kept. Only claims use this.

import ../metricspage { Kind }
import ../series { Limited, Series }
import ../totals { Row, Total, count_columns }

// What holds whichever series are kept, named so that both ways to render can promise it too.
pub spec fn is_folding_of(limited: Limited, kind: Kind, rows: [Row], limit: Int) -> Bool {
  kept = limited.kept.map(series => series.labels)
  listed = kept + limited.folded

  // The limit is kept, counting the overflow series.
  keeps_limit = (limited.overflow is none) == limited.folded.is_empty()
    and limited.kept.size <= if limited.folded.is_empty() { limit } else { limit - 1 }

  // Each combination is either kept or reported as folded, just once and in order.
  lists_in_order = is_rising(kept)
    and is_rising(limited.folded)
    and every labels in kept { not limited.folded.has(labels) }

  lists_each = every row in rows { listed.has(row.labels) }
  lists_no_other = every labels in listed {
    any row in rows { row.labels == labels }
  }

  // No count is lost or invented.
  keeps_totals = every column in 0..count_columns(kind) {
    limited.kept.sum(series => count_in(series.total, column)) + overflow_count(limited, column)
      == column_sum(rows, column)
  }

  keeps_own_counts = every series in limited.kept { has_own_counts(series, kind, rows) }

  keeps_limit
    and lists_in_order
    and lists_each
    and lists_no_other
    and keeps_totals
    and keeps_own_counts
    and has_every_column(limited, kind)
}

// A series that's kept has exactly its own rows' counts.
pub spec fn has_own_counts(series: Series, kind: Kind, rows: [Row]) -> Bool {
  every column in 0..count_columns(kind) {
    count_in(series.total, column)
      == column_sum(rows.filter(row => row.labels == series.labels), column)
  }
}

pub spec fn has_every_column(limited: Limited, kind: Kind) -> Bool {
  (every series in limited.kept { series.total.counts.size == count_columns(kind) })
    and if limited.overflow is some(total) { total.counts.size == count_columns(kind) }
}

pub spec fn is_rising(combinations: [[[u8]]]) -> Bool {
  every later in 0..combinations.size {
    every earlier in 0..later { combinations[earlier] < combinations[later] }
  }
}

pub spec fn column_sum(rows: [Row], column: Int) -> Int {
  rows.sum(row => row.counts.get(column) else 0)
}

pub spec fn count_in(total: Total, column: Int) -> Int { total.counts.get(column) else 0 }

pub spec fn overflow_count(limited: Limited, column: Int) -> Int {
  if limited.overflow is some(total) { count_in(total, column) } else { 0 }
}
