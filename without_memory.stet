// Chooses a family's series for `render`, by its pins and then by label order.

import ./metricspage { Kind, SeriesLimit }
import ./places
import ./proofs/runs as lemmas { are_full_runs, are_rising }
import ./rules/choosing { folds_the_last }
import ./rules/folding { column_sum, count_in, has_own_counts, is_folding_of, is_rising }
import ./series { Limited, Series, fold_runs, mark_pinned, split_by_labels }
import ./totals { Row, count_columns, total_of }

// Makes a series for each distinct combination of label values, in order of those values. If there
// are too many, it keeps the pinned ones and then the first ones. Choosing by labels, and not by
// size, keeps a counter from moving out of the overflow series as it grows, which a collector would
// take for a reset.
pub fn merge_and_fold(kind: Kind, rows: [Row], pins: [List<Str>], limit: SeriesLimit) -> Limited {
  require rows.all(row => row.counts.size == count_columns(kind))
  claim is_folding_of(result, kind, rows, limit)
  claim folds_the_last(result, pins, limit)

  sorted = rows.sorted_by(row => row.labels[..])
  runs = split_by_labels(sorted)
  prove are_full_runs(runs, kind) and are_rising(runs)
  if not pins.is_empty() {
    outcomes = places.deal_in_order(mark_pinned(runs, pins), limit)
    around_pins = fold_runs(kind, runs, outcomes)
    proof lemmas.split_is_folding(around_pins, kind, rows, sorted, runs, outcomes, limit)
    return around_pins
  }

  // With no pins, the folded rows are all together at the end, so they needn't be copied.
  kept_count = places.count_kept(runs.size, limit)
  proof lemmas.rest_is_later_runs(sorted, runs, kept_count)
  folded_rows = sorted[runs[..kept_count].sum(run => run.size)..]

  limited = Limited {
    kept: runs[..kept_count].map(run => Series {
      labels: run[0].labels,
      total: total_of(kind, run),
    }),
    folded: runs[kept_count..].map(run => run[0].labels),
    overflow: if folded_rows.is_empty() { none } else { total_of(kind, folded_rows) },
  }

  proof lemmas.runs_cover_rows(rows, sorted, runs)
  prove limited.kept.map(series => series.labels) + limited.folded == runs.map(run => run[0].labels)
  prove every column in 0..count_columns(kind) {
    limited.kept.sum(series => count_in(series.total, column)) + column_sum(folded_rows, column)
      == column_sum(rows, column)
  } by {
    lemmas.runs_add_up(rows, sorted, runs, kept_count, column)
  }

  prove every at in 0..kept_count { has_own_counts(limited.kept[at], kind, rows) } by {
    lemmas.series_has_its_rows(limited.kept[at], kind, rows, sorted, runs, at)
  }

  prove is_rising(runs.map(run => run[0].labels))
  proof lemmas.rising_in_parts(limited.kept.map(series => series.labels), limited.folded)
  limited
}
