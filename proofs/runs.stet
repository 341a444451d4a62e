// Lemmas about sorted rows that are split into runs, one for each combination of label values.

import ../metricspage { Kind }
import ../places { Outcome }
import ../rules/folding {
  column_sum, count_in, has_every_column, has_own_counts, is_folding_of, is_rising, overflow_count,
}
import ../series { Limited, Series }
import ../totals { Row, count_columns }

pub spec fn are_runs_of(runs: [[Row]], sorted: [Row]) -> Bool {
  identical(runs.flat_map(run => run), sorted)
    and (every run in runs {
      run.size > 0 and every row in run { row.labels == run[0].labels }
    })
    and every later in 0..runs.size {
      every earlier in 0..later { runs[earlier][0].labels < runs[later][0].labels }
    }
}

pub proof fn rising_throughout(runs: [[Row]]) {
  require every run in runs { run.size > 0 }
  require every at in 1..runs.size { runs[at - 1][0].labels < runs[at][0].labels }
  claim every later in 0..runs.size {
    every earlier in 0..later { runs[earlier][0].labels < runs[later][0].labels }
  }

  if runs.size > 0 { rising_throughout(runs[..runs.size - 1]) }
}

pub proof fn rest_is_later_runs(sorted: [Row], runs: [[Row]], count: Int) {
  require identical(runs.flat_map(run => run), sorted), 0 <= count <= runs.size

  spec start = runs[..count].sum(run => run.size)
  claim 0 <= start <= sorted.size
  claim identical(sorted[start..], runs[count..].flat_map(run => run))
  prove identical(runs, runs[..count] + runs[count..])
  prove identical(sorted, runs[..count].flat_map(run => run) + runs[count..].flat_map(run => run))
  prove runs[..count].flat_map(run => run).size == start
}

pub proof fn runs_cover_rows(rows: [Row], sorted: [Row], runs: [[Row]]) {
  require is_permutation(sorted, rows), are_runs_of(runs, sorted)
  claim every row in rows {
    any run in runs { run[0].labels == row.labels }
  }

  claim every run in runs {
    any row in rows { row.labels == run[0].labels }
  }
}

pub proof fn runs_add_up(rows: [Row], sorted: [Row], runs: [[Row]], count: Int, column: Int) {
  require is_permutation(sorted, rows),
    identical(runs.flat_map(run => run), sorted),
    0 <= count <= runs.size
  claim runs[..count].sum(run => column_sum(run, column))
      + column_sum(runs[count..].flat_map(run => run), column)
    == column_sum(rows, column)
  prove column_sum(sorted, column) == column_sum(rows, column)

  sum_by_runs(runs, column)
}

proof fn sum_by_runs(runs: [[Row]], column: Int) {
  claim column_sum(runs.flat_map(run => run), column) == runs.sum(run => column_sum(run, column))

  if runs.size > 0 {
    sum_by_runs(runs[1..], column)
    prove identical(runs.flat_map(run => run), runs[0] + runs[1..].flat_map(run => run))
  }
}

proof fn run_has_its_rows(rows: [Row], sorted: [Row], runs: [[Row]], at: Int, column: Int) {
  require is_permutation(sorted, rows), are_runs_of(runs, sorted), 0 <= at < runs.size

  spec labels = runs[at][0].labels
  claim column_sum(runs[at], column) == column_sum(rows.filter(row => row.labels == labels), column)
  spec before = runs[..at].flat_map(run => run)
  spec after = runs[at + 1..].flat_map(run => run)
  prove identical(sorted, before + runs[at] + after)

  // No run on either side has these label values.
  prove every row in before { row.labels != labels }
  prove every row in after { row.labels != labels }
  filter_none(before, row => row.labels == labels)
  filter_none(after, row => row.labels == labels)
  prove identical(sorted.filter(row => row.labels == labels), runs[at])
}

pub spec fn are_full_runs(runs: [[Row]], kind: Kind) -> Bool {
  every run in runs {
    run.size > 0 and every row in run { row.counts.size == count_columns(kind) }
  }
}

// Each run is where its outcome says, in order.
pub spec fn is_split_of(limited: Limited, kind: Kind, runs: [[Row]], outcomes: [Outcome]) -> Bool {
  kept = limited.kept.map(series => series.labels)
  runs.size == outcomes.size
    and (every run in runs { run.size > 0 })
    and kept.size == outcomes.count_of(:kept)
    and is_rising(kept)
    and is_rising(limited.folded)
    and (every labels in kept { not limited.folded.has(labels) })
    and (every at, run in runs {
      if outcomes[at] == :kept {
        kept.has(run[0].labels)
      } else {
        limited.folded.has(run[0].labels)
      }
    })
    and (every series in limited.kept {
      any at, run in runs { outcomes[at] == :kept and is_series_of(series, kind, run) }
    })
    and every labels in limited.folded {
      any at, run in runs { outcomes[at] != :kept and run[0].labels == labels }
    }
}

pub spec fn is_series_of(series: Series, kind: Kind, run: [Row]) -> Bool {
  run.size > 0 and series.labels == run[0].labels and every column in 0..count_columns(kind) {
    count_in(series.total, column) == column_sum(run, column)
  }
}

pub proof fn split_is_folding(
  limited: Limited,
  kind: Kind,
  rows: [Row],
  sorted: [Row],
  runs: [[Row]],
  outcomes: [Outcome],
  limit: Int,
) {
  require is_permutation(sorted, rows), are_runs_of(runs, sorted)
  require is_split_of(limited, kind, runs, outcomes), adds_up(limited, kind, runs)
  require places.keeps_limit(outcomes, limit)
  claim is_folding_of(limited, kind, rows, limit)

  runs_cover_rows(rows, sorted, runs)
  prove every column in 0..count_columns(kind) {
    runs.sum(run => column_sum(run, column)) == column_sum(rows, column)
  } by {
    runs_add_up(rows, sorted, runs, runs.size, column)
  }

  prove every series in limited.kept {
    every at, run in runs {
      if is_series_of(series, kind, run) { has_own_counts(series, kind, rows) }
    }
  } by {
    series_has_its_rows(series, kind, rows, sorted, runs, at)
  }
}

pub proof fn series_has_its_rows(
  series: Series,
  kind: Kind,
  rows: [Row],
  sorted: [Row],
  runs: [[Row]],
  at: Int,
) {
  require is_permutation(sorted, rows), are_runs_of(runs, sorted), 0 <= at < runs.size
  require is_series_of(series, kind, runs[at])
  claim has_own_counts(series, kind, rows)

  prove every column in 0..count_columns(kind) {
    column_sum(runs[at], column)
      == column_sum(rows.filter(row => row.labels == series.labels), column)
  } by {
    run_has_its_rows(rows, sorted, runs, at, column)
  }
}

pub proof fn rising_in_parts(first: [[[u8]]], second: [[[u8]]]) {
  require is_rising(first + second)
  claim is_rising(first) and is_rising(second) and every labels in first { not second.has(labels) }
}

pub spec fn adds_up(limited: Limited, kind: Kind, runs: [[Row]]) -> Bool {
  (limited.overflow is none) == limited.folded.is_empty()
    and has_every_column(limited, kind)
    and every column in 0..count_columns(kind) {
      limited.kept.sum(series => count_in(series.total, column)) + overflow_count(limited, column)
        == runs.sum(run => column_sum(run, column))
    }
}

pub spec fn are_rising(runs: [[Row]]) -> Bool {
  (every run in runs { run.size > 0 }) and every later in 0..runs.size {
    every earlier in 0..later { runs[earlier][0].labels < runs[later][0].labels }
  }
}

// Adds up a column of the chosen runs that come before `end`.
pub spec fn chosen_sum(runs: [[Row]], is_chosen: [Bool], column: Int, end: Int) -> Int {
  if end <= 0 or end > runs.size or end > is_chosen.size { return 0 }
  chosen_sum(runs, is_chosen, column, end - 1)
    + if is_chosen[end - 1] { column_sum(runs[end - 1], column) } else { 0 }
}
