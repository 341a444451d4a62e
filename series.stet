// Turns one family's samples into series, and folds those that aren't kept. without_memory.stet and
// with_memory.stet choose which those are.

import ./metricspage { Kind }
import ./places { Outcome, are_folded }
import ./proofs/runs as lemmas {
  adds_up, are_full_runs, are_rising, are_runs_of, chosen_sum, is_split_of,
}
import ./rules/folding { column_sum, count_in, has_every_column, overflow_count }
import ./totals { Row, Total, count_columns, total_of }

pub data Series { labels: List<Str>, total: Total }

// A family's series. `overflow` is the total for the label values in `folded`, if there are any.
// `lost` has those of them that held a place until this page.
pub data Limited {
  kept: List<Series>,
  folded: List<List<Str>>,
  overflow: Total?,
  lost: List<List<Str>> = [],
}

// Returns the runs of rows that have the same label values.
internal fn split_by_labels(sorted: [Row]) -> List<[Row]> {
  proved require every later in 0..sorted.size {
    every earlier in 0..later { sorted[earlier].labels <= sorted[later].labels }
  }

  claim are_runs_of(result, sorted)

  runs = sorted.chunks_by(row => row.labels[..])
  proof lemmas.rising_throughout(runs)
  runs
}

// Says whether each run is pinned. It searches for each pin, as the runs may far outnumber them.
internal fn mark_pinned(runs: [[Row]], pins: [List<Str>]) -> List<Bool> {
  proved require are_rising(runs)
  claim result.size == runs.size
  claim every at, run in runs { result[at] == pins.has(run[0].labels) }

  var marks = List.filled(runs.size, false)
  for pin in pins {
    at = runs.partition_point(run => run[0].labels < pin)
    if at < runs.size and runs[at][0].labels == pin { marks[at] = true }
  }

  marks
}

internal fn fold_runs(kind: Kind, runs: [[Row]], outcomes: [Outcome]) -> Limited {
  proved require outcomes.size == runs.size, are_full_runs(runs, kind), are_rising(runs)
  claim is_split_of(result, kind, runs, outcomes) and adds_up(result, kind, runs)
  claim result.kept.size + result.folded.size == runs.size
  claim outcomes.has(:lost) or result.lost.is_empty()
  claim every column in 0..count_columns(kind) {
    overflow_count(result, column) == chosen_sum(runs, are_folded(outcomes), column, runs.size)
  }

  var limited = Limited { kept: [], folded: [], overflow: none }

  // The overflow series is made from the rows, and not their series, so a sum is rounded only once.
  var folded_rows = List<Row>()
  for at, run in runs {
    invariant is_split_of(limited, kind, runs[..at], outcomes[..at])
    invariant limited.overflow is none and has_every_column(limited, kind)
    invariant folded_rows.is_empty() == limited.folded.is_empty()
    invariant every row in folded_rows { row.counts.size == count_columns(kind) }
    invariant every column in 0..count_columns(kind) {
      limited.kept.sum(series => count_in(series.total, column)) + column_sum(folded_rows, column)
        == runs[..at].sum(done => column_sum(done, column))
    }

    invariant every column in 0..count_columns(kind) {
      column_sum(folded_rows, column) == chosen_sum(runs, are_folded(outcomes), column, at)
    }

    if outcomes[at] == :kept {
      limited.kept.push(Series { labels: run[0].labels, total: total_of(kind, run) })
      continue
    }

    limited.folded.push(run[0].labels)
    if outcomes[at] == :lost { limited.lost.push(run[0].labels) }
    folded_rows.extend(run)
  }

  if not folded_rows.is_empty() { limited.overflow = total_of(kind, folded_rows) }
  limited
}
