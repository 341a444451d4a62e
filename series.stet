// Turns one family's samples into no more series than its limit allows.

part late_pins, proofs/freeing, proofs/runs

import math { ExactSum }
import ./metricspage { Kind, SeriesLimit, Wait }
import ./places { Applicant, Contender, Deal, Outcome, Places, are_folded, behind, left_out }
import ./rules/choosing {
  can_spare, folds_the_last, frees_only_pins, overflow_line, puts_pins_first, still_folded,
}
import ./rules/folding {
  column_sum, count_in, has_every_column, has_own_counts, is_folding_of, is_rising, overflow_count,
}
import ./totals {
  Row, Total, add_column, count_columns, count_in_all_columns, running_totals, size_of, total_of,
}

pub data Series { labels: List<Str>, total: Total }

// A family's series. `overflow` is the total for the label values in `folded`, if there are any.
// `lost` has those of them that held a place until this page.
pub data Limited {
  kept: List<Series>,
  folded: List<List<Str>>,
  overflow: Total?,
  lost: List<List<Str>> = [],
}

// Makes a series for each distinct combination of label values, in order of those values. If there
// are too many, it keeps the pinned ones and then the first ones. Choosing by labels, and not by
// size, keeps a counter from moving out of the overflow series as it grows, which a collector would
// take for a reset.
pub fn merge_and_fold(kind: Kind, rows: [Row], pins: [List<Str>], limit: SeriesLimit) -> Limited {
  require rows.all(row => row.counts.size == count_columns(kind))
  claim is_folding_of(result, kind, rows, limit)
  claim folds_the_last(result, pins, limit)

  sorted = rows.sorted_by(row => row.labels[..])
  runs = split_by_labels(sorted)
  prove are_full_runs(runs, kind) and are_rising(runs)
  if not pins.is_empty() {
    outcomes = places.deal_in_order(mark_pinned(runs, pins), limit)
    around_pins = fold_runs(kind, runs, outcomes)
    proof split_is_folding(around_pins, kind, rows, sorted, runs, outcomes, limit)
    return around_pins
  }

  // With no pins, the folded rows are all together at the end, so they needn't be copied.
  kept_count = if runs.size <= limit { runs.size } else { limit - 1 }
  proof rest_is_later_runs(sorted, runs, kept_count)
  folded_rows = sorted[runs[..kept_count].sum(run => run.size)..]

  limited = Limited {
    kept: runs[..kept_count].map(run => Series {
      labels: run[0].labels,
      total: total_of(kind, run),
    }),
    folded: runs[kept_count..].map(run => run[0].labels),
    overflow: if folded_rows.is_empty() { none } else { total_of(kind, folded_rows) },
  }

  proof runs_cover_rows(rows, sorted, runs)
  prove limited.kept.map(series => series.labels) + limited.folded == runs.map(run => run[0].labels)
  prove every column in 0..count_columns(kind) {
    limited.kept.sum(series => count_in(series.total, column)) + column_sum(folded_rows, column)
      == column_sum(rows, column)
  } by {
    runs_add_up(rows, sorted, runs, kept_count, column)
  }

  prove every at in 0..kept_count { has_own_counts(limited.kept[at], kind, rows) } by {
    series_has_its_rows(limited.kept[at], kind, rows, sorted, runs, at)
  }

  proof rising_in_parts(limited.kept.map(series => series.labels), limited.folded)
  limited
}

// Says whether each run is pinned. It searches for each pin, as the runs may far outnumber them.
fn mark_pinned(runs: [[Row]], pins: [List<Str>]) -> List<Bool> {
  proved require are_rising(runs)
  claim result.size == runs.size
  claim every at, run in runs { result[at] == pins.has(run[0].labels) }

  var marks = List.filled(runs.size, false)
  for pin in pins {
    at = runs.partition_point(run => run[0].labels < pin)
    if at < runs.size and runs[at][0].labels == pin { marks[at] = true }
  }

  marks
}

// Merges as `merge_and_fold` does, but folds the combinations that get no place. Also returns the
// places for the next page.
pub fn merge_and_deal(
  kind: Kind,
  rows: [Row],
  pins: [List<Str>],
  limit: SeriesLimit,
  last: Places,
  wait: Wait,
) -> (Limited, Places) {
  from rows, kind
  require rows.all(row => row.counts.size == count_columns(kind))
  require rows.all(row => row.counts.all(count => count >= 0))
  claim never panics except [running_totals, count_in_all_columns]
  claim is_folding_of(result.0, kind, rows, limit)
  claim puts_pins_first(result.0, pins, limit, last)
  claim frees_only_pins(result.0, kind, rows, pins, last)
  claim if result.0.overflow is some(total) { result.1.overflow == total.counts }
  claim every labels in result.0.folded { result.1.has_folded(labels) }

  sorted = rows.sorted_by(row => row.labels[..])
  runs = split_by_labels(sorted)
  proof rest_is_later_runs(sorted, runs, runs.size)
  contenders = contenders_of(kind, runs, pins)
  var dealt = deal_runs(kind, runs, contenders, limit, last, wait)
  limited = fold_runs(kind, runs, dealt.outcomes)
  proof split_is_folding(limited, kind, rows, sorted, runs, dealt.outcomes, limit)
  proof spared_in_rows(limited, kind, rows, sorted, runs, dealt.outcomes, last)
  if limited.overflow is some(total) {
    dealt.next.overflow = total.counts

    // A NaN would make the memory unequal to itself, and no counter is lower than one.
    if not total.number.is_nan() { dealt.next.overflow_number = total.number }
  }

  (limited, dealt.next)
}

fn contenders_of(kind: Kind, runs: [[Row]], pins: [List<Str>]) -> List<Contender> {
  proved require are_rising(runs)
  claim are_contenders_of(result, runs)
  claim every at, run in runs { result[at].is_pinned == pins.has(run[0].labels) }

  var contenders = runs.map(run => Contender {
    values: run[0].labels.map(value => copy value),
    size: size_of(kind, run),
  })

  for at, is_pinned in mark_pinned(runs, pins) {
    if is_pinned { contenders[at].is_pinned = true }
  }

  contenders
}

// Pinned combinations that were folded on the last page only get places if it's safe to free them.
fn deal_runs(
  kind: Kind,
  runs: [[Row]],
  contenders: [Contender],
  limit: SeriesLimit,
  last: Places,
  wait: Wait,
) -> Deal {
  proved require can_add_up(runs, kind), are_contenders_of(contenders, runs)
  claim never panics except [running_totals]
  claim result.outcomes.size == runs.size and places.keeps_limit(result.outcomes, limit)
  claim places.serves_pins(result.outcomes, last, contenders, limit)
  claim every at, contender in contenders {
    if result.outcomes[at] != :kept {
      result.next.has_folded(contender.values)
    } else if last.has_folded(contender.values) {
      contender.is_pinned and runs_can_spare(kind, runs, are_folded(result.outcomes), last)
    }
  }

  var queue = places.queue_for_places(last, contenders, wait)
  if queue.any(applicant => applicant.was_folded) {
    queue = free_late_pins(kind, runs, proof_only(contenders), queue, limit, last)
  }

  prove places.pins_lead(queue, contenders) and places.has_pins(queue, last, contenders)
  dealt = places.deal(last, contenders, queue, limit)
  proof places.front_serves_pins(dealt.outcomes, queue, last, contenders, limit)
  dealt
}

fn fold_runs(kind: Kind, runs: [[Row]], outcomes: [Outcome]) -> Limited {
  proved require outcomes.size == runs.size, are_full_runs(runs, kind), are_rising(runs)
  claim is_split_of(result, kind, runs, outcomes) and adds_up(result, kind, runs)
  claim result.kept.size + result.folded.size == runs.size
  claim outcomes.has(:lost) or result.lost.is_empty()
  claim every column in 0..count_columns(kind) {
    overflow_count(result, column) == chosen_sum(runs, are_folded(outcomes), column, runs.size)
  }

  var limited = Limited { kept: [], folded: [], overflow: none }

  // The overflow series is made from the rows, and not their series, so a sum is rounded only once.
  var folded_rows = List<Row>()
  for at, run in runs {
    invariant is_split_of(limited, kind, runs[..at], outcomes[..at])
    invariant limited.overflow is none and has_every_column(limited, kind)
    invariant folded_rows.is_empty() == limited.folded.is_empty()
    invariant every row in folded_rows { row.counts.size == count_columns(kind) }
    invariant every column in 0..count_columns(kind) {
      limited.kept.sum(series => count_in(series.total, column)) + column_sum(folded_rows, column)
        == runs[..at].sum(done => column_sum(done, column))
    }

    invariant every column in 0..count_columns(kind) {
      column_sum(folded_rows, column) == chosen_sum(runs, are_folded(outcomes), column, at)
    }

    if outcomes[at] == :kept {
      limited.kept.push(Series { labels: run[0].labels, total: total_of(kind, run) })
      continue
    }

    limited.folded.push(run[0].labels)
    if outcomes[at] == :lost { limited.lost.push(run[0].labels) }
    folded_rows.extend(run)
  }

  if not folded_rows.is_empty() { limited.overflow = total_of(kind, folded_rows) }
  limited
}

// Returns the runs of rows that have the same label values.
fn split_by_labels(sorted: [Row]) -> List<[Row]> {
  proved require every later in 0..sorted.size {
    every earlier in 0..later { sorted[earlier].labels <= sorted[later].labels }
  }

  claim are_runs_of(result, sorted)

  runs = sorted.chunks_by(row => row.labels[..])
  proof rising_throughout(runs)
  runs
}
