// Turns one family's samples into no more series than its limit allows.

import math
import ./metricspage { Combine, Kind, SeriesLimit, Value }

// A sample, with its label values in the page's order. An integer counter has one count. A
// histogram has one for each bucket, with its sum in `number`. The other kinds use only `number`.
pub data Row { labels: List<Str>, counts: List<Int> = [], number: F64 = 0.0 }

pub fn Row.new(take labels: List<Str>, value: Value) -> Row {
  match value {
    :count(count) => Row { labels, counts: [count] }
    :number(number) => Row { labels, number }
    :buckets(buckets) => Row { labels, counts: buckets.counts, number: buckets.sum }
  }
}

pub data Series { labels: List<Str>, total: Total }

// What some rows come to. The counts are wider than a row's, so that they're always exact.
pub data Total { counts: List<i128> = [], number: F64 = 0.0 }

// A family's series. `overflow` is the total for the label values in `folded`, if there are any.
pub data Limited { kept: List<Series>, folded: List<List<Str>>, overflow: Total? }

// Makes a series for each distinct combination of label values, in order of those values, and
// folds the last ones if there are too many. Choosing by labels, and not by size, keeps a counter
// from moving out of the overflow series as it grows, which a collector would take for a reset.
pub fn merge_and_fold(kind: Kind, rows: [Row], limit: SeriesLimit) -> Limited {
  sorted = rows.sorted_by(row => row.labels[..])
  runs = sorted.chunks_by(row => row.labels[..])
  kept_count = if runs.size <= limit { runs.size } else { limit - 1 }
  folded_rows = sorted[runs[..kept_count].sum(run => run.size)..]

  Limited {
    kept: runs[..kept_count].map(run => Series {
      labels: run[0].labels,
      total: total_of(kind, run),
    }),
    folded: runs[kept_count..].map(run => run[0].labels),
    overflow: if folded_rows.is_empty() { none } else { total_of(kind, folded_rows) },
  }
}

fn total_of(kind: Kind, rows: [Row]) -> Total {
  match kind {
    :counter => Total { counts: add_counts(rows, 1) }
    :float_counter => Total { number: combine_numbers(rows, :sum) }
    :gauge(combine) => Total { number: combine_numbers(rows, combine) }
    :histogram(bounds) => Total {
      counts: add_counts(rows, bounds.size + 1),
      number: combine_numbers(rows, :sum),
    }
  }
}

fn add_counts(rows: [Row], columns: Size) -> List<i128> {
  List.filled_by(columns, column => add_column(rows, column))
}

fn add_column(rows: [Row], column: Size) -> i128 {
  var total: i128 = 0
  for row in rows { total += row.counts[column] }
  total
}

// A sum is rounded only once, so it doesn't depend on the order of the rows.
fn combine_numbers(rows: [Row], combine: Combine) -> F64 {
  if rows is [only] { return only.number }
  numbers = rows.map(row => row.number)
  match combine {
    :sum => math.exact_sum(numbers)
    :min => numbers.min() else panic("a series has no rows")
    :max => numbers.max() else panic("a series has no rows")
  }
}
