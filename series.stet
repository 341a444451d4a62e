// Turns one family's samples into its series.

import math
import ./metricspage { Combine, Kind, Value }

// A sample, with its label values in the page's order.
pub data Row { labels: List<Str>, value: read Value }

pub data Series { labels: List<Str>, total: Total }

// What some rows come to. An integer counter has one count, and the other kinds use `number`. The
// counts are wider than a sample's, so that they're always exact.
pub data Total { counts: List<i128> = [], number: F64 = 0.0 }

// Returns a series for each distinct combination of label values, in order of those values.
pub fn merge(kind: Kind, rows: [Row]) -> List<Series> {
  sorted = rows.sorted_by(row => row.labels[..])
  sorted
    .chunks_by(row => row.labels[..])
    .map(run => Series { labels: run[0].labels, total: total_of(kind, run) })
}

fn total_of(kind: Kind, rows: [Row]) -> Total {
  match kind {
    :counter => Total { counts: [add_counts(rows)] }
    :float_counter => Total { number: combine_numbers(rows, :sum) }
    :gauge(combine) => Total { number: combine_numbers(rows, combine) }
  }
}

fn add_counts(rows: [Row]) -> i128 {
  var total: i128 = 0
  for row in rows {
    :count(count) = row.value else panic("a sample's kind wasn't checked")
    total += count
  }

  total
}

// A sum is rounded only once, so it doesn't depend on the order of the rows.
fn combine_numbers(rows: [Row], combine: Combine) -> F64 {
  if rows is [only] { return only.number() }
  numbers = rows.map(row => row.number())
  match combine {
    :sum => math.exact_sum(numbers)
    :min => numbers.min() else panic("a series has no rows")
    :max => numbers.max() else panic("a series has no rows")
  }
}

fn Row.number(self) -> F64 {
  :number(number) = @value else panic("a sample's kind wasn't checked")
  number
}
