// Says what a family on the page has to hold, given the components' metrics. Only claims use this.

import ../families { MergedFamily }
import ../metricspage { Family, Metric, Sample, SeriesLimit, Value }
import ../names { family_spelling, label_spelling }
import ../totals { Row }
import ./input { share_a_name }

// Each declared family is there once, in order of name, and no other is.
pub spec fn are_merged_from(families: [MergedFamily], metrics: [Metric]) -> Bool {
  (every metric in metrics {
    any family in families { family.name == family_spelling(metric.family.name) }
  })
    and (every family in families { is_merge_of(family, written_as(family.name, metrics)) })
    and every later in 0..families.size {
      every earlier in 0..later {
        families[earlier].name < families[later].name
          and are_apart(families[earlier], families[later])
      }
    }
}

pub spec fn are_apart(a: MergedFamily, b: MergedFamily) -> Bool {
  not share_a_name(a.name, a.kind, b.name, b.kind)
}

pub spec fn written_as(name: [u8], metrics: [Metric]) -> [Metric] {
  metrics.filter(metric => family_spelling(metric.family.name) == name)
}

// The family is as each of the metrics declares it, and has one row for each of their samples.
pub spec fn is_merge_of(family: MergedFamily, metrics: [Metric]) -> Bool {
  (any metric in metrics { identical(family.kind, metric.family.kind) })
    and (every metric in metrics {
      family.kind == metric.family.kind and are_labels_of(family.labels, metric.family)
    })
    and is_lowest_limit(family.max_series, metrics)
    and are_pins_of(family.pins, metrics, family.labels)
    and is_permutation(readings_in(family.rows), readings_of(metrics, family.labels))
}

pub spec fn are_labels_of(labels: [Text], family: Family) -> Bool {
  (every later in 0..labels.size {
    every earlier in 0..later { labels[earlier] < labels[later] }
  })
    and (every given in family.labels {
      any label in labels { label == label_spelling(given) }
    })
    and every label in labels {
      any given in family.labels { label == label_spelling(given) }
    }
}

pub spec fn is_lowest_limit(limit: SeriesLimit?, metrics: [Metric]) -> Bool {
  (limit is none or any metric in metrics { metric.family.max_series == limit })
    and every metric in metrics {
      if metric.family.max_series is some(declared) { limit is some(lowest) and lowest <= declared }
    }
}

// Each declared pin is there, with its values in the page's order, and no other is.
pub spec fn are_pins_of(pins: [[[u8]]], metrics: [Metric], labels: [Text]) -> Bool {
  (every metric in metrics {
    every given in metric.family.pins { pins.has(values_under(labels, given, metric.family)) }
  })
    and every pin in pins {
      any metric in metrics {
        any given in metric.family.pins { pin == values_under(labels, given, metric.family) }
      }
    }
}

// A sample's label values in the page's order, and its whole numbers.
pub spec data Reading { values: [[u8]], counts: [Int] }

pub spec fn readings_in(rows: [Row]) -> [Reading] {
  rows.map(row => Reading { values: row.labels, counts: row.counts })
}

pub spec fn readings_of(metrics: [Metric], labels: [Text]) -> [Reading] {
  metrics.flat_map(
    metric => metric.samples.map(sample => reading_of(sample, metric.family, labels))
  )
}

pub spec fn reading_of(sample: Sample, family: Family, labels: [Text]) -> Reading {
  Reading { values: values_under(labels, sample.labels, family), counts: counts_in(sample.value) }
}

pub spec fn values_under(labels: [Text], values: [Text], family: Family) -> [[u8]] {
  labels.map(label => value_under(label, values, family))
}

// The value that a sample or a pin gave for the label that's written this way.
pub spec fn value_under(label: [u8], values: [Text], family: Family) -> [u8] {
  at = family.labels.find_where(given => label_spelling(given) == label) else return ""
  if at < values.size { values[at] } else { "" }
}

spec fn counts_in(value: Value) -> [Int] {
  match value {
    :count(count) => [count]
    :number(_) => []
    :buckets(buckets) => buckets.counts
  }
}
