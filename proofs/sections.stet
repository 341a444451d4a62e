// Lemmas about putting a page together from its families.

import ../families
import ../metricspage { Metric }
import ../rules/folding { column_sum, is_folding_of }
import ../rules/layout { Section, total_in }
import ../rules/lines { as_text }
import ../rules/merging { Reading, readings_in }
import ../totals { Row, count_columns }

// A family's rows have the same totals as the samples that they came from.
pub proof fn totals_reach_samples(section: Section, metrics: [Metric]) {
  spec family = section.family

  require merging.is_merge_of(family, merging.written_as(family.name, metrics))
  require is_folding_of(section.limited, family.kind, family.rows, section.limit)

  claim layout.is_section_of(section, metrics)

  samples = merging.readings_of(merging.written_as(family.name, metrics), family.labels)
  prove every column in 0..count_columns(family.kind) {
    total_in(samples, column) == column_sum(family.rows, column)
  } by {
    permutation_sum(readings_in(family.rows), samples, sample => sample.counts.get(column) else 0)
  }

  prove every column in 0..count_columns(family.kind) {
    every series in section.limited.kept {
      total_in(samples.filter(sample => sample.values == series.labels), column)
        == column_sum(family.rows.filter(row => row.labels == series.labels), column)
    }
  } by {
    same_series_total(family.rows, samples, series.labels, column)
  }
}

proof fn same_series_total(rows: [Row], samples: [Reading], labels: [Str], column: Int) {
  require is_permutation(readings_in(rows), samples)
  claim total_in(samples.filter(sample => sample.values == labels), column)
    == column_sum(rows.filter(row => row.labels == labels), column)

  permutation_filter(readings_in(rows), samples, sample => sample.values == labels)
  permutation_sum(
    readings_in(rows).filter(sample => sample.values == labels),
    samples.filter(sample => sample.values == labels),
    sample => sample.counts.get(column) else 0,
  )
}

pub proof fn one_more_section(sections: [Section], section: Section) {
  claim as_text(layout.page_lines(sections + [section]))
    == as_text(layout.page_lines(sections))
      + as_text(lines.family_lines(section.family, section.limited))
}
