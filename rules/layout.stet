// Says what a whole page holds, from the components' samples to its text. Only claims use this.

import ../families { MergedFamily }
import ../metricspage { Fold, Metric, Page, SeriesLimit }
import ../series { Limited }
import ../totals { count_columns }
import ./choosing { folds_the_last }
import ./folding { count_in, is_folding_of }
import ./lines { as_text, family_lines }
import ./merging { Reading, are_merged_from, readings_of, written_as }

// One family, the limit and the pins that are in force, and the series that the page has for it.
pub spec data Section { family: MergedFamily, limit: SeriesLimit, pins: [[[u8]]], limited: Limited }

pub spec data Layout { sections: [Section] }

// Whether the page has just these metrics' families, merged, and folded by pins and label order.
pub spec fn is_page_of(page: Page, metrics: [Metric], max_series: SeriesLimit) -> Bool {
  any layout: Layout {
    is_layout_of(layout.sections, metrics)
      and shows(page, layout.sections)
      and every section in layout.sections { is_folded_in_order(section, max_series) }
  }
}

pub spec fn is_folded_in_order(section: Section, max_series: SeriesLimit) -> Bool {
  section.limit == (section.family.max_series else max_series)
    and section.pins == section.family.pins
    and folds_the_last(section.limited, section.pins, section.limit)
}

pub spec fn is_layout_of(sections: [Section], metrics: [Metric]) -> Bool {
  are_merged_from(sections.map(section => section.family), metrics)
    and every section in sections { is_section_of(section, metrics) }
}

pub spec fn is_section_of(section: Section, metrics: [Metric]) -> Bool {
  family = section.family
  samples = readings_of(written_as(family.name, metrics), family.labels)
  is_folding_of(section.limited, family.kind, family.rows, section.limit)
    and every column in 0..count_columns(family.kind) {
      keeps_totals(section.limited, samples, column)
    }
}

// For a counter, or for one bucket, the series add up to what the components' samples do. One
// that's kept has just the samples with its own label values.
pub spec fn keeps_totals(limited: Limited, samples: [Reading], column: Int) -> Bool {
  overflow = if limited.overflow is some(total) { count_in(total, column) } else { 0 }
  limited.kept.sum(series => count_in(series.total, column)) + overflow == total_in(samples, column)
    and every series in limited.kept {
      count_in(series.total, column)
        == total_in(samples.filter(sample => sample.values == series.labels), column)
    }
}

pub spec fn total_in(samples: [Reading], column: Int) -> Int {
  samples.sum(sample => sample.counts.get(column) else 0)
}

pub spec fn shows(page: Page, sections: [Section]) -> Bool {
  page.text == as_text(page_lines(sections)) and reports(page.folds, sections)
}

pub spec fn page_lines(sections: [Section]) -> [[u8]] {
  sections.flat_map(section => family_lines(section.family, section.limited))
}

// The report has each family that was folded, and no other.
pub spec fn reports(folds: [Fold], sections: [Section]) -> Bool {
  over = sections.filter(section => section.limited.folded.size > 0)
  folds.size == over.size and every at, fold in folds { is_fold_of(fold, over[at]) }
}

pub spec fn is_fold_of(fold: Fold, section: Section) -> Bool {
  fold.family == section.family.name
    and fold.max_series == section.limit
    and fold.labels == section.family.labels
    and fold.combinations == section.limited.folded
    and fold.lost == section.limited.lost
}
