// Says how a page follows from the one before. Only claims use this.

import ../memory { Memory }
import ../metricspage { Metric, Page, SeriesLimit }
import ./layout { Layout, Section, is_layout_of, shows }

// Whether the page has these metrics' families and nothing else, and comes between these memories.
pub spec fn is_page_between(
  page: Page,
  last: Memory,
  next: Memory,
  metrics: [Metric],
  max_series: SeriesLimit,
) -> Bool {
  any layout: Layout {
    is_layout_of(layout.sections, metrics, max_series)
      and shows(page, layout.sections, max_series)
      and every section in layout.sections { follows(section, last) and is_noted(section, next) }
  }
}

// Nothing that was folded on the last page has its own line.
pub spec fn follows(section: Section, last: Memory) -> Bool {
  every series in section.limited.kept {
    not last.has_folded(section.family.name, section.family.labels, series.labels)
  }
}

pub spec fn is_noted(section: Section, next: Memory) -> Bool {
  every values in section.limited.folded {
    next.has_folded(section.family.name, section.family.labels, values)
  }
}
