// Lemmas that show that no line falls while a family's samples only grow.

import ../memory { Memory, Remembered }
import ../metricspage { Metric }
import ../rules/choosing { overflow_line, still_folded }
import ../rules/folding { count_in, is_rising, overflow_count }
import ../rules/history { Rendering, is_no_lower, only_grows, samples_of, total_for }
import ../rules/input
import ../rules/layout { Layout, Section, total_in }
import ../rules/merging { Reading, readings_in }
import ../series { Limited }
import ../totals { Row, count_columns }

pub proof fn pages_have_no_fall(
  first: Rendering,
  second: Rendering,
  start: Memory,
  middle: Memory,
  end: Memory,
) {
  require history.is_page_between(first, start, middle),
    history.is_page_between(second, middle, end)
  require input.is_well_formed(second.metrics)
  claim history.has_no_fall(first, second)

  prove every before: Layout {
    every after: Layout {
      if history.is_shown_in(before.sections, first)
          and history.is_shown_in(after.sections, second)
          and (every section in before.sections { history.remembers_fold(section, middle) })
          and (every section in after.sections { history.frees_only_pins(section, middle) }) {
        history.has_no_fall(first, second)
      }
    }
  } by {
    layouts_have_no_fall(before, first, after, second, middle)
  }
}

proof fn layouts_have_no_fall(
  before: Layout,
  first: Rendering,
  after: Layout,
  second: Rendering,
  middle: Memory,
) {
  require history.is_shown_in(before.sections, first), history.is_shown_in(after.sections, second)
  require every section in before.sections { history.remembers_fold(section, middle) }
  require every section in after.sections { history.frees_only_pins(section, middle) }
  require input.is_well_formed(second.metrics)
  claim history.has_no_fall(first, second)

  prove every at in 0..before.sections.size { splits(before.sections[at], first.metrics) } by {
    section_splits(before.sections[at], first.metrics)
  }

  // Both pages need the same fact.
  prove every at in 0..after.sections.size { splits(after.sections[at], second.metrics) } by {
    section_splits(after.sections[at], second.metrics)
  }

  prove every earlier in before.sections {
    every later in after.sections {
      if only_grows(earlier, first.metrics, later, second.metrics) {
        is_no_lower(earlier.limited, later.limited)
      }
    }
  } by {
    counts_are_not_negative(later, second.metrics)
    leaves_nothing_lower(earlier, first, later, second, middle)
    family_has_no_fall(
      earlier.limited,
      samples_of(earlier, first.metrics),
      later.limited,
      samples_of(later, second.metrics),
      count_columns(earlier.family.kind),
    )
  }
}

spec fn splits(section: Section, metrics: [Metric]) -> Bool {
  is_split_of(section.limited, samples_of(section, metrics), count_columns(section.family.kind))
}

// What these lemmas need to know of a section, in terms of its samples alone.
spec fn is_split_of(limited: Limited, samples: [Reading], columns: Int) -> Bool {
  kept = limited.kept.map(series => series.labels)
  is_rising(kept)
    and is_rising(limited.folded)
    and (limited.overflow is none) == limited.folded.is_empty()
    and (every sample in samples {
      is_among(sample.values, kept) != is_among(sample.values, limited.folded)
    })
    and (every series in limited.kept {
      series.total.counts.size == columns
        and any sample in samples { sample.values == series.labels }
    })
    and (every values in limited.folded {
      any sample in samples { sample.values == values }
    })
    and (if limited.overflow is some(total) { total.counts.size == columns })
    and every column in 0..columns { layout.keeps_totals(limited, samples, column) }
}

spec fn is_among(values: [[u8]], combinations: [[[u8]]]) -> Bool { combinations.has(values) }

proof fn section_splits(section: Section, metrics: [Metric]) {
  spec family = section.family

  require layout.is_section_of(section, metrics)
  require merging.is_merge_of(family, merging.written_as(family.name, metrics))

  claim splits(section, metrics)

  samples = samples_of(section, metrics)
  prove every sample in samples {
    any row in family.rows { row.labels == sample.values }
  }

  prove every row in family.rows {
    any sample in samples { sample.values == row.labels }
  }
}

spec fn has_no_negative(samples: [Reading]) -> Bool {
  every sample in samples {
    every count in sample.counts { count >= 0 }
  }
}

proof fn counts_are_not_negative(section: Section, metrics: [Metric]) {
  require input.is_well_formed(metrics)
  claim has_no_negative(samples_of(section, metrics))
}

spec fn stays_folded(before: Limited, after: Limited) -> Bool {
  every series in after.kept { not before.folded.has(series.labels) }
}

spec fn has_no_lower_overflow(before: Limited, after: Limited, columns: Int) -> Bool {
  every end in 0..=columns { overflow_line(before, end) <= overflow_line(after, end) }
}

// What was folded hasn't shrunk, so a pin only frees some of it if the overflow series is no lower.
proof fn leaves_nothing_lower(
  earlier: Section,
  first: Rendering,
  later: Section,
  second: Rendering,
  middle: Memory,
) {
  spec columns = count_columns(earlier.family.kind)

  require splits(earlier, first.metrics), only_grows(earlier, first.metrics, later, second.metrics)
  require is_permutation(readings_in(later.family.rows), samples_of(later, second.metrics))
  require has_no_negative(samples_of(later, second.metrics))
  require history.remembers_fold(earlier, middle), history.frees_only_pins(later, middle)

  claim stays_folded(earlier.limited, later.limited)
    or has_no_lower_overflow(earlier.limited, later.limited, columns)

  if earlier.limited.overflow is some(total) {
    last = middle.recall(later.family)
    prove every column in 0..columns {
      last.overflow.counts[column] <= still_folded(later.family.rows, last, column)
    } by {
      folded_has_grown(
        earlier.limited,
        samples_of(earlier, first.metrics),
        samples_of(later, second.metrics),
        columns,
        column,
      )
      still_folded_has_all(
        earlier.limited.folded,
        later.family.rows,
        samples_of(later, second.metrics),
        last,
        column,
      )
    }
  }
}

proof fn still_folded_has_all(
  folded: [[[u8]]],
  rows: [Row],
  samples: [Reading],
  last: Remembered,
  column: Int,
) {
  require is_permutation(readings_in(rows), samples), has_no_negative(samples)
  require every values in folded { last.places.has_folded(values) }
  claim samples.sum(sample => count_among(sample, folded, column))
    <= still_folded(rows, last, column)

  permutation_sum(readings_in(rows), samples, sample => count_among(sample, folded, column))
  sum_le(
    rows,
    row => count_among(Reading { values: row.labels, counts: row.counts }, folded, column),
    row => if last.places.has_folded(row.labels) { row.counts.get(column) else 0 } else { 0 },
  )
}

proof fn family_has_no_fall(
  before: Limited,
  first: [Reading],
  after: Limited,
  second: [Reading],
  columns: Int,
) {
  require is_split_of(before, first, columns), is_split_of(after, second, columns)
  require history.samples_grow(first, second, columns), has_no_negative(second)
  require stays_folded(before, after) or has_no_lower_overflow(before, after, columns)
  claim is_no_lower(before, after)

  if stays_folded(before, after) {
    prove every column in 0..columns {
      overflow_count(before, column) <= overflow_count(after, column)
    } by {
      overflow_has_no_fall(before, first, after, second, columns, column)
    }
  }

  prove every earlier in before.kept {
    every later in after.kept {
      if earlier.labels == later.labels { history.has_no_lower_line(earlier.total, later.total) }
    }
  } by {
    prove every column in 0..columns {
      count_in(earlier.total, column) == total_for(earlier.labels, first, column)
        and count_in(later.total, column) == total_for(later.labels, second, column)
        and total_for(earlier.labels, first, column) <= total_for(later.labels, second, column)
    }
  }
}

proof fn overflow_has_no_fall(
  before: Limited,
  first: [Reading],
  after: Limited,
  second: [Reading],
  columns: Int,
  column: Int,
) {
  require is_split_of(before, first, columns), is_split_of(after, second, columns)
  require history.samples_grow(first, second, columns), has_no_negative(second)
  require stays_folded(before, after), 0 <= column < columns
  claim overflow_count(before, column) <= overflow_count(after, column)

  folded_has_grown(before, first, second, columns, column)
  overflow_is_folded(after, second, columns, column)

  // It's all still folded, and whatever has joined it isn't negative.
  sum_le(
    second,
    sample => count_among(sample, before.folded, column),
    sample => count_among(sample, after.folded, column),
  )
}

// What the first page folded has only grown.
proof fn folded_has_grown(
  before: Limited,
  first: [Reading],
  second: [Reading],
  columns: Int,
  column: Int,
) {
  require is_split_of(before, first, columns), history.samples_grow(first, second, columns)
  require 0 <= column < columns
  claim overflow_count(before, column)
    <= second.sum(sample => count_among(sample, before.folded, column))

  overflow_is_folded(before, first, columns, column)
  total_by_combination(before.folded, first, column)
  total_by_combination(before.folded, second, column)
  sum_le(
    before.folded,
    values => total_for(values, first, column),
    values => total_for(values, second, column),
  )
}

spec fn count_among(sample: Reading, combinations: [[[u8]]], column: Int) -> Int {
  if is_among(sample.values, combinations) { sample.counts.get(column) else 0 } else { 0 }
}

proof fn overflow_is_folded(limited: Limited, samples: [Reading], columns: Int, column: Int) {
  require is_split_of(limited, samples, columns), 0 <= column < columns
  claim overflow_count(limited, column)
    == samples.sum(sample => count_among(sample, limited.folded, column))

  kept = limited.kept.map(series => series.labels)
  total_by_combination(kept, samples, column)
  prove layout.keeps_totals(limited, samples, column)
  prove limited.kept.sum(series => count_in(series.total, column))
    == kept.sum(values => total_for(values, samples, column))
  prove total_in(samples, column)
    == samples.sum(sample => count_among(sample, kept, column))
      + samples.sum(sample => count_among(sample, limited.folded, column))
}

proof fn total_by_combination(combinations: [[[u8]]], samples: [Reading], column: Int) {
  require is_rising(combinations)
  claim combinations.sum(values => total_for(values, samples, column))
    == samples.sum(sample => count_among(sample, combinations, column))

  last = combinations.last() else return
  rest = combinations[..combinations.size - 1]
  total_by_combination(rest, samples, column)
  prove combinations == rest + [last] and not is_among(last, rest)
}
