// Lemmas that show that no series is on a page twice.

import ../families { MergedFamily, has_full_rows }
import ../metricspage { Metric }
import ../names { names_taken }
import ../rules/folding { is_folding_of }
import ../rules/input
import ../rules/layout { Section, page_lines }
import ../rules/lines { Line, Pair, as_text, entry_lines }
import ../rules/merging
import ../rules/reading { is_comment, series_in }
import ./distinct
import ./reading_back { is_clean, is_writable, sample_lines }
import ./unambiguous

spec data Key { name: [u8], pairs: [Pair] }

spec fn key_of(line: Line) -> Key { Key { name: line.name, pairs: line.pairs } }

spec fn has_distinct_bounds(family: MergedFamily) -> Bool {
  if family.kind is :histogram(bounds) { lines.bound_list(bounds).all_distinct(text => text) }
}

spec fn has_distinct_entries(section: Section) -> Bool {
  lines.entries(section.family, section.limited).all_distinct(entry => entry.pairs)
}

spec fn samples_in(sections: [Section]) -> [Line] {
  sections.flat_map(section => sample_lines(section.family, section.limited))
}

pub proof fn no_series_repeats(sections: [Section], metrics: [Metric]) {
  require input.are_declared_well(metrics), layout.is_layout_of(sections, metrics)
  require every section in sections { has_full_rows(section.family) }
  claim if lines.bounds_print_apart(metrics) {
    reading.has_no_series_twice(as_text(page_lines(sections)))
  }

  if not lines.bounds_print_apart(metrics) { return }
  reading_back.sections_are_writable(sections, metrics)
  reading_back.page_reads_back(sections)
  prove every at in 0..sections.size { has_distinct_bounds(sections[at].family) } by {
    bounds_are_distinct(sections[at].family, metrics)
  }

  prove every section in sections { has_distinct_entries(section) } by {
    entries_are_distinct(section)
  }

  page_has_distinct_keys(sections)
  prove every section in sections {
    every line in sample_lines(section.family, section.limited) { is_clean(line) }
  } by {
    reading_back.samples_are_clean(section.family, section.limited)
  }

  only_samples_remain(sections)
  texts_are_distinct(samples_in(sections))
}

proof fn bounds_are_distinct(family: MergedFamily, metrics: [Metric]) {
  require input.are_declared_well(metrics), lines.bounds_print_apart(metrics)
  require merging.is_merge_of(family, merging.written_as(family.name, metrics))
  claim has_distinct_bounds(family)

  prove any metric in metrics { identical(family.kind, metric.family.kind) }

  if family.kind is :histogram(bounds) {
    prove input.are_sound_bounds(bounds) and bounds.all_distinct(bound => lines.float_text(bound))
    prove every bound in bounds { lines.float_text(bound) != "+Inf" }
  }
}

proof fn entries_are_distinct(section: Section) {
  spec family = section.family
  spec kept = section.limited.kept

  require is_writable(family),
    has_full_rows(family),
    is_folding_of(section.limited, family.kind, family.rows, section.limit)

  claim has_distinct_entries(section)

  prove every later in 0..kept.size {
    every earlier in 0..later {
      lines.paired(family.labels, kept[earlier].labels)
        != lines.paired(family.labels, kept[later].labels)
    }
  } by {
    values_in_pairs(family.labels, kept[earlier].labels)
  }
}

proof fn values_in_pairs(labels: [Text], values: [Str]) {
  require labels.size == values.size
  claim lines.paired(labels, values).map(pair => pair.value) == values
}

proof fn section_has_distinct_keys(section: Section) {
  spec family = section.family

  require has_distinct_bounds(family), has_distinct_entries(section)

  claim sample_lines(family, section.limited).all_distinct(line => key_of(line))

  entries = lines.entries(family, section.limited)

  distinct.pieces(entries, entry => entry_lines(family, entry), line => key_of(line))
}

proof fn page_has_distinct_keys(sections: [Section]) {
  require reading_back.are_apart(sections)
  require every section in sections {
    is_writable(section.family)
      and has_distinct_bounds(section.family)
      and has_distinct_entries(section)
  }

  claim samples_in(sections).all_distinct(line => key_of(line))

  prove every section in sections {
    sample_lines(section.family, section.limited).all_distinct(line => key_of(line))
  } by {
    section_has_distinct_keys(section)
  }

  prove every section in sections {
    every line in sample_lines(section.family, section.limited) {
      names_taken(section.family.name, section.family.kind).has(line.name)
    }
  }

  distinct.pieces(
    sections,
    section => sample_lines(section.family, section.limited),
    line => key_of(line),
  )
}

proof fn only_samples_remain(sections: [Section]) {
  require every section in sections { is_writable(section.family) }
  claim page_lines(sections).filter(line => not is_comment(line))
    == lines.texts(samples_in(sections))

  if sections.size == 0 { return }
  family = sections[0].family
  samples = sample_lines(family, sections[0].limited)
  only_samples_remain(sections[1..])
  reading_back.comments_read_back(family)
  reading_back.samples_are_clean(family, sections[0].limited)
  prove every line in samples { not is_comment(lines.line_text(line)) } by {
    reading_back.line_reads_back(line)
  }

  filter_none(lines.comments(family), line => not is_comment(line))
  filter_all(lines.texts(samples), line => not is_comment(line))
  prove page_lines(sections)
    == lines.comments(family) + lines.texts(samples) + page_lines(sections[1..])
  prove samples_in(sections) == samples + samples_in(sections[1..])
}

proof fn texts_are_distinct(samples: [Line]) {
  require samples.all_distinct(line => key_of(line)), every line in samples { is_clean(line) }
  claim lines.texts(samples).all_distinct(line => series_in(line))

  prove every later in 0..samples.size {
    every earlier in 0..later {
      lines.series_text(samples[earlier].name, samples[earlier].pairs)
        != lines.series_text(samples[later].name, samples[later].pairs)
    }
  } by {
    unambiguous.series_differ(
      samples[earlier].name,
      samples[earlier].pairs,
      samples[later].name,
      samples[later].pairs,
    )
  }
}
