// Lemmas that find a page's lines, and their names, in its text.

import ../families { MergedFamily }
import ../metricspage { Metric }
import ../names { family_spelling, is_identifier, names_taken }
import ../rules/input
import ../rules/layout { Section, page_lines }
import ../rules/lines { Line, Pair, as_text, family_lines }
import ../rules/merging
import ../rules/reading { is_comment, lines_in, name_in }
import ../series { Limited }

pub spec fn is_writable(family: MergedFamily) -> Bool {
  family.name.size > 0
    and is_identifier(family.name)
    and every label in family.labels { is_identifier(label) and input.is_free(label, family.kind) }
}

pub proof fn sections_are_writable(sections: [Section], metrics: [Metric]) {
  require input.are_declared_well(metrics), layout.is_layout_of(sections, metrics)
  claim every section in sections { is_writable(section.family) }

  prove every at in 0..sections.size { is_writable(sections[at].family) } by {
    merge_is_writable(sections[at].family, metrics)
  }
}

proof fn merge_is_writable(family: MergedFamily, metrics: [Metric]) {
  require input.are_declared_well(metrics),
    merging.is_merge_of(family, merging.written_as(family.name, metrics))
  claim is_writable(family)

  first = merging.written_as(family.name, metrics)[0].family
  prove input.is_sound(first) and family.name == family_spelling(first.name)
  prove is_utf8(first.name) and utf8_chars(first.name).size > 0
}

pub spec fn have_clean_labels(pairs: [Pair]) -> Bool {
  every pair in pairs { is_identifier(pair.label) }
}

// A line of this family, whose parts can't be taken for anything else.
pub spec fn is_line_of(line: Line, family: MergedFamily) -> Bool {
  names_taken(family.name, family.kind).has(line.name) and is_clean(line)
}

pub spec fn is_clean(line: Line) -> Bool {
  line.name.size > 0
    and is_identifier(line.name)
    and have_clean_labels(line.pairs)
    and not line.value.has('\n')
    and not line.value.has(' ')
}

pub spec fn sample_lines(family: MergedFamily, limited: Limited) -> [Line] {
  lines.entries(family, limited).flat_map(entry => lines.entry_lines(family, entry))
}

pub proof fn samples_are_clean(family: MergedFamily, limited: Limited) {
  require is_writable(family)
  claim every line in sample_lines(family, limited) { is_line_of(line, family) }

  prove every entry in lines.entries(family, limited) {
    every line in lines.entry_lines(family, entry) { is_line_of(line, family) }
  }
}

proof fn pairs_are_one_line(pairs: [Pair]) {
  require have_clean_labels(pairs)
  claim not lines.pairs_text(pairs).has('\n')

  if pairs.last() is some(last) { pairs_are_one_line(pairs[..pairs.size - 1]) }
}

pub proof fn line_reads_back(line: Line) {
  require is_clean(line)

  spec text = lines.line_text(line)
  claim not text.has('\n') and not is_comment(text) and name_in(text) == line.name

  pairs_are_one_line(line.pairs)
}

pub proof fn comments_read_back(family: MergedFamily) {
  require is_writable(family)
  claim every line in lines.comments(family) {
    not line.has('\n') and is_comment(line) and name_in(line) == family.name
  }
}

proof fn family_reads_back(family: MergedFamily, limited: Limited) {
  require is_writable(family)
  claim every line in family_lines(family, limited) {
    not line.has('\n') and names_taken(family.name, family.kind).has(name_in(line))
  }

  samples_are_clean(family, limited)
  prove every line in sample_lines(family, limited) {
    not lines.line_text(line).has('\n') and name_in(lines.line_text(line)) == line.name
  } by {
    line_reads_back(line)
  }
}

proof fn text_splits(each_line: [[u8]]) {
  require every line in each_line { not line.has('\n') }
  claim as_text(each_line).parts('\n') == each_line + [""]

  if each_line.size > 0 {
    text_splits(each_line[1..])
    parts_join(each_line[0], '\n', as_text(each_line[1..]))
    prove as_text(each_line) == each_line[0] + ['\n'] + as_text(each_line[1..])
  }
}

// No name, label value or help text adds a line to the page.
pub proof fn page_reads_back(sections: [Section]) {
  require every section in sections { is_writable(section.family) }
  claim lines_in(as_text(page_lines(sections))) == page_lines(sections)

  prove every section in sections {
    every line in family_lines(section.family, section.limited) { not line.has('\n') }
  } by {
    family_reads_back(section.family, section.limited)
  }

  text_splits(page_lines(sections))
}

pub spec fn are_apart(sections: [Section]) -> Bool {
  every later in 0..sections.size {
    every earlier in 0..later {
      merging.are_apart(sections[earlier].family, sections[later].family)
    }
  }
}

proof fn has_no_line_of(others: [Section], family: MergedFamily) {
  require every other in others {
    is_writable(other.family)
      and (merging.are_apart(other.family, family) or merging.are_apart(family, other.family))
  }

  claim every line in page_lines(others) {
    not names_taken(family.name, family.kind).has(name_in(line))
  }

  prove every other in others {
    every line in family_lines(other.family, other.limited) {
      not names_taken(family.name, family.kind).has(name_in(line))
    }
  } by {
    family_reads_back(other.family, other.limited)
  }
}

proof fn section_is_one_block(sections: [Section], at: Int) {
  require 0 <= at < sections.size,
    are_apart(sections),
    every section in sections { is_writable(section.family) }

  spec family = sections[at].family
  spec own = names_taken(family.name, family.kind)
  claim reading.is_one_block(page_lines(sections).map(line => own.has(name_in(line))))

  prove identical(sections, sections[..at] + [sections[at]] + sections[at + 1..])
  has_no_line_of(sections[..at], family)
  has_no_line_of(sections[at + 1..], family)
  family_reads_back(family, sections[at].limited)
}

pub proof fn families_stay_together(sections: [Section], metrics: [Metric]) {
  require input.are_declared_well(metrics), layout.is_layout_of(sections, metrics)
  claim every metric in metrics {
    reading.keeps_together(as_text(page_lines(sections)), metric.family)
  }

  sections_are_writable(sections, metrics)
  page_reads_back(sections)
  families = sections.map(section => section.family)
  prove every metric in metrics {
    reading.keeps_together(as_text(page_lines(sections)), metric.family)
  } by {
    name = family_spelling(metric.family.name)
    at = families.find_where(family => family.name == name) else 0
    prove at < sections.size
      and identical(families[at], sections[at].family)
      and families[at].name == name
    prove names_taken(name, metric.family.kind) == names_taken(families[at].name, families[at].kind)
    section_is_one_block(sections, at)
  }
}
