// Says what a collector must never find in a page. These read the bare text, and know nothing of
// how it was written. Only claims use this.

import ../metricspage { Family }
import ../names { family_spelling, names_taken }

pub spec fn lines_in(text: [u8]) -> [[u8]] {
  parts = text.parts('\n')
  parts.first_items(max(parts.size - 1, 0))
}

pub spec fn is_comment(line: [u8]) -> Bool { line.size > 0 and line[0] == '#' }

// The name that a line starts with, after any `# HELP ` or `# TYPE `.
pub spec fn name_in(line: [u8]) -> [u8] {
  rest = if is_comment(line) and line.size >= 7 { line[7..] } else { line }
  rest[..rest.find_where(byte => byte == ' ' or byte == '{') else rest.size]
}

// A line's name and labels, which are all that's before its value.
pub spec fn series_in(line: [u8]) -> [u8] {
  line[..line.find_last_where(byte => byte == ' ') else 0]
}

pub spec fn has_no_series_twice(text: [u8]) -> Bool {
  lines_in(text).filter(line => not is_comment(line)).all_distinct(line => series_in(line))
}

// Whether no other line comes between two of the family's.
pub spec fn keeps_together(text: [u8], family: Family) -> Bool {
  own = names_taken(family_spelling(family.name), family.kind)
  is_one_block(lines_in(text).map(line => own.has(name_in(line))))
}

pub spec fn is_one_block(marks: [Bool]) -> Bool {
  every last in 0..marks.size {
    every first in 0..last {
      if marks[first] and marks[last] {
        every between in first..last { marks[between] }
      }
    }
  }
}
