// Lemmas that show that different series are never written alike.

import ../names { is_identifier }
import ../rules/lines { Pair, escaped, escaped_byte, pair_text, pairs_text, series_text }
import ./reading_back { have_clean_labels }

pub proof fn series_differ(name: [u8], pairs: [Pair], other_name: [u8], others: [Pair]) {
  require is_identifier(name),
    is_identifier(other_name),
    have_clean_labels(pairs),
    have_clean_labels(others)
  require series_text(name, pairs) == series_text(other_name, others)
  claim name == other_name and pairs == others

  if pairs.size > 0 and others.size > 0 {
    commas_after(pairs)
    pairs_differ(pairs, others)
  }
}

spec fn with_commas(pairs: [Pair]) -> [u8] { pairs.flat_map(pair => pair_text(pair) + ",") }

proof fn commas_after(pairs: [Pair]) {
  require pairs.size > 0
  claim pairs_text(pairs) + "," == with_commas(pairs)

  before = pairs[..pairs.size - 1]
  if before.size > 0 { commas_after(before) }
}

proof fn pairs_differ(a: [Pair], b: [Pair]) {
  require have_clean_labels(a), have_clean_labels(b), with_commas(a) == with_commas(b)
  claim a == b

  if a.size > 0 {
    prove with_commas(a) == pair_text(a[0]) + ("," + with_commas(a[1..]))
  }

  if a.size > 0 and b.size > 0 {
    first_pairs_match(a[0], "," + with_commas(a[1..]), b[0], "," + with_commas(b[1..]))
    pairs_differ(a[1..], b[1..])
  }
}

proof fn first_pairs_match(a: Pair, after_a: [u8], b: Pair, after_b: [u8]) {
  require is_identifier(a.label),
    is_identifier(b.label),
    pair_text(a) + after_a == pair_text(b) + after_b
  claim a == b and after_a == after_b

  tail_a = escaped(a.value, true) + "\"" + after_a
  tail_b = escaped(b.value, true) + "\"" + after_b
  joined_parts_match(a.label, "\"" + tail_a, '=', b.label, "\"" + tail_b)
  values_match(a.value, after_a, b.value, after_b)
}

// A value ends at the first quote that isn't escaped.
proof fn values_match(a: [u8], after_a: [u8], b: [u8], after_b: [u8]) {
  spec text_a = escaped(a, true) + "\"" + after_a
  spec text_b = escaped(b, true) + "\"" + after_b

  require text_a == text_b

  claim a == b and after_a == after_b

  if a.size > 0 {
    prove text_a == escaped_byte(a[0], true) + (escaped(a[1..], true) + "\"" + after_a)
  }

  if b.size > 0 {
    prove text_b == escaped_byte(b[0], true) + (escaped(b[1..], true) + "\"" + after_b)
  }

  if a.size > 0 { values_match(a[1..], after_a, b[1..], after_b) }
}
