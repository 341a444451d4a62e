// Writes the lines of the Prometheus text format, version 0.0.4.

part proofs/writing

import ./families { MergedFamily }
import ./metricspage { Kind }
import ./names { bound_label, overflow_label }
import ./rules/folding { has_every_column }
import ./rules/lines { Entry, Pair, as_text }
import ./series { Limited }
import ./totals { Total, count_columns, running_totals }

const special_in_help = ascii_set("\\\n")
const special_in_label = ascii_set("\\\n\"")

// This is `internal` since a `proved require` on a `pub` function would have each program that
// imports the package prove most of it again.
internal fn write_family(edit out: Text, family: MergedFamily, limited: Limited) {
  proved require has_every_column(limited, family.kind)
  proved require every series in limited.kept { series.labels.size == family.labels.size }
  claim out == old out + as_text(lines.family_lines(family, limited))

  write_comments(edit out, family)
  bounds = bound_texts(family.kind)
  spec start = out.bytes
  spec entries = lines.entries(family, limited)
  for at, series in limited.kept {
    invariant out == start + entries_text(family, entries[..at])

    pairs = label_pairs(family.labels, series.labels)
    write_series(edit out, family, bounds, pairs, series.total, proof_only(entries[at]))
  }

  if limited.overflow is some(total) {
    pairs = "{overflow_label}=\"true\""
    proof needs_no_escape("true", true)
    write_series(edit out, family, bounds, pairs, total, proof_only(entries[limited.kept.size]))
  }

  prove out == start + entries_text(family, entries)
  proof family_text_in_parts(family, limited)
}

fn write_comments(edit out: Text, family: MergedFamily) {
  claim out == old out + as_text(lines.comments(family))

  if not family.help.is_empty() {
    out.add("# HELP {family.name} ")
    write_escaped(edit out, family.help, special_in_help)
    out.push('\n')
  }

  out.add("# TYPE {family.name} {type_name(family.kind)}\n")
}

// `entry` is the same series with its labels unescaped, which only the claims need.
fn write_series(
  edit out: Text,
  family: MergedFamily,
  bounds: [Text],
  pairs: Str,
  total: Total,
  entry: ProofOnly<Entry>,
) {
  proved require pairs == lines.pairs_text(entry.pairs), identical(total, entry.total)
  proved require total.counts.size == count_columns(family.kind)
  proved require if family.kind is :histogram(numbers) {
    bounds.map(bound => bound.bytes) == lines.bound_list(numbers)
  }

  claim out == old out + as_text(lines.texts(lines.entry_lines(family, entry)))

  name = family.name
  match family.kind {
    :counter => out.add("{name}{braced(pairs)} {total.counts[0]}\n")
    :float_counter | :gauge(_) => out.add("{name}{braced(pairs)} {number_text(total.number)}\n")
    :histogram(_) => write_histogram(edit out, name, pairs, bounds, total, entry)
  }
}

fn write_histogram(
  edit out: Text,
  name: Str,
  pairs: Str,
  bounds: [Text],
  total: Total,
  entry: ProofOnly<Entry>,
) {
  spec buckets = lines.bucket_lines(name, entry, bounds.map(bound => bound.bytes))
  spec last_lines = [
    lines.Line {
      name: name.bytes + "_sum",
      pairs: entry.pairs,
      value: lines.float_text(total.number),
    },
    lines.Line {
      name: name.bytes + "_count",
      pairs: entry.pairs,
      value: signed_decimal(total.counts.sum()),
    },
  ]
  proved require pairs == lines.pairs_text(entry.pairs), identical(total, entry.total)
  proved require total.counts.size == bounds.size
  proved require every bound in bounds {
    every byte in bound.bytes { byte is not '\n' | '"' | '\\' }
  }

  claim out == old out + as_text(lines.texts(buckets + last_lines))

  running = running_totals(total.counts)
  comma = if pairs.is_empty() { "" } else { "," }
  for at, bound in bounds {
    invariant out == old out + as_text(lines.texts(buckets[..at]))

    proof bound_pair(entry.pairs, bound)
    prove buckets[at].value == signed_decimal(running[at])
    prove lines.line_text(buckets[at]) + "\n"
      == "{name}_bucket\{{pairs}{comma}{bound_label}=\"{bound}\"} {running[at]}\n"
    out.add("{name}_bucket\{{pairs}{comma}{bound_label}=\"{bound}\"} {running[at]}\n")
  }

  labels = braced(pairs)
  out.add("{name}_sum{labels} {number_text(total.number)}\n")
  out.add("{name}_count{labels} {running[running.size - 1]}\n")
  prove lines.texts(buckets + last_lines)
    == lines.texts(buckets) + [lines.line_text(last_lines[0]), lines.line_text(last_lines[1])]
}

// The upper bound of each bucket, if the kind has any.
fn bound_texts(kind: Kind) -> List<Text> {
  claim if kind is :histogram(bounds) { result.map(text => text.bytes) == lines.bound_list(bounds) }

  :histogram(bounds) = kind else return []
  (bounds + [F64.infinity()]).map(number_text)
}

table type_name(kind: Kind) -> Str {
  :counter or :float_counter => "counter"
  :gauge(_)                  => "gauge"
  :histogram(_)              => "histogram"
}

// Uses the fewest digits that read back as the same number.
fn number_text(number: F64) -> Text {
  claim result == lines.float_text(number)

  if number.is_finite() { return "{number}" }
  if number.is_nan() { "NaN" } else if number > 0.0 { "+Inf" } else { "-Inf" }
}

// Returns text such as `method="GET",path="/"`.
fn label_pairs(labels: [Text], values: [Str]) -> Text {
  proved require labels.size == values.size
  claim result == lines.pairs_text(lines.paired(labels, values))

  var pairs = ""
  for at, label in labels {
    invariant pairs == lines.pairs_text(lines.paired(labels, values)[..at])

    if at > 0 { pairs.push(',') }
    pairs.add("{label}=\"")
    write_escaped(edit pairs, values[at], special_in_label)
    pairs.push('"')
  }

  pairs
}

fn braced(pairs: Str) -> Text {
  if pairs.is_empty() { "" } else { "\{{pairs}}" }
}

fn write_escaped(edit out: Text, text: Str, special: AsciiSet) {
  spec is_quoted = special.has('"')
  proved require special == special_in_help or special == special_in_label
  claim out == old out + lines.escaped(text, is_quoted)

  // Whatever the text holds, it stays on the line that it's written to.
  claim out.bytes.count_of('\n') == (old out).bytes.count_of('\n')

  var rest = text[..]
  while rest.find_in(special) is some(at) {
    invariant out.bytes.count_of('\n') == (old out).bytes.count_of('\n')
    invariant out + lines.escaped(rest, is_quoted) == old out + lines.escaped(text, is_quoted)

    proof escape_one_more(rest, at, is_quoted)
    out.add(rest[..at])
    out.push('\\')
    out.add(if rest[at] == '\n' { "n" } else { rest[at..at + 1] })
    rest = rest[at + 1..]
  }

  proof needs_no_escape(rest, is_quoted)
  out.add(rest)
}
