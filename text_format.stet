// Writes the lines of the Prometheus text format, version 0.0.4.

import ./families { MergedFamily }
import ./series { Series }

const special_in_help = ascii_set("\\\n")
const special_in_label = ascii_set("\\\n\"")

pub fn write_family(edit out: Text, family: MergedFamily, all_series: [Series]) {
  if not family.help.is_empty() {
    out.add("# HELP {family.name} ")
    write_escaped(edit out, family.help, special_in_help)
    out.push('\n')
  }

  out.add("# TYPE {family.name} counter\n")
  for series in all_series {
    out.add(family.name)
    write_braced(edit out, label_pairs(family.labels, series.labels))
    out.add(" {series.count}\n")
  }
}

// Returns text such as `method="GET",path="/"`.
fn label_pairs(names: [Text], values: [Str]) -> Text {
  var pairs = ""
  for at, name in names {
    if at > 0 { pairs.push(',') }
    pairs.add("{name}=\"")
    write_escaped(edit pairs, values[at], special_in_label)
    pairs.push('"')
  }

  pairs
}

fn write_braced(edit out: Text, pairs: Str) {
  if not pairs.is_empty() { out.add("\{{pairs}}") }
}

fn write_escaped(edit out: Text, text: Str, special: AsciiSet) {
  var rest = text[..]
  while rest.find_in(special) is some(at) {
    out.add(rest[..at])
    out.push('\\')
    out.add(if rest[at] == '\n' { "n" } else { rest[at..at + 1] })
    rest = rest[at + 1..]
  }

  out.add(rest)
}
