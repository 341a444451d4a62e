// Reads a page as a strict collector would, sharing no code with the package. It panics at a line
// that's malformed, that's apart from its family, or that repeats a series, and at a histogram
// whose lines don't add up.

pub data Line { name: Text, labels: Map<Text, Text>, value: Text }

pub fn read_number(text: Str) -> F64 {
  if text == "+Inf" { F64.infinity() } else { text.to_float() else panic("not a number") }
}

const letters = ascii_set_where(c => c is 'a'..='z' | 'A'..='Z' | '_')
const label_chars = ascii_set_where(c => c is 'a'..='z' | 'A'..='Z' | '_' | '0'..='9')
const name_chars = ascii_set_where(c => c is 'a'..='z' | 'A'..='Z' | '_' | '0'..='9' | ':')

pub fn collect(page: Str) -> List<Line> {
  if page.is_empty() { return [] }
  body = page.strip_suffix("\n") else panic("the last line has no newline")
  var lines = List<Line>(), current = List<Text>(), taken = Set<Text>()
  var seen = Set<(Text, List<(Text, Text)>)>()
  texts = body.split('\n').list()
  for at, text in texts {
    if text.strip_prefix("# HELP ") is some(help) {
      next = texts.get(at + 1) else ""
      if not next.starts_with("# TYPE {help.cut(' ').0} ") { panic("stray help: {text}") }
      if help.replace(`\\`, "").replace(`\n`, "").has('\\') { panic("bad escape: {text}") }
      continue
    }

    if text.strip_prefix("# TYPE ") is some(declaration) {
      [name, kind] = declaration.split(' ').list() else panic("bad TYPE line: {text}")
      if kind is not "counter" | "gauge" | "histogram" { panic("bad type: {text}") }
      current = if kind == "histogram" {
        ["{name}_bucket", "{name}_sum", "{name}_count"]
      } else {
        [name]
      }

      if taken.has(name) or current.any(each => taken.has(each)) {
        panic("name used twice: {text}")
      }

      taken.add(name)
      taken.extend(current)
      if kind == "histogram" {
        rest = texts[at + 1..]
        end = rest.find_where(later => later.starts_with("#")) else rest.size
        check_histogram(name, rest[..end].map(later => read_line(later)))
      }

      continue
    }

    line = read_line(text)
    if not current.has(line.name) { panic("apart from its family: {text}") }

    // To a collector, an empty label is the same as none.
    series =
      (line.name, line.labels.filter((_, value) => not value.is_empty()).into_list().sorted())
    if seen.has(series) { panic("repeated series: {text}") }
    seen.add(series)
    lines.push(line)
  }

  lines
}

// Each series has buckets that rise to +Inf, then its sum, and then a count that's its last
// bucket's.
fn check_histogram(name: Str, lines: [Line]) {
  for series in lines.chunks_by(line => line.labels.filter((label, _) => label != "le")) {
    if series.size < 3 { panic("missing lines in {name}") }
    buckets = series[..series.size - 2]
    names = buckets.map(_ => "{name}_bucket") + ["{name}_sum", "{name}_count"]
    if series.map(line => line.name) != names { panic("misplaced lines in {name}") }

    bounds = buckets.map(line => line.labels["le"].to_float() else F64.infinity())
    for at in 1..buckets.size {
      if bounds[at] <= bounds[at - 1] { panic("bounds don't rise in {name}") }

      // A total may be too large for an Int, so these are compared as text.
      if buckets[at].value.pad_start(40) < buckets[at - 1].value.pad_start(40) {
        panic("totals fall in {name}")
      }
    }

    last = buckets[buckets.size - 1]
    if last.labels["le"] != "+Inf" { panic("no +Inf bucket in {name}") }
    if last.value != series[series.size - 1].value { panic("wrong count in {name}") }
  }
}

fn read_line(text: Str) -> Line {
  name = text[..text.skip(0, name_chars)]
  if name.is_empty() or name[0].is_digit() { panic("bad name: {text}") }
  var labels = Map<Text, Text>(), rest = text[name.size..]
  if rest.starts_with("\{") {
    while labels.is_empty() or rest.starts_with(",") {
      label = rest[1..rest.skip(1, label_chars)]
      if not letters.has(label[0]) or label.starts_with("__") or labels.has(label) {
        panic("bad label: {text}")
      }

      quoted = rest[1 + label.size..].strip_prefix("=\"") else panic("no value for a label: {text}")
      (value, after) = read_quoted(quoted)
      labels[label] = value
      rest = after
    }

    rest = rest.strip_prefix("}") else panic("unclosed labels: {text}")
  }

  value = rest.strip_prefix(" ") else panic("no value: {text}")
  if value.to_float() is none and value is not "NaN" | "+Inf" | "-Inf" {
    panic("bad value: {text}")
  }

  Line { name, labels, value }
}

// Returns the value up to the closing quote, and what comes after that.
fn read_quoted(text: Str) -> (Text, Str) {
  var value = List<u8>(), at = 0
  while text[at] != '"' {
    if text[at] == '\\' {
      at += 1
      value.push(match text[at] {
        'n' => '\n'
        '\\' | '"' => text[at]
        else => panic("bad escape: {text}")
      })
    } else {
      value.push(text[at])
    }

    at += 1
  }

  (value.into_text() else panic("not UTF-8"), text[at + 1..])
}
