import metricspage { Component, Family, Memory, Page, Sample, SeriesLimit, Wait }
import ./collector { collect, read_number }
import ./helpers { component, count, counter, number }

pub const hits = counter("hits", ["path"])
pub const spent = Family { ..hits, name: "spent", kind: :float_counter }

// Takes the pins as "a b", or as "x,a y,b" for two labels.
pub fn pinned(pins: Str, family: Family = hits) -> Family {
  Family { ..family, pins: pins.words().map(pin => pin.split(',').map(value => copy value)) }
}

// Renders a run of pages, and gives each the memory of the one before.
pub data Scraper { limit: SeriesLimit = 3, wait: Wait = 1, memory: Memory = Memory() }

pub fn Scraper.page(edit self, components: [Component]) -> Page {
  (page, next) = metricspage.render_with_memory(components, @limit, @memory, @wait)
  @memory = next
  page
}

// Takes a counter's or a gauge's samples as "a=9 b=8", and returns the page's summary.
pub fn Scraper.scrape(edit self, samples: Str, family: Family = hits) -> Text {
  values = if family.kind is :counter { counts(samples) } else { numbers(samples) }
  summary(@page([component("web", family, values)]))
}

pub fn counts(samples: Str) -> List<Sample> {
  samples.words().map(word => {
    (values, digits) = word.cut('=')
    count(values.split(',').map(value => copy value), digits?.to_int() else panic("no count"))
  })
}

pub fn numbers(samples: Str) -> List<Sample> {
  samples.words().map(word => {
    (value, digits) = word.cut('=')
    number([value], read_number(digits else panic("no number")))
  })
}

// Gives a page's lines and its report, as in "a=9 overflow=3 | folded c d | lost c".
pub fn summary(page: Page) -> Text {
  var text = collect(page.text)
    .map(line => {
      is_overflow = line.labels.has("series_overflow")
      "{if is_overflow { "overflow" } else { line.labels.values().join(",") }}={line.value}"
    })
    .join(" ")

  for fold in page.folds {
    text.add(" | folded {listed(fold.combinations)}")
    if not fold.lost.is_empty() { text.add(" | lost {listed(fold.lost)}") }
  }

  text
}

fn listed(combinations: [List<Text>]) -> Text {
  combinations.map(values => values.join(",")).join(" ")
}
