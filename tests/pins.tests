// Pinned combinations, with and without a memory.

import metricspage { Component, Family, Page, Problem, SeriesLimit, render }
import ./helpers { component }
import ./scraper { Scraper, counts, hits }

// Renders one page in each way, starting from an empty memory.
fn either_page(components: [Component], limit: SeriesLimit = 3) -> Page {
  var run = Scraper { limit }
  if each(false, true) { run.page(components) } else { render(components, limit) }
}

test "a pin with the wrong number of values is refused, and isn't quoted" {
  family = Family { ..hits, pins: [["a"], ["secret", "x"]] }
  problem = Problem { component: "web", family: "hits", reason: :wrong_pin_size(1) }
  _ = either_page([component("web", family, counts(each("", "a=1")))]) catch refusal {
    expect refusal == problem
    expect "{refusal}"
      == `family "hits" of component "web": pins[1] doesn't have one value for each label`
    return
  }

  panic("not refused")
}
