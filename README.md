# metricspage
Writes the counters, gauges and histograms of a service's components as one page in the Prometheus text format. It merges families, cleans their names, and folds the label combinations that are over a limit into one overflow series. It keeps no state and does no input or output, so you pass in the current samples each time, and serve the text with `metricspage.content_type`.

## Using it
Add the package to your program, where DIR is this folder:

    stet add DIR local/metricspage

```stet
import local/metricspage { Component, Family, Sample }

const requests = Family { name: "http.requests", kind: :counter, labels: ["path"] }

fn main() {
  var web = Component { name: "web" }
  web.add(requests, [
    Sample { labels: ["/"], value: :count(120) },
    Sample { labels: ["/users/17"], value: :count(2) },
    Sample { labels: ["/users/42"], value: :count(1) },
  ])

  page = metricspage.render([web], max_series: 2)
  Console.print(page.text)
  for fold in page.folds { Console.print("{fold.family} folded {fold.combinations}") }
}
```
```text
# TYPE http_requests counter
http_requests{path="/"} 120
http_requests{series_overflow="true"} 3

http_requests folded [["/users/17"], ["/users/42"]]
```
demo/main.stet has two components, a gauge and a histogram. Build it with `stet build demo/main.stet -o tmp/demo`.

| A family's kind | Its samples' values | Samples that share a series |
|-|-|-|
| `:counter` | `:count(n)` | Added exactly, even beyond 64 bits |
| `:float_counter` | `:number(x)` | Added, and rounded once |
| `:gauge(:sum)`, `:gauge(:min)`, `:gauge(:max)` | `:number(x)` | Combined by that rule |
| `:histogram(bounds)` | `:buckets(Buckets { counts, sum })` | Added exactly, bucket by bucket |

A histogram's `counts` are for each bucket alone: one for each bound, and one more for what's above them all. The page has them as running totals.

- **Merging.** Families with the same name are one family. They have to agree on kind, bounds and label names, though each may list the labels in its own order.
- **Order.** Families and labels are sorted by clean name, and series by their label values, all byte by byte. The overflow series comes last.
- **Limits.** A family has at most `max_series` series, counting the overflow series. If it would have more, the first `max_series - 1` are kept, and `page.folds` lists the rest. A Family's own `max_series` replaces the page's, and if components give several, the lowest applies.
- **Cleaning.** Each character other than an ASCII letter, a digit or `_` becomes `_`, though a family's name may have `:`. A leading digit gets a `_` before it, and a label starts with at most one `_`. Label values and help are escaped.
- **Problems.** `render` fails with a `Problem` that names the component, the family and the first reason found. Names conflict if they clean to one spelling, as `db.queries` and `db_queries` do, or if one takes a histogram's `_bucket`, `_sum` or `_count` name. It also refuses an empty name, a repeated label, the label `series_overflow`, a histogram's label `le`, bounds that aren't finite and rising, a negative count, and a sample that doesn't fit its family. problem.stet lists the reasons.

## What's proved
These are about the steps between the samples and the text, for every input on which they return.
- Given one family's samples, merging and folding keep the exact total of an integer counter and of each bucket, and a series that's kept has just its own samples' counts.
- Each of those samples' label combinations is either kept or listed as folded, once and in order, and no other is.
- The family ends up within the limit that it's given, and nothing is folded unless it's over.
- Running totals are the sums of the buckets up to each one.
- A clean name has only the characters that the format allows, and doesn't start with a digit.
- The search for conflicts finds two equal spellings exactly when its list has some.
- Escaped text adds no line break to the page.

## What's only tested
Gathering samples into families, choosing each family's limit, listing the spellings that could conflict, everything about floats, and writing the lines and the report. So "no series appears twice", "each family's lines stay together" and "the order of the input doesn't matter" are tested on the finished page. The tests compare generated pages with a plain model, and read them back with a strict reader of their own. No real collector has read one.

Indexes and sums that aren't proved safe are checked at run time. test/large.stet renders a million series, which takes a little over a second.
