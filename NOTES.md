# Notes

## Open questions
- **Should a series that's on one page keep its line on the next?** The spec doesn't say which series are kept. Here it's the first ones in the order of their label values, and nothing is remembered between pages. Each page's totals are exact, but a collector's rates across pages aren't. With a limit of 3, and counters b=1000, c=500 and d=700:
  - When e=1 appears, d is folded to make room, and the overflow series starts at 701.
  - When a=1 appears, c is folded too, and it jumps to 1201, which looks like 500 new events. So whoever chooses label values, such as a request's path, can push every other series off the page.
  - When a goes away, it falls to 701, which a collector takes for a restart and 701 new events.

  The alternative is for `render` to take the series that the last page kept, and prefer them. The page would then depend on its history, against rule 6.
- **Should a conflict or a bad sample cost the whole page?** The spec says only that a conflict is "reported". Here the call fails and names the first culprit, since a page that quietly lacks a family looks healthy. So one component's bad sample hides every other's measurements, and a conflict can wait behind another problem. The alternative is a second call that leaves out the bad families, and lists every Problem.
- **Do labels of different families conflict?** The spec says that "different names that would clean to the same spelling" do. Here `a.b` in one family and `a-b` in another are both written as `a_b`, with no report, since no series can collide. A query that joins those families would take them for one label. The alternative is to refuse the page.
- **Which "line-based monitoring text"?** This writes the Prometheus text format, version 0.0.4, whose lines end only at a line feed. It has no escape for a carriage return, so one in a label value or in help is written as it is, and a reader that also splits there would see a forged line. The alternative is to replace it, which could merge two label values, or to refuse it.

## Rules that must always hold
1. No series appears twice on a page.
2. Each family's lines stay together, and no name, label value or help text can forge a line.
3. No count is lost or invented: merging and folding keep the exact total of each integer counter and each bucket.
4. A family never has more series than its limit, and the report names exactly what was folded.
5. Different names that would clean to the same spelling are reported as a conflict, and never merged.
6. The same measurements give the same page, in whatever order they arrive.
7. Each bucket line is the running total up to its bound, and the last one equals the histogram's count.

## Other rules
- A Problem names a bad sample by its position, and never quotes label values, which may be private.
- Help text is trimmed. If components word it differently, the page has each wording, sorted and joined by ` / `.
- A family with no samples still gets its `# HELP` and `# TYPE` lines.
- A gauge or a histogram's sum may be NaN or infinite, and one NaN makes its whole series NaN. A float counter may be `+Inf`, as is any sum that's too large for a float. Negative zero is written as `0`.
