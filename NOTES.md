# Notes

## Open questions
- **Which series keep their own lines when a family is over its limit?** The spec doesn't say. The first ones in the order of their label values do, so the choice doesn't change as the numbers do. The package remembers nothing between pages, so a new combination that sorts early pushes a kept one into the overflow series, which then jumps by that one's whole value. Avoiding that would take the previous page as an input.
- **Should a conflict or a bad sample cost the whole page?** The spec says only that a conflict is "reported". Here the call fails and names the culprit, since a page that quietly lacks a family looks healthy.
- **Which "line-based monitoring text"?** This writes the Prometheus text format, version 0.0.4.

## Rules that must always hold
1. No series appears twice on a page.
2. Each family's lines stay together, and no name, label value or help text can forge a line.
3. No count is lost or invented: merging and folding keep the exact total of each integer counter and each bucket.
4. A family never has more series than its limit, and the report names exactly what was folded.
5. Different names that would clean to the same spelling are reported as a conflict, and never merged.
6. The same measurements give the same page, in whatever order they arrive.
7. Each bucket line is the running total up to its bound, and the last one equals the histogram's count.

## Other rules
- A Problem names a bad sample by its position, and never quotes label values, which may be private.
- Help text is trimmed. If components word it differently, the page has each wording, sorted and joined by ` / `.
- A family with no samples still gets its `# HELP` and `# TYPE` lines.
- Labels conflict only within one family. Two families may each have their own spelling of a label.
- A gauge may be NaN or infinite, and one NaN makes its whole series NaN. Negative zero is written as `0`.
