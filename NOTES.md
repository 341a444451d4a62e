# Notes

## Open questions
- **Which limit applies to a family that's missing from a page?** Its own `max_series` is missing with it, and the memory has only holders and folded combinations. Here none applies, so its holders are forgotten only by the wait, and the limit counts again when it's back. The alternative is the page's limit, which would cost a family with a higher limit of its own some places whenever it missed a page.
- **If a family's labels change and then change back, are its old places still saved?** Here they aren't, since each change starts it afresh. The alternative is to treat the old labels as a missing family, whose holders wait.

## Rules that must always hold
These cover pages with and without a memory.
1. No series appears twice on a page.
2. Each family's lines stay together, and no name, label value or help text can forge a line.
3. No count is lost or invented: merging and folding keep the exact total of each integer counter and each bucket.
4. A family never has more series than its limit, and the report names exactly what was folded.
5. Different names that would clean to the same spelling are reported as a conflict, and never merged.
6. The same measurements, settings and memory give the same page, report and next memory, in whatever order they arrive.
7. Each bucket line is the running total up to its bound, and the last one equals the histogram's count.
8. With each page given the last one's memory, while a family's samples all stay and their counts only grow, none of its integer counter or bucket lines ever falls, even if its limit changes.

## Other rules
- A Problem names a bad sample by its position, and never quotes label values, which may be private.
- Help text is trimmed. If components word it differently, the page has each wording, sorted and joined by ` / `.
- A family with no samples still gets its `# HELP` and `# TYPE` lines.
- A gauge or a histogram's sum may be NaN or infinite, and one NaN makes its whole series NaN. A float counter may be `+Inf`, as is any sum that's too large for a float. Negative zero is written as `0`.
- One bad sample or conflict costs the whole page, and only the first Problem is reported.
- Labels of different families never conflict, so `a.b` in one and `a-b` in another are both written as `a_b`.
- The format is Prometheus text 0.0.4, whose lines end only at a line feed. A carriage return in a label value or in help is written as it is.
- The newcomers of one page count as getting their places in the order in which they were dealt, so the smallest is the first to lose its place.
- A family that changes its kind or its bounds keeps its places, since the memory knows it by its names alone.
