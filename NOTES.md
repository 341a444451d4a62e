# Notes

## Rules that must always hold
These cover pages with and without a memory.
1. No series appears twice on a page.
2. Each family's lines stay together, and no name, label value or help text can forge a line.
3. No count is lost or invented: merging and folding keep the exact total of each integer counter and each bucket.
4. A family never has more series than the limit in force, and the report names exactly what was folded.
5. Different names that would clean to the same spelling are reported as a conflict, and never merged.
6. The same measurements, settings and memory give the same page, report and next memory, in whatever order they arrive.
7. Each bucket line is the running total up to its bound, and the last one equals the histogram's count.
8. With each page given the last one's memory, while a family's samples all stay and their counts only grow, none of its counter or bucket lines ever falls, integer or float, whatever is pinned and even if its limit changes.
9. With a memory, leaving out a pin, or a family's only limit, for no longer than the wait changes no page.
10. Freeing a folded pin never leaves a counter's, a bucket's or a count's overflow line lower than on the last page, unless that line would be lower with none freed.

## Other rules
- A Problem names a bad sample or pin by its position in its own declaration, counted from 0, and never quotes label values, which may be private.
- Help text is trimmed. If components word it differently, the page has each wording, sorted and joined by ` / `.
- A family with no samples still gets its `# HELP` and `# TYPE` lines.
- A gauge or a histogram's sum may be NaN or infinite, and one NaN makes its whole series NaN. A float counter may be `+Inf`, as is any sum that's too large for a float. Negative zero is written as `0`.
- Labels of different families never conflict, so `a.b` in one and `a-b` in another are both written as `a_b`.
- The format is Prometheus text 0.0.4, whose lines end only at a line feed. A carriage return in a label value or in help is written as it is.
- The newcomers of one page count as getting their places in the order in which they were dealt, so the smallest is the first to lose its place.
- Pinning a holder doesn't change when it got its place, and a pinned holder that's absent ranks as any absent holder does.
- A freed pin goes with the other pins, so it's still folded if earlier ones have every place.
- No limit applies to a missing family's saved places, so only the wait forgets them.
- A place, a pin or a limit that the memory has forgotten doesn't come back, even if a later page has a longer wait or changes the family's labels back.
- A family that changes its kind or its bounds keeps its places, its pins and its limit. If that changes how many integer counts its series have, as one more bound does, its folded pins stay folded on that page, since the lines can't be compared. Otherwise the overflow lines are compared in order, so a gauge that becomes a float counter is held to its last value.
