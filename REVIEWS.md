# Reviews

## 2027-01-07, at 6d2734b (pins)
**No bug found.** Some cases could still hurt a user, and they're listed below.

### What I tried
All of it went through a program that imports the package.
- 3,000 runs of 12 pages, by both calls, against a separate model in Python. They had every kind, many ties, counts past 64 bits, label values that look like lines, missing families, and pins, limits, waits, kinds and labels that changed between pages. Each page and report matched, and shuffling the input changed neither those nor the next memory.
- 30,000 float sums against exact fractions, with cancellation, ties in rounding, and the smallest and largest floats. All were exact.
- Conflicts, reserved labels, bad bounds and bad pins, README.md's three examples, and the demo.
- A million tied series with no pins, a thousand or all of them pinned; 100,000 bounds; long shared prefixes; and 3 MB of escapes. The slowest page took under 5 s, with a million pins.

### For the owner to decide
README.md or NOTES.md allows each of the first four. Unless it says otherwise, a case has one integer counter, a memory, a limit of 3 and a wait of 1.

1. **A busy pin that's once folded may never get its line,** which is the ticket's own complaint (NOTES.md's first question). Render a=1 b=1, add c=1 pay=500, and then pin pay. After 240 more pages at a limit of 100, with pay growing, it still has no line. The report lists it as folded, and doesn't mark it as a pin. Should a pin win, at the cost of one false restart?
   - Pinning from the start isn't always enough. With x, y and z pinned, render y=1 z=500, and then add a=1 x=1, which folds z. Raising the limit to 100 doesn't bring z back.
2. **A pin is also held back where rule 8 doesn't require it.** Render a=9 b=8, and then add c=2 pay=500, for an overflow of 502. Should these pins be freed?
   - Pinning c alone gives a=9, c=2, overflow 508. Pinning both c and pay gives neither a line.
   - With pay pinned, a=0 c=2 pay=600 leaves pay folded, though a has restarted and b has gone.
3. **A pin can make the overflow series fall,** which a collector reads as a restart. Should these be held back?
   - For a float counter (NOTES.md's second question), render a=1 b=1, add c=1 pay=500, and then pin pay. The overflow goes from 501 to 2.
   - For an integer counter, render a=1 b=1, and then add c=1 d=400 pay=500, for an overflow of 901. Now drop c and add e=5. With no pin the overflow rises to 905, but with pay pinned it falls to 406.
4. **The overflow series' rate can be far off.** Is README.md's warning enough?
   - If c=1 and d=1000000 are folded and c goes absent, it falls from 1000001 to 1000000. A collector counts a million new requests, and the report doesn't flag the fall.
   - If a new pin z=1 takes the place of b=1000000, it jumps by a million. The report has b in `lost`.
5. **Repeating a declaration repeats the cost of its pins.** README.md doesn't mention this. Take a family with a thousand pins. If a million samples come in 1,000 calls of `add`, `render` takes 1.2 s, against 0.6 s with no pins. If 10,000 samples come in one `add` each, it takes 2 s and the program uses 1.1 GB, against 4 ms and 13 MB. Listing the pins in just one declaration avoids it. Should README.md say so, or should repeats be cheaper?

## 2027-01-07, at 2b7ec7b (a second look)
**No bug found.** Four more cases could hurt a user, and they're listed below.

### What I tried
I looked where the review above didn't, through programs that import the package.
- 60,000 inputs, by both calls, against a separate model in Python. They had odd names and help, NULs, empty label values, NaNs, infinities and both zeros. About 26,000 were refused, between them for all 15 reasons. Each Problem named a real fault, with its own component, family and position, and both calls gave the same one. The other pages all matched.
- 216,000 bounds, including each power of 2 and of 10 and its neighbors. All read back exactly. A NaN at each position among up to 130 samples of a gauge was never hidden.
- A run of 10,000 calls in a caller built four ways: by `stet build`, as a release, as JavaScript and as WebAssembly. The outputs were the same, byte for byte. In an importing program, `stet prove deps` proves all 176 claims.
- 20,000 scrapes from several cores, through one locked memory and from one that they only read. They matched the same scrapes run in turn.
- 500,000 pages of one-off paths, with a refusal after each. The program used 13 MB, as it did for 1,000.
- Components that restart, go missing or are passed twice, and the largest limit and wait.
- A million each of small folding families, wordings of help, merged floats, and combinations of 20 labels. Each took 10 to 20 times as long as 100,000 did. The slowest page, with 20 labels, took 8 s.

### For the owner to decide
Each follows from README.md's rules, but it doesn't warn of the result. Unless it says otherwise, a case has one integer counter, a memory, a limit of 3 and a wait of 1.

1. **One component's restart looks like a restart of the whole merged line,** in either call, with nothing folded. If web gives a=1000000 and worker gives a=5, the line is 1000005. When worker restarts, they give 1000001 and 0, and it falls to 1000001. A collector counts a million new requests where there was one. Leaving web out of one page does the like: 1000005, 5, 1000005. README.md only warns of falls in the overflow series. Should it tell callers to carry a component's counts over its restarts and absences?
2. **A component that misses one page can cost other components' series their lines for good,** since its limit and pins go missing with it. Should the memory keep those for the wait, or should README.md say to pass the declarations on every page?
   - The page's limit is 2 and the wait is 100. One component declares the family with a limit of 100, and another gives a=9 b=8 c=7 d=6. Leave the first out of the second page, and b, c and d are lost. They're still folded 240 pages after it returns.
   - One component pins pay, and another gives a=9 b=8, and then adds pay=500. Leave the first out of a page that adds e=1, and pay is lost. It stays folded when its pin returns.
3. **The overflow series can jump with nothing in `lost`.** At a wait of 100, render a=1000000 b=8 c=7, then b=8 c=7 d=1, and then all four. The overflow goes from 1 to 1000001, since a gave up its place while it was absent. No page lists a as lost, so a caller who watches `lost` to explain jumps misses this one. Should the report name an absent holder that loses its place?
4. **A name with no ASCII letters or digits is cleaned to nothing but underscores.** `请求` (requests) is written as `__`, with no warning. Adding `错误` (errors) then costs the whole page, as a conflict. Should such a name be refused from the start?
