# Reviews

## 2027-01-07, at 6d2734b (pins)
**No bug found.** Some cases could still hurt a user, and they're listed below.

### What I tried
All of it went through a program that imports the package.
- 3,000 runs of 12 pages, by both calls, against a separate model in Python. They had every kind, many ties, counts past 64 bits, label values that look like lines, missing families, and pins, limits, waits, kinds and labels that changed between pages. Each page and report matched, and shuffling the input changed neither those nor the next memory.
- 30,000 float sums against exact fractions, with cancellation, ties in rounding, and the smallest and largest floats. All were exact.
- Conflicts, reserved labels, bad bounds and bad pins, README.md's three examples, and the demo.
- A million tied series with no pins, a thousand or all of them pinned; 100,000 bounds; long shared prefixes; and 3 MB of escapes. The slowest page took under 5 s, with a million pins.

### For the owner to decide
README.md or NOTES.md allows each of the first four. Unless it says otherwise, a case has one integer counter, a memory, a limit of 3 and a wait of 1.

1. **A busy pin that's once folded may never get its line,** which is the ticket's own complaint (NOTES.md's first question). Render a=1 b=1, add c=1 pay=500, and then pin pay. After 240 more pages at a limit of 100, with pay growing, it still has no line. The report lists it as folded, and doesn't mark it as a pin. Should a pin win, at the cost of one false restart?
   - Pinning from the start isn't always enough. With x, y and z pinned, render y=1 z=500, and then add a=1 x=1, which folds z. Raising the limit to 100 doesn't bring z back.
2. **A pin is also held back where rule 8 doesn't require it.** Render a=9 b=8, and then add c=2 pay=500, for an overflow of 502. Should these pins be freed?
   - Pinning c alone gives a=9, c=2, overflow 508. Pinning both c and pay gives neither a line.
   - With pay pinned, a=0 c=2 pay=600 leaves pay folded, though a has restarted and b has gone.
3. **A pin can make the overflow series fall,** which a collector reads as a restart. Should these be held back?
   - For a float counter (NOTES.md's second question), render a=1 b=1, add c=1 pay=500, and then pin pay. The overflow goes from 501 to 2.
   - For an integer counter, render a=1 b=1, and then add c=1 d=400 pay=500, for an overflow of 901. Now drop c and add e=5. With no pin the overflow rises to 905, but with pay pinned it falls to 406.
4. **The overflow series' rate can be far off.** Is README.md's warning enough?
   - If c=1 and d=1000000 are folded and c goes absent, it falls from 1000001 to 1000000. A collector counts a million new requests, and the report doesn't flag the fall.
   - If a new pin z=1 takes the place of b=1000000, it jumps by a million. The report has b in `lost`.
5. **Repeating a declaration repeats the cost of its pins.** README.md doesn't mention this. Take a family with a thousand pins. If a million samples come in 1,000 calls of `add`, `render` takes 1.2 s, against 0.6 s with no pins. If 10,000 samples come in one `add` each, it takes 2 s and the program uses 1.1 GB, against 4 ms and 13 MB. Listing the pins in just one declaration avoids it. Should README.md say so, or should repeats be cheaper?
