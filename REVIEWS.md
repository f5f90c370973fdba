# Reviews

## 2027-01-08, at f2070aa: no bug found

### What was tried
- 6,000 random projects against an exact model, written for this review. They had logs with many ties, stops, `drop_longest`, `min_cycles`, partial retests, changes that end, acceptances and `paid`. Every word and figure of 5,538 statements agreed, and both refused the other 462.
- About 120 odd inputs: exponents, the largest numbers, nulls, repeated and misspelled fields in a cycle, bad dates, a byte-order mark and odd names. 1,500 bad cycles under odd names were each refused by the right path, and 5,000 damaged files caused no panic.
- A link, a pipe, a folder, a file cut short, the same project twice, a statement fed back in, closed streams and a full disk. Each had the exit code that README.md gives.
- A caller in another project, which set `drop_longest` and read the dropped counts.
- Size. A million cycles take under 0.2 s, whether equal, sorted or random. 50 products at 50 stations, with 30 cycles each, 200 changes and 20 tests, take 0.3 s. Carrying 2,500 lists of 300 cycles through 100 tests takes 2 s.

### For the owner to decide
These follow README.md and NOTES.md, so none is a bug, but each could hurt a user. The holdback is 200,000, a point is 10,000, there's no tolerance, and a door is guaranteed at 50 s at load and 60 s at weld.

1. **A stop can cover nearly all of a cycle, and so pass a slow line.** Seven weld cycles of 70 s deduct 142,857.00. Make the seventh `{"seconds": 300, "customer_stop": 299.999}`, and it counts as a cycle of 1 ms: weld is 60 s, and 200,000.00 is released. `drop_longest` never removes such a cycle, and it counts toward `min_cycles`. The row shows only the total of the stops. Should a cycle that's impossibly short be refused, or shown?
2. **Only `min_cycles` limits how much of a log is dropped, and it's 1 if left out.** With `drop_longest` 29, one cycle of 60 s and 29 of 180 s pass. A count that was agreed for a long run also applies in full to a short retest. The row does show how many were kept and dropped. Should a list have to keep more than it drops?
3. **Is a cycle's length its seconds less its stop?** This is the open question in NOTES.md. With one drop, `[59, 180, {"seconds": 361, "customer_stop": 300}]` passes at 60 s. Ranked by plain seconds, it would be 119.5 s and lose the whole holdback. The reading that was taken is the one that keeps the customer's stops from counting against the maker.
4. **A caller's bad contract panics, where JSON is refused.** Code that builds a `Contract` whose holdback is more than its price stops the calling program, as does a number that's out of range. That matters to a caller who fills in a `Project` from a form. Should the library offer a way to build one that can fail?

These were tried too, and do what the owner has already decided: a late approval releases everything though the latest test is 30% short, or gets a partial retest refused; a change uses up a station's slack; and one hood among 100,000 doors passes at 66 s against 60 s.
