# Reviews

## 2027-01-08, at f2070aa: no bug found

### What was tried
- 6,000 random projects against an exact model, written for this review. They had logs with many ties, stops, `drop_longest`, `min_cycles`, partial retests, changes that end, acceptances and `paid`. Every word and figure of 5,538 statements agreed, and both refused the other 462.
- About 120 odd inputs: exponents, the largest numbers, nulls, repeated and misspelled fields in a cycle, bad dates, a byte-order mark and odd names. 1,500 bad cycles under odd names were each refused by the right path, and 5,000 damaged files caused no panic.
- A link, a pipe, a folder, a file cut short, the same project twice, a statement fed back in, closed streams and a full disk. Each had the exit code that README.md gives.
- A caller in another project, which set `drop_longest` and read the dropped counts.
- Size. A million cycles take under 0.2 s, whether equal, sorted or random. 50 products at 50 stations, with 30 cycles each, 200 changes and 20 tests, take 0.3 s. Carrying 2,500 lists of 300 cycles through 100 tests takes 2 s.

### For the owner to decide
These follow README.md and NOTES.md, so none is a bug, but each could hurt a user. The holdback is 200,000, a point is 10,000, there's no tolerance, and a door is guaranteed at 50 s at load and 60 s at weld.

1. **A stop can cover nearly all of a cycle, and so pass a slow line.** Seven weld cycles of 70 s deduct 142,857.00. Make the seventh `{"seconds": 300, "customer_stop": 299.999}`, and it counts as a cycle of 1 ms: weld is 60 s, and 200,000.00 is released. `drop_longest` never removes such a cycle, and it counts toward `min_cycles`. The row shows only the total of the stops. Should a cycle that's impossibly short be refused, or shown?
2. **Only `min_cycles` limits how much of a log is dropped, and it's 1 if left out.** With `drop_longest` 29, one cycle of 60 s and 29 of 180 s pass. A count that was agreed for a long run also applies in full to a short retest. The row does show how many were kept and dropped. Should a list have to keep more than it drops?
3. **Is a cycle's length its seconds less its stop?** This is the open question in NOTES.md. With one drop, `[59, 180, {"seconds": 361, "customer_stop": 300}]` passes at 60 s. Ranked by plain seconds, it would be 119.5 s and lose the whole holdback. The reading that was taken is the one that keeps the customer's stops from counting against the maker.
4. **A caller's bad contract panics, where JSON is refused.** Code that builds a `Contract` whose holdback is more than its price stops the calling program, as does a number that's out of range. That matters to a caller who fills in a `Project` from a form. Should the library offer a way to build one that can fail?

These were tried too, and do what the owner has already decided: a late approval releases everything though the latest test is 30% short, or gets a partial retest refused; a change uses up a station's slack; and one hood among 100,000 doors passes at 66 s against 60 s.

## 2027-01-08, at 9b0f5a8: one small bug, and no wrong money

### The bug: a refusal can give the wrong line
Run `python3 -m json.tool examples/body-shop.json`, and change line 23, `"inspect": 90`, to `"inspect": 0`.

- **The right answer** is `"contract.products.hood.guaranteed.inspect, line 23": must be more than 0`, since the bad figure is on line 23. The same figure as `90.0001` does get line 23.
- **The program** says `line 24`, which holds only a `}`.

It was seen with a guaranteed, added or measured time, a cycle and a stop that's too small, when a line break follows it with no comma between. So it affects the last station or cycle in an ordinary indented file. Three blank lines after the figure put it four lines out, and with commas at the starts of lines it points at the next cycle, which is a good one. A missing field is off too: take the hood's `quantity` out of line 8 of the example, and the refusal says line 9, which src/main.tests expects. The path, the reason and the exit code were always right.

### What was tried
This review looked where the one above didn't.
- Every value in a project was spoiled in up to 15 ways, in four layouts, with the members shuffled. In 3,632 runs, no path was wrong and nothing panicked. 720 more checked the line and column against the file, which found the bug.
- 300 random projects, with up to 21 products of 40 stations, were each compared with rewrites that mean the same: members in another order, changes split by station, and all quantities multiplied. The figures never changed. A caller in another project wrote each out with `json.encode`, and `parse` gave it back unchanged.
- About 100 spellings of numbers, dates and statuses; names with line separators, direction marks and wide letters; and files in UTF-16 and Latin-1, which are refused.
- Input and output that stall for 70 s, non-blocking pipes, a terminal, signals, and odd file names and arguments.
- Size, in other directions. 50,000 products, changes or complete tests, or 100,000 stations, take under 0.4 s. A year of daily partial retests, at 600 stations with 500 changes, takes 4 s. Only unlikely projects are slow: 50,000 partial retests take 19 s, and 30 tests of 20,000 stations with 1,000 changes to every product take 22 s.

### For the owner to decide
The terms are those of the review above. An owner could want each of these, but each could hurt a user.

1. **Extra decimal places are taken if they're zeros.** NOTES.md says that money with more than two is refused. But `"paid": 109.000`, from someone who writes thousands with a point, is read as 109.00. With 109,091.00 released, 108,982.00 is then due in place of 91.00. A `per_point` of `10.000` deducts 90.90 in place of 90,909.00, and the statement never shows `per_point`. Should these be refused, as `109.091` is, or should NOTES.md allow them?
2. **The statement doesn't say which changes were counted.** An approved 6 s at weld passes a test at 66 s. Mistype its `effective` year as 2072, and 90,909.00 is deducted, in a statement that's byte for byte that of a project with no change. Should each test list the changes that it allowed?
3. **A change of one day can undo an agreed deduction for good.** A line is accepted with load at 66 s, and 90,909.00 is deducted. Two years later, a change adds 6 s at weld for one day, and a partial retest times only weld, at 66 s. It passes and releases the 90,909.00, though load was never repaired or timed again. Should a deduction become final at some point?
