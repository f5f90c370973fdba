# Notes

## Rules that must always hold
1. Time added by an approved change never counts against the maker, and no other change excuses anything. A test allows in full, each at its station, the time of exactly the changes that it marks `yes`: those that are approved and in effect that day, from `effective` through `until`, both included. So approving a change never raises a test's shortfall or price, and ending one never alters a test on or before its last day, though rule 7 may then refuse a partial retest.
2. An approval counts from the change's `effective` day, however late it's given. If that turns an earlier test into a pass, the line was accepted then, even if a later test fails.
3. A slow station affects the deduction only when it limits the line, and the maker's delay never exceeds the bottleneck's own overrun of its restated guarantee. Making a station faster never raises a test's shortfall or price, whether that test measured the station or carried it.
4. A test passes only if the line meets its restated promise, within the tolerance. The shortfall that's printed, rounded down to 0.0001%, is the one that's judged and priced.
5. The customer's stoppages never count against the maker: lengthening a cycle and its stop by the same time changes no verdict and no money.
6. A time is judged only on enough real cycles. At least `min_cycles` are kept, and a list keeps more than it drops. Every cycle is either kept or dropped, and no kept one is longer than a dropped one. No single time and no cycle, less its stop, is under a tenth of the station's guarantee, not counting any change, even if it would be dropped.
7. Logs and partial retests give every verdict and amount that complete tests would, with the same station times written out and no `min_cycles`. A time is never judged against a different allowance from the one at its station on the day that it was measured, so a partial retest that would do so is refused.
8. Released, deducted and still-held money always add up to the original holdback, and none of them is negative.
9. A shortfall is charged once: a test's price replaces the deduction before it. Nothing is released until a test passes or is accepted, and nothing more is deducted after that. After a pass the maker has the whole holdback, including all that was deducted before.
10. Adding a retest never changes an earlier test's verdict or movement, and never takes back released money.
11. `paid` changes no verdict, movement, balance or adjusted price. What's paid, plus what's due, less what's overpaid, equals the released money. None is negative, and money is never both due and overpaid.

## Other rules that a user would notice

### Changes
- A change only adds time at the contract's stations. It can't shorten a cycle, alter the mix or add a product.
- A change has one stretch of days. If its parts come back into use after `until`, that takes a second change.
- A change is marked `yes` even if it adds no time, or none that limits the line.
- Names are compared exactly, so "CO-1" and "co-1" are two changes, and both add their time.

### Tests
- Tests on the same day are taken in the order that they're listed.
- A deduction never becomes final by itself. Any later test is judged against its own day's restated promise, and can give the deduction back, so the parties should list only the retests that they agree to count.
- A partial test still needs `measured`, even if it's empty. One that leaves nothing out is like any other test, and may be the first.
- An empty list is too few cycles, even in a partial test, and doesn't leave the station out.
- Only a station's total approved time on the two days decides whether it can be carried, even if other changes make up that total, or one came and went in between. If it differs, no older test is tried.
- A late approval or `until` that alters a carried station's allowance gets the whole project refused, even after a pass, and a later test doesn't cure it. The parties then give that retest a time for the station.

### The statement
- Of several stations that are equally slow, the bottleneck is the one with the least added time, and then the first in the contract.
- A slow station "limits the line" if no station is slower, even in a tie, or when the line still meets its restated promise.
- A list of one cycle is still a list, so it gets a row.
- A control character in a name is printed as U+FFFD, so that a name can't add a line.

### Refusals
- A pending or rejected change is checked just as an approved one is.
- A field that's optional can be left out, but is refused if it's `null`.
- Money has no currency. Times have three decimal places and percentages four, and input with more is refused, and not rounded. A time, a percentage or a number with an exponent is judged by its value, so `66.0000` and `1.09000e5` are taken.
- Of several mistakes, money with too many places is refused first, and then any other bad figure. Next come the changes, then the tests, each with its stations in the contract's order, and then a `paid` over the holdback. A list is refused for keeping too few, or else for a stop that's too long, or else for a cycle that's too short.
- A list that's shorter than `drop_longest` loses all its cycles, and its refusal gives that number as dropped.
- For the limit of 2^63 ms, each product of the mix takes its restated or its measured cycle, whichever is longer.
- In a refusal's path, quotes, backslashes and control characters are written as `\xNN`, and a path of over 1,000 bytes is cut short. Text that isn't JSON has no path.
- Where a refusal gives a line, it's the line of the repeated or unknown name, or the one on which the bad value begins. For a missing field or an empty object, it's that of the opening brace. The line is left out if it would take a path over 1,000 bytes.
