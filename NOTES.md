# Notes

## Open questions
None.

## Rules that must always hold
1. Time added by an approved change never counts against the maker: it's allowed in full at its station on every day that it's in effect, so the maker's delay never exceeds the bottleneck's own overrun of its restated guarantee.
2. A slow station affects the deduction only when it limits the line.
3. Released, deducted and still-held money always add up to the original holdback, and none of them is negative.
4. A change excuses nothing unless it's approved and in effect on the day of the test, which is from `effective` through `until`, both included. So ending a change never changes a test on or before its last day, though rule 18 may then refuse a later partial retest.
5. No test takes back money that an earlier one released.
6. After a successful test the maker has the whole holdback, including all that was deducted before.
7. A test passes only if the line meets its restated promise, within the tolerance. The shortfall that's printed, rounded down to 0.0001%, is the one that's judged and priced.
8. Making a station faster never raises a test's shortfall or price, whether that test measured the station or carried it.
9. With the same measurements, approving a change never raises a test's shortfall or price.
10. Nothing is released until a test passes or is accepted, and nothing more is deducted after that.
11. A shortfall is charged once: a test's price replaces the deduction before it.
12. Adding a retest never changes an earlier test's verdict or movement.
13. An approval counts from the change's `effective` day, however late it's given. If that turns an earlier test into a pass, the line was accepted then, even if a later test fails.
14. What's paid, plus what's due, less what's overpaid, equals the released money. None is negative, and money is never both due and overpaid.
15. `paid` changes no verdict, movement, balance or adjusted price.
16. The customer's stoppages never count against the maker: lengthening a cycle and its stop by the same time changes no verdict and no money. So cycles are dropped by their seconds less their stops.
17. Every verdict and amount is what complete tests, with the same station times written out and no `min_cycles`, would give.
18. A time is never judged against a different allowance from the one in effect at its station on the day that it was measured. A partial retest that would do so is refused.
19. No time is judged unless it comes from at least `min_cycles` cycles that are kept, and a list must keep more cycles than it drops.
20. For every list, the cycles that are kept and those that are dropped add up to those in the log. No kept cycle is longer than a dropped one.
21. A `drop_longest` of 0 is the same as leaving it out: every cycle counts, and the statement has no `Dropped` column.
22. No time is judged if it comes from a cycle that, less its stop, is under a tenth of the station's guarantee, not counting any change. That goes for a single time, and for a cycle that would be dropped.
23. A test's added time is exactly that of the changes that it marks `yes`.

## Other rules that a user would notice
- A cycle's length, for `drop_longest`, is its seconds less its stop. So with one drop, `[59, 180, {"seconds": 361, "customer_stop": 300}]` loses the 180, and is 60 s.
- A deduction never becomes final by itself. Any later test is judged against its own day's restated promise, and can give the deduction back, so the parties should list only the retests that they agree to count.
- A caller's own code that builds a project out of range panics. A caller with unchecked figures should pass them as JSON, to `parse`.
- Of several stations that are equally slow, the bottleneck is the one with the least added time, and then the first in the contract.
- The statement lists every station that's over its own restated guarantee. One "limits the line" if no station is slower, even in a tie, or when the line still meets its restated promise.
- A control character in a name is printed as U+FFFD in the statement, so that a name can't add a line to it.
- A change only adds time at the contract's stations. It can't shorten a cycle, alter the mix or add a product.
- A change is marked `yes` if it's approved and in effect, even if it adds no time, or none that limits the line.
- A change has one stretch of days. If its parts come back into use after `until`, that takes a second change.
- Names are compared exactly, so "CO-1" and "co-1" are two changes, and both add their time.
- Tests on the same day are taken in the order that they're listed. A test that's dated before the one above it is refused.
- A station is carried if its total approved time is the same on both days, even if other changes make up that total, or one came and went in between. If it differs, the retest is refused, and no older test is tried.
- A late approval or `until` that alters a carried station's allowance gets the whole project refused, even after a pass, and a later test doesn't cure it. The parties then give that retest a time for the station.
- A list of one cycle is still a list, so it gets a row in the statement. An empty list is too few cycles, even in a partial test, and doesn't leave the station out.
- A list that's shorter than `drop_longest` loses all its cycles, and its refusal gives that number as dropped. A list with several faults is refused for keeping too few, or else for a stop that's too long, or else for a cycle that's too short.
- A partial test still needs `measured`, even if it's empty. One that leaves nothing out is like any other test, and may be the first.
- A project is refused if it has an unknown field, a repeated name, a product or station that the contract lacks, or an `until` before its `effective`, even in a rejected change. So is one whose holdback exceeds its price, or whose mix takes 2^63 ms or more in some test, at its restated or measured cycles, whichever is longer for each product.
- A refusal of a value or a repeated name gives its path, such as `changes.CO-1.added.door.weld`. Quotes, backslashes and control characters in it are written as `\xNN`, and a path of over 1,000 bytes is cut short. Text that isn't JSON has no path.
- Where a refusal gives a line, it's the line of the repeated or unknown name, or the one on which the bad value begins. For a missing field or an empty object, it's that of the opening brace. The line is left out if it would take a path over 1,000 bytes.
- A field that's optional can be left out, but is refused if it's `null`.
- Money has two decimal places and no currency, times have three and percentages four. Input with more is refused, and not rounded. For money that includes zeros, in quotes or not, so `109.000` is refused, and ahead of any other mistake in the figures. A time, a percentage or a number with an exponent is judged by its value, so `66.0000` and `1.09000e5` are taken.
