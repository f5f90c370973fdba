# Notes

## Open questions for the owner
1. **Who pays when a change turns a slow station into the bottleneck?** Say the line is promised at 60 s, and a station that's guaranteed at 40 s takes 50 s, which costs nothing. The customer adds 20 s there, and the line now takes 70 s. The maker isn't charged, since without the change it would have owed nothing. The catch is that a second station at 69 s isn't charged either, since it doesn't limit the line, so such a test passes, and speeding up the first station would cost the maker money. The spec's two rules force that between them. The statement lists every slow station, so that the customer can see it.
2. **Does a fast product make up for a slow one?** Not here. If it did, a change that used up the fast product's lead would raise the deduction, and so count against the maker.
3. **Can the deduction exceed the holdback?** Not here, since the three amounts have to add up to the holdback.
4. **Can a change shorten a cycle, alter the mix or add a product?** Not here. A change only adds time at the contract's stations.

## Rules that must always hold
1. Time added by an approved change never counts against the maker: a test never costs more than it would have if the customer had changed nothing.
2. A slow station affects the deduction only when it limits the line.
3. Released, deducted and still-held money always add up to the original holdback, and none of them is negative.
4. A change excuses nothing unless it's approved and in effect on the day of the test.
5. Money that has been released is never taken back.
6. After a successful test the maker has the whole holdback, including all that was deducted before.

## Other rules that a user would notice
- Of several stations that are equally slow, the bottleneck is the one with the least added time.
- A change counts from its `effective` day, whenever it was approved. Each run works out the whole history again, so a late approval also revises the earlier tests' movements. Go by the closing balances then.
- Tests on the same day are taken in the order that they're listed. A test that's dated before the one above it is refused.
- A project is refused if it has an unknown field, a repeated name, or a product or station that the contract lacks, even in a rejected change. So is one whose holdback exceeds its price, or whose times add up to 2^63 ms or more.
- Money has two decimal places and no currency, times have three and percentages four. Input with more is refused, and not rounded.
