# Robot line acceptance settlement

A library, with a small command, that adjusts a robot line's agreed price after its performance tests. It separates the maker's shortfall from the time that the customer's changes added, and says what to deduct from the holdback, give back or release.

## The command

    stet build
    tmp/main examples/body-shop.json

That reads [a project](examples/body-shop.json) and prints [its statement](examples/body-shop.txt). A file of `-` is standard input. It exits with 0 whether or not the line passed, 1 if the project is refused, 2 for a wrong command line or a file that can't be read, and 3 if output was lost. A refusal is one line. It names a figure that's bad or repeated, as in `"tests[0].measured.door.weld": must be more than 0`, where `tests[0]` is the first test.

| Field of a project | Meaning |
|-|-|
| `contract.price`, `.holdback` | The agreed price, and the part of it that's held back |
| `contract.pricing.per_point` | The deduction for each percentage point of shortfall beyond the tolerance |
| `contract.pricing.tolerance` | The largest shortfall that passes, in percent. It's 0 if left out |
| `contract.min_cycles` | The fewest cycles that a station may be measured with. It's 1 if left out. A single time counts as one cycle, and a dropped cycle doesn't count |
| `contract.drop_longest` | How many of the longest cycles are dropped from every list. It's 0 if left out |
| `contract.products.NAME` | Its `quantity` in the mix, and the seconds `guaranteed` at each station |
| `changes.NAME` | Its `status` (`approved`, `pending` or `rejected`), its `effective` date, and the seconds `added` by product and station. If it ends, `until` is the last day on which its parts are used |
| `tests[N]` | Its `date`, and what's `measured` at every station of every product, which is a time in seconds or a list of cycles. `"accepted": true` says that the customer takes the line even if it fell short. `"partial": true` lets it leave stations out |
| `paid` | The total of the holdback that the customer has paid the maker so far, which can't be more than the holdback. It may be left out |

Write money with no mark for the thousands, and at most two digits after its point. `109.000` is refused, in quotes or not, so that it can't be taken for 109.

## Logs and partial retests

These are the tests of [another project](examples/test-log.json). The first logs both stations, and the second times only the weld, which was repaired.

```json
"tests": [
  {
    "date": "2027-03-01",
    "measured": {
      "door": { "load": [62, { "seconds": 70, "customer_stop": 4 }], "weld": [74, 76] }
    }
  },
  {
    "date": "2027-03-02",
    "partial": true,
    "measured": {
      "door": { "weld": [59, 61, { "seconds": 360, "customer_stop": 300 }] }
    }
  }
]
```

**A cycle** is its seconds, or an object with `seconds` and `customer_stop`. That's the part of the cycle in which the station stood still for the customer's reasons. It's 0 if left out, and must be less than `seconds`. The maker's own stoppages stay in. The station's time is the mean of its cycles, each less its stop, rounded down to the millisecond. So a stop is no part of "Customer delay", and uses up none of a change's allowance.

**A cycle that's too short** is refused: its seconds less its stop must be at least a tenth of the station's guaranteed time, not counting any change. That goes for a single time too. The rule only catches gross slips, since a log can't show which cycles are real. Against a guarantee of 60 s, a false cycle of 6 s or more still counts, so `[6, 114]` passes, and so does a slow line whose stops are overstated. Both parties should still check the log.

**A partial test** may leave out stations or whole products, or have an empty `measured`, to accept a line without timing it again. Each station that's left out takes its time from the latest test above that really measured it, and the whole line is judged on the retest's own date. `accepted` is never carried. The project is refused if no test above has measured the station, or if its approved time isn't the same on the two days, in which case it must be measured again.

[The statement](examples/test-log.txt) has a row for each station that was given as a list or was carried. These are the retest's, in which the carried station is the bottleneck.

    Product  Station  Time  Cycles  Customer stops  From test
    door     load     64 s       2             4 s          1
    door     weld     60 s       3           300 s          2

## Forgiving the longest cycles

With `drop_longest`, that many of the longest cycles are dropped from every list, and the station's time is the mean of the rest. A cycle's length is its seconds less its `customer_stop`, so the customer's stoppage can't use up a drop. Of equally long cycles, the first in the list goes first. A single time is taken as it is.

A list must keep more cycles than `drop_longest`, and at least `min_cycles`, so with 3 dropped it needs 7 in all. Otherwise it's refused, and the message says how many were kept and dropped, and how many it must keep. A bad cycle is refused even if it would be dropped.

When `drop_longest` is above 0, the table has a column `Dropped`, and `Cycles` and `Customer stops` are those of the cycles that are kept. A carried row has the figures of the test that measured it. This is `[59, { "seconds": 65, "customer_stop": 4 }, 200]` with a `drop_longest` of 1.

    Product  Station  Time  Cycles  Dropped  Customer stops  From test
    door     weld     60 s       2        1             4 s          1

## Which changes counted

If the project has changes, each test's last table lists them all, in the project's order. Check it for a mistyped date or status.

    Change  Counted
    CO-1    yes
    CO-2    no, begins 2072-02-01

`Counted` is the first of these that fits: `no, pending`, `no, rejected`, `no, begins DATE`, `no, ended DATE` or `yes`. DATE is the change's `effective` or `until`.

## The library

To use it in another Stet project, run `stet add DIR owner/robot_line` there, where DIR is this folder. [robot_line.stet](robot_line.stet) lists all that it offers. Build a `Project` or parse one, and pass it to `settle`. The library reads no file and no clock.

In a `Test`, a station's `Measurement` is `:single(60)` or `:cycles([Cycle { seconds: 360, customer_stop: 300 }])`. In the settlement, a `Station` that has a row in that table has a `timing`, with its `cycles`, `dropped`, `customer_stops_ms` and `from_test`. To have cycles dropped, set the `Contract`'s `drop_longest`. A list that then keeps too few is refused as the `Mismatch` `too_few_kept`. A cycle under a tenth of its guarantee is `cycle_too_short`, and such a single time is `time_too_short`.

Each test's result lists the project's `changes`, each with its `name` and whether it was `counted`, which is `:pending`, `:rejected`, `:begins(date)`, `:ended(date)` or `:yes`.

```stet
import io
import owner/robot_line

fn main() {
  settled = robot_line.settle(robot_line.parse(io.read_stdin()))
  for test in settled.tests {
    Console.print("{test.date}: {test.shortfall}% short, deduct {test.movement.deduct}")
  }

  Console.print("The price is now {settled.adjusted_price}")
}
```

## How a test is settled

1. **Restate the promise.** Approved changes that are in effect add their time to each station's guarantee. A change is in effect from `effective` through `until`, both included, or for good if it has no `until`. A product's cycle is that of its slowest station, whether agreed, restated or measured.
2. **Split the delay.** The maker's delay is all the time by which the measured cycle exceeds the restated one. The rest of any time over the agreed cycle is the customer's. The maker guaranteed every station, so a change may use up a station's slack.
3. **Price the shortfall.** It's the maker's delays as a share of the time that the whole mix takes, which is the share of output lost to them. A product that beats its promise counts as just meeting it. The shortfall and its price are rounded down, and the price stops at the holdback.
4. **Move the money.** A failed test sets the deduction to its price, and the rest stays held. A pass gives the deduction back and releases everything. Accepting a slow line releases what isn't deducted. After a pass or an acceptance, a test can only lower the deduction.

## What to pay

Give `paid`, even if it's 0, and **act on the statement's last line.** That's `Due to the maker`, which is the released money less what's already paid, or `Overpaid`, with the excess, if more was paid than is released. A caller of the library finds `paid`, `due` and `overpaid` in the settlement's `payment`. Without `paid` there's no such line, and `payment` is none.

Don't pay from a test's "Money" line. Each run works out the whole history again, so those lines can change when you edit the contract, a change or an earlier test, as by approving a change late.

[NOTES.md](NOTES.md) has the choices that the spec left open.

## What's proved

Here a project is *settled* if it isn't refused, whether or not the line passed. A test's *price* is what its shortfall costs the maker, and its *movement* is what it deducts, gives back and releases.

A rule about editing a project holds so long as the edited project isn't refused. Approving or ending a change can get it refused, if a partial retest carries that station. So can making a cycle faster than a tenth of its guarantee.

**Which projects are settled** (src/settlement.stet)

- Once its JSON has been read, a project is refused exactly when:
  - a change or a test names a product or a station that the contract lacks
  - a change ends before it begins
  - a station keeps fewer than `min_cycles`, or a list keeps no more than `drop_longest`
  - a stop is as long as its cycle or longer
  - a single time, or a cycle less its stop, is under a tenth of the station's guarantee
  - a station is left out and can't be carried
  - a test is dated before the one above it
  - `paid` is more than the holdback
  - or the whole mix takes 2^63 ms (292 million years) or more in some test.
- Settling always ends. No input makes `parse`, `settle` or `render` panic, as long as memory lasts.

**How each test is judged** (src/settlement.stet, src/fairness.stet)

- Each test is judged once, in order, under its own date. It passes exactly when the share of the restated output that the line misses is within the tolerance. That share is rounded down to 0.0001%, and a fast product doesn't offset a slow one. Otherwise it's accepted with a shortfall if the customer accepted it, and fails if not.
- Its cycle times, delays, shortfall and price are those of steps 1 to 3 above, and its parts an hour are right to the nearest hundredth.
- The added time in a test is exactly that of the approved changes in effect that day.
- Each test lists every change, in order, and marks it `yes` or with the first reason that fits. The added time at each station is exactly that of the changes that are marked `yes`.
- Ending a change alters no shortfall, verdict or movement on or before its last day. On a day when it isn't in effect, a test has the same shortfall and verdict as if the change were rejected.
- Making stations faster never raises a test's shortfall or price. Nor does approving changes, with the same measurements. A smaller shortfall never has a higher price.
- Approved time is allowed in full at its station: the maker's delay never exceeds the bottleneck's own overrun of its restated guarantee.
- A station's measured time makes no difference to the shortfall while another station is slower on the same product.
- A line whose stations all meet their restated guarantees has no shortfall. The customer's delay on a product is never more than the most time that it added at one station.
- `slow_stations` lists exactly the stations that are over their restated guarantees, with how far over each is and whether it's the slowest. If the maker has a delay, the bottleneck is in that list.

**Logs and partial retests** (src/settlement.stet, src/log_fairness.stet)

- A station's time is the mean of the cycles that it keeps, each less its stop, rounded down. A station that's left out takes its time from the latest test above that measured it.
- A station has a `timing` exactly when it was given as a list or was carried. That gives the test that measured it, how many cycles were kept and dropped, and the total of the kept ones' stops.
- Lengthening cycles and their stops by the same times changes no shortfall, verdict or money, and can't get a project refused. That holds with any `drop_longest`, so long as a single time isn't rewritten as a list, which would have its one cycle dropped.
- If you write out every station's time in every test as a single figure, and remove `min_cycles`, the project is still settled, with the same shortfalls, verdicts and money.
- Every time that's judged comes from at least `min_cycles` kept cycles, and has the allowance that was in effect at its station on the day that it was measured.
- No time that's judged, and no cycle of its list, less its stop, is under a tenth of the station's guarantee.

**Dropped cycles** (src/measurement.stet, src/drop_fairness.stet)

- A list loses exactly `drop_longest` cycles, and the kept and the dropped add up to those in the log, in a carried row too.
- Every list that's judged keeps more cycles than it drops.
- No kept cycle is longer than a dropped one, each less its stop. Of equally long cycles, the first in the list goes first.
- With a `drop_longest` of 0, every cycle is kept, and the time is the mean of them all.
- Making cycles faster never lengthens a station's time, even if other cycles are then dropped.

**How the money moves** (src/settlement.stet, src/payments.stet)

- Each test brings the deduction to its own price, or to all the unreleased money if that's less. It moves only the difference, so a shortfall is never charged twice.
- Nothing is released until a test passes or is accepted. From then on, all that isn't deducted is released, and no later test deducts more.
- A test never takes back released money, and once one has passed, the whole holdback is released.
- Released, deducted and held money add up to the holdback, none is negative, and the movements add up to those balances. The adjusted price is the agreed one less what's deducted.
- A settlement has a `payment` exactly when the project gives `paid`. What's paid, plus what's due, less what's overpaid, equals the released money. None is negative, and money is never both due and overpaid.
- `paid` changes no verdict, movement, balance or adjusted price.
- Adding tests at the end changes no earlier verdict or movement. Editing the contract, a change or an earlier test can.

## What's only tested

The figures are proved from a `Project` to its `Settlement` and slow stations. The steps before and after that are only tested.

- **That JSON is read as the right project.** Generated projects are written as JSON, and their settlements are compared with a plain model (src/model.tests). Refusing unknown fields, repeated names and numbers that are out of range is tested by examples.
- **That money with more than two places is refused,** zeros too, while other figures keep their values (src/places.tests).
- **That the statement shows those figures in the right places.** Every word and figure is compared with the model's on generated projects (src/statement_model.tests). That includes having no `Dropped` column when `drop_longest` is 0 or left out. The layout is tested by examples.
- **That robot_line.stet passes each call on** to the proved code in src/ (src/caller.tests), and that another project can add it (test/another-project.sh).
- **That a refusal names the right mistake** (src/refusal.tests), a bad figure's change, product and station (src/bad_figure.tests) and its line (src/bad_line.tests), and the command's exit codes.

Some rules are checked at run time, as a `Project` is built: that each number is in range, that the holdback is no more than the price, and that there's at least one product, each with a station. `parse` refuses JSON that breaks one, but your own code panics if it builds such a `Project`, so pass unchecked figures to `parse` as JSON.
