# Robot line acceptance settlement

A robot maker guarantees how fast each station of a production line will work, and the customer holds back part of the price, the *holdback*, until tests show that it does. Meanwhile the customer may change its parts in ways that slow the line. This library, with its small command, separates that time from the maker's own shortfall, and says what to deduct from the holdback, give back or release.

## A first project

A *project* is a contract, the customer's changes and the tests so far. In this one, [examples/one-door.json](examples/one-door.json), a door is guaranteed to take 50 s to load and 60 s to weld. The customer's change adds 12 s to the weld, and the test times the weld at 80 s.

```json
{
  "contract": {
    "price": 2000000,
    "holdback": 200000,
    "pricing": { "per_point": 10000 },
    "products": {
      "door": { "quantity": 1, "guaranteed": { "load": 50, "weld": 60 } }
    }
  },
  "changes": {
    "CO-1": { "status": "approved", "effective": "2027-02-01", "added": { "door": { "weld": 12 } } }
  },
  "tests": [
    { "date": "2027-03-01", "measured": { "door": { "load": 50, "weld": 80 } } }
  ]
}
```

Build the command in this folder, and run it on the project.

```sh
stet build
tmp/main examples/one-door.json
```

It prints a *statement* for both parties to read.

```text
Test 1 on 2027-03-01: failed

Product  Bottleneck  Agreed  Restated  Measured  Customer delay  Maker delay
door     weld          60 s      72 s      80 s            12 s          8 s

Product  Slow station  Over by  Limits the line
door     weld              8 s  yes

Change  Counted
CO-1    yes

Parts an hour: 60.00 agreed, 50.00 restated, 45.00 measured
Maker's shortfall: 10%
Money: deduct 100,000.00

The line isn't accepted yet.

Released                   0.00
Deducted             100,000.00
Still held           100,000.00
Original holdback    200,000.00
Agreed price       2,000,000.00
Adjusted price     1,900,000.00
```

The change restates the promise from 60 s to 72 s, so the maker answers for only 8 of the 80 s. That's a shortfall of 10%, and each point costs 10,000.00. If you add a retest that passes, the deduction is given back, as it is in [this project of two products](examples/body-shop.json) and [its statement](examples/body-shop.txt).

## How a test is settled

1. **Restate the promise.** The time that the approved changes in effect that day add at a station is its *allowance*, and its guarantee plus its allowance is its *restated* guarantee. A change is in effect from `effective` through `until`, both included, or for good if it has no `until`. A product's cycle is that of its slowest station, whether agreed, restated or measured, and the station that's measured as slowest is the *bottleneck*.
2. **Split the delay.** The maker's delay is all the time by which the measured cycle exceeds the restated one. The rest of any time over the agreed cycle is the customer's. The maker guaranteed every station, so a change may use up a station's slack.
3. **Price the shortfall.** The *shortfall* is the maker's delays as a share of the time that the whole mix of products takes, which is the share of output lost to them. A product that beats its promise counts as just meeting it. The test passes if the shortfall is within the contract's tolerance, and otherwise its *price* is what the points beyond the tolerance cost. The shortfall and the price are rounded down, and the price stops at the holdback.
4. **Move the money.** A failed test sets the deduction to its price, and the rest stays held. A pass gives the deduction back and releases everything. If the customer accepts a slow line, what isn't deducted is released. After a pass or an acceptance, a test can only lower the deduction. What a test deducts, gives back and releases is its *movement*.

## What to pay

Give the project a `paid`, even if it's 0, and **act on the statement's last line.** That's `Due to the maker`, which is the released money less what's already paid, or `Overpaid`, with the excess, if more was paid than is released. Without `paid` there's no such line.

Don't pay from a test's "Money" line. Each run works out the whole history again, so those lines can change when you edit the contract, a change or an earlier test, as by approving a change late.

## Writing a project

| Field | Meaning |
|-|-|
| `contract.price`, `.holdback` | These are the agreed price, and the part of it that's held back. |
| `contract.pricing.per_point` | This is deducted for each percentage point of shortfall beyond the tolerance. |
| `contract.pricing.tolerance` | This is the largest shortfall that passes, in percent. It's 0 if left out. |
| `contract.min_cycles` | A station must be measured with at least this many cycles. It's 1 if left out. A single time counts as one cycle, and a dropped cycle doesn't count. |
| `contract.drop_longest` | This many of the longest cycles are dropped from every list. It's 0 if left out. |
| `contract.products.NAME` | A product has its `quantity` in the mix, and the seconds `guaranteed` at each station. |
| `changes.NAME` | A change has a `status` (`approved`, `pending` or `rejected`), an `effective` date, and the seconds `added` by product and station. If it ends, `until` is the last day on which its parts are used. |
| `tests[N]` | A test has a `date`, and what's `measured` at every station of every product, which is a time in seconds or a list of cycles. `"accepted": true` says that the customer takes the line even if it fell short. `"partial": true` lets it leave stations out. |
| `paid` | This is all of the holdback that the customer has paid the maker so far. It may be left out. |

Write money with no mark for the thousands, and at most two digits after its point. `109.000` is refused, in quotes or not, so that it can't be taken for 109.

### Logs of cycles

A station's measurement may be a list of cycles, such as `[59, 61, { "seconds": 360, "customer_stop": 300 }]`. A cycle is its seconds, or an object whose `customer_stop` is the part of it in which the station stood still for the customer's reasons. The stop is 0 if left out, and must be less than `seconds`. The maker's own stoppages stay in.

A cycle's *length* is its seconds less its stop, and the station's time is the mean length, rounded down to the millisecond. So that list is 60 s. A stop is no part of "Customer delay", and uses up none of the station's allowance.

A length or a single time is refused if it's under a tenth of the station's guarantee, not counting any change. That only catches gross slips, since a log can't show which cycles are real. Against a guarantee of 60 s, a false cycle of 6 s or more still counts, so `[6, 114]` passes, and so does a slow line whose stops are overstated. Both parties should still check the log.

### Partial retests

A partial test may leave out stations or whole products, or have an empty `measured`, to accept a line without timing it again. Each station that's left out is *carried*: it takes its time from the latest test above that really measured it. The whole line is then judged on the retest's own date, and `accepted` is never carried. A station can't be carried if no test above has measured it, or if its allowance isn't the same on the two days.

In [examples/test-log.json](examples/test-log.json), the first test logs both stations, and the second times only the weld, which was repaired. [The statement](examples/test-log.txt) has a row for each station that was given as a list or was carried. These are the retest's rows, in which the carried station is the bottleneck.

    Product  Station  Time  Cycles  Customer stops  From test
    door     load     64 s       2             4 s          1
    door     weld     60 s       3           300 s          2

### Dropping the longest cycles

With `drop_longest`, that many of the longest cycles are dropped from every list, and the station's time is the mean of the rest. Cycles go by their length, so the customer's stoppage can't use up a drop. Of equally long cycles, the first in the list goes first. A single time is taken as it is.

A list must keep more cycles than `drop_longest`, and at least `min_cycles`, so with 3 dropped it needs 7 in all. Otherwise it's refused, and the message says how many were kept and dropped, and how many it must keep. A bad cycle is refused even if it would be dropped.

When `drop_longest` is above 0, the table has a column `Dropped`, and `Cycles` and `Customer stops` are those of the cycles that are kept. A carried row has the figures of the test that measured it. This is the row for `[59, { "seconds": 65, "customer_stop": 4 }, 200]` with a `drop_longest` of 1.

    Product  Station  Time  Cycles  Dropped  Customer stops  From test
    door     weld     60 s       2        1             4 s          1

### Which changes counted

If the project has changes, each test's last table lists them all, in the project's order. Check it for a mistyped date or status. `Counted` is the first of these that fits: `no, pending`, `no, rejected`, `no, begins DATE`, `no, ended DATE` or `yes`. DATE is the change's `effective` or `until`.

### Refusals and exit codes

A project that's wrong is refused with one line. That names a figure that's bad or repeated, as in `"tests[0].measured.door.weld": must be more than 0`, where `tests[0]` is the first test.

The command exits with 0 whether or not the line passed, 1 if the project is refused, 2 for a wrong command line or a file that can't be read, and 3 if output was lost. It reads standard input if the file is `-`.

[NOTES.md](NOTES.md) has the finer rules, such as how a tie is broken.

## The library

To use the library in another Stet project, run `stet add DIR owner/robot_line` there, where DIR is this folder. Parse a `Project` or build one, and pass it to `settle`. The library reads no file and no clock.

```stet
import io
import owner/robot_line

fn main() {
  settled = robot_line.settle(robot_line.parse(io.read_stdin()))
  for test in settled.tests {
    Console.print("{test.date}: {test.shortfall}% short, deduct {test.movement.deduct}")
  }

  Console.print("The price is now {settled.adjusted_price}")
}
```

With that as src/main.stet, `stet run src/main.stet < DIR/examples/body-shop.json` prints these lines.

    2027-03-01: 10.0000% short, deduct 90000.00
    2027-04-12: 0.0000% short, deduct 0.00
    The price is now 2000000.00

[robot_line.stet](robot_line.stet) lists all that the library offers.

- A `Project` has the same fields as its JSON. A station's `Measurement` is `:single(60)` or `:cycles([Cycle { seconds: 360, customer_stop: 300 }])`.
- A `Station` that was given as a list or was carried has a `timing`, with its `cycles`, `dropped`, `customer_stops_ms` and `from_test`.
- Each test's result lists the project's `changes`, each with its `name` and whether it was `counted`, which is `:pending`, `:rejected`, `:begins(date)`, `:ended(date)` or `:yes`.
- If the project gives `paid`, the settlement's `payment` has `paid`, `due` and `overpaid`.
- `parse` fails with a `json.Error`, and `settle` with `TooLarge` or a [`Mismatch`](src/mismatch.stet), such as `too_few_kept`, `cycle_too_short` or `time_too_short`.

Some rules are checked at run time, as a `Project` is built: that each number is in range, that the holdback is no more than the price, and that there's at least one product, each with a station. `parse` refuses JSON that breaks one, but your own code panics if it builds such a `Project`, so pass unchecked figures to `parse` as JSON.

## What's proved

`stet prove` proves these rules for every project. The claims on `settle`, in [src/settlement.stet](src/settlement.stet), say exactly what it answers, and [src/proofs](src/proofs) has what must never happen to either party.

Here a project is *settled* if it isn't refused, whether or not the line passed. A rule about editing a project holds so long as the edited project isn't refused, as it may be if an approval alters a carried station's allowance, or a faster cycle is too short to be real.

**Which projects are settled** (src/project/validation.stet)

- Once its JSON has been read, a project is refused exactly when one of these is true:
  - A change or a test names a product or a station that the contract lacks.
  - A change ends before it begins.
  - A station keeps fewer than `min_cycles`, or a list keeps no more than `drop_longest`.
  - A stop is as long as its cycle or longer.
  - A single time or a cycle's length is under a tenth of the station's guarantee.
  - A station is left out and can't be carried.
  - A test is dated before the one above it.
  - `paid` is more than the holdback.
  - The whole mix takes 2^63 ms (292 million years) or more in some test.
- No test is judged on a time that breaks those rules, even as a mean or when it's carried.
- Settling always ends. No input makes `parse`, `settle` or `render` panic, as long as memory lasts.

**How each test is judged** (src/proofs/verdicts.stet)

- Each test is judged once, in order, under its own date. It passes exactly when the share of the restated output that the line misses is within the tolerance. That share is rounded down to 0.0001%, and a fast product doesn't offset a slow one. Otherwise it's accepted with a shortfall if the customer accepted it, and fails if not.
- Its cycle times, delays, shortfall and price are those of steps 1 to 3 above, and its parts an hour are right to the nearest hundredth.
- It lists every change, in order, and marks it `yes` or with the first reason that fits. Each station's allowance is exactly the time of the changes that are marked `yes`, and it's allowed in full: the maker's delay never exceeds the bottleneck's own overrun of its restated guarantee.
- The customer's delay on a product is never more than the largest allowance among its stations.
- Ending a change alters no shortfall, verdict or movement on or before its last day. On a day when it isn't in effect, a test has the same shortfall and verdict as if the change were rejected.
- Making stations faster never raises a test's shortfall or price. Nor does approving changes, with the same measurements. A smaller shortfall never has a higher price.
- A station's measured time makes no difference to the shortfall while another station is slower on the same product.
- A line whose stations all meet their restated guarantees has no shortfall.
- `slow_stations` lists exactly the stations that are over their restated guarantees, with how far over each is and whether it's the slowest. If the maker has a delay, the bottleneck is in that list.

**Logs and partial retests** (src/proofs/logs.stet)

- A station's time is the mean length of the cycles that it keeps, rounded down. A station that's left out takes its time from the latest test above that measured it, and has the allowance that it had on that day.
- A station has a `timing` exactly when it was given as a list or was carried. That gives the test that measured it, how many cycles were kept and dropped, and the total of the kept ones' stops.
- Lengthening cycles and their stops by the same times changes no shortfall, verdict or money, and can't get a project refused. That holds with any `drop_longest`, so long as a single time isn't rewritten as a list, which would have its one cycle dropped.
- If you write out every station's time in every test as a single figure, and remove `min_cycles`, the project is still settled, with the same shortfalls, verdicts and money.

**Dropped cycles** (src/proofs/dropped_cycles.stet)

- A list loses exactly `drop_longest` cycles, and the kept and the dropped add up to those in the log, in a carried row too. With a `drop_longest` of 0, the time is the mean of them all.
- No kept cycle is longer than a dropped one. Of equally long cycles, the first in the list goes first.
- Making cycles faster never lengthens a station's time, even if other cycles are then dropped.

**How the money moves** (src/proofs/money.stet)

- Each test brings the deduction to its own price, or to all the unreleased money if that's less. It moves only the difference, so a shortfall is never charged twice.
- Nothing is released until a test passes or is accepted. From then on, all that isn't deducted is released, and no later test deducts more.
- A test never takes back released money, and once one has passed, the whole holdback is released.
- Released, deducted and held money add up to the holdback, none is negative, and the movements add up to those balances. The adjusted price is the agreed one less what's deducted.
- A settlement has a `payment` exactly when the project gives `paid`. What's paid, plus what's due, less what's overpaid, equals the released money. None is negative, and money is never both due and overpaid.
- `paid` changes no verdict, movement, balance or adjusted price.
- Adding tests at the end changes no earlier verdict or movement.

## What's only tested

The figures are proved from a `Project` to its `Settlement` and slow stations. The steps before and after that are only tested, by `stet test --scripts`. The files in [src/tests](src/tests) are named for the rules that they try.

- **JSON is read as the right project.** Generated projects are written as JSON, and their settlements are compared with those of the plain model in src/model (settlement_model.tests). Refusing unknown fields, repeated names and numbers that are out of range is tested by examples.
- **Money with more than two places is refused,** zeros too, while other figures keep their values (money_places.tests).
- **The statement shows the figures in the right places.** Every word and figure is compared with the model's on generated projects (statement_model.tests). The layout is tested by examples.
- **robot_line.stet passes each call on** to the proved code (caller.tests), and another project can add it (test/another-project.sh).
- **A refusal names the right mistake** (refusal_reasons.tests and refusal_order.tests), with a bad figure's path (refusal_paths.tests) and its line (refusal_lines.tests).
- **The command exits with the right code** (src/main.tests and test/full-disk.sh).
