# Robot line acceptance settlement

A library, with a small command, that adjusts a robot line's agreed price after its performance tests. It separates the maker's shortfall from the time that the customer's changes added, and says what to deduct from the holdback, give back or release.

## The command

    stet build
    tmp/main examples/body-shop.json

That reads [a project](examples/body-shop.json) and prints [its statement](examples/body-shop.txt). A file of `-` is standard input. It exits with 0 whether or not the line passed, 1 if the project is refused, 2 for a wrong command line or a file that can't be read, and 3 if output was lost.

| Field of a project | Meaning |
|-|-|
| `contract.price`, `.holdback` | The agreed price, and the part of it that's held back |
| `contract.pricing.per_point` | The deduction for each percentage point of shortfall beyond the tolerance |
| `contract.pricing.tolerance` | The largest shortfall that passes, in percent. It's 0 if left out |
| `contract.products.NAME` | Its `quantity` in the mix, and the seconds `guaranteed` at each station |
| `changes.NAME` | Its `status` (`approved`, `pending` or `rejected`), its `effective` date, and the seconds `added` by product and station |
| `tests[N]` | Its `date`, and the seconds `measured` at every station of every product. `"accepted": true` says that the customer takes the line even if it fell short |

## The library

Build a `Project` (src/project.stet) or parse one, and pass it to `settlement.settle`. The library reads no file and no clock. This program can go beside it in src/:

```stet
import io
import ./project
import ./settlement

fn main() {
  settled = settlement.settle(project.parse(io.read_stdin()))
  for test in settled.tests {
    Console.print("{test.date}: {test.shortfall}% short, deduct {test.movement.deduct}")
  }

  Console.print("The price is now {settled.adjusted_price}")
}
```

## How a test is settled

1. **Restate the promise.** Approved changes that are in effect add their time to each station's guarantee. A product's cycle is that of its slowest station, whether agreed, restated or measured.
2. **Split the delay.** The maker's delay is all the time by which the measured cycle exceeds the restated one. The rest of any time over the agreed cycle is the customer's. The maker guaranteed every station, so a change may use up a station's slack.
3. **Price the shortfall.** It's the maker's delays as a share of the time that the whole mix takes, which is the share of output lost to them. A product that beats its promise counts as just meeting it. The shortfall and its price are rounded down, and the price stops at the holdback.
4. **Move the money.** A failed test sets the deduction to its price, and the rest stays held. A pass gives the deduction back and releases everything. Accepting a slow line releases what isn't deducted. After a pass or an acceptance, a test can only lower the deduction.

[NOTES.md](NOTES.md) has the choices that the spec left open.

## What's proved

These hold for every settlement that's returned:

- Each test is judged once, in order. It passes exactly when the share of the restated output that the line misses is within the tolerance. That share is rounded down to 0.0001%, and a fast product doesn't offset a slow one.
- Making stations faster never raises a test's shortfall or price. Nor does approving changes, with the same measurements. A smaller shortfall never has a higher price.
- Approved time is allowed in full at its station: the maker's delay never exceeds the bottleneck's own overrun of its restated guarantee.
- A station's measured time makes no difference to the shortfall while another station is slower.
- A line whose stations all meet their restated guarantees has no shortfall. The customer's delay on a product is never more than the most time that it added at one station.
- The added time in a test is exactly that of the approved changes in effect that day.
- Released, deducted and held money add up to the holdback, and the movements add up to those balances. The adjusted price is the agreed one less what's deducted.
- A test never takes back released money, and once one has passed, the whole holdback is released.

Only tested: reading JSON, which projects are refused, that the rest are settled without a panic, the parts-an-hour figures and the printed statement. That each test's price moves the money from where the test before left it is tested against a plain model. That no amount or time is negative is a rule of its type, checked at run time where the compiler doesn't prove it.
