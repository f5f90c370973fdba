// A settlement as plain text, for both parties to read.
import unicode { format_table }
import ./holdback { Movement, Verdict }
import ./line
import ./output { Mix }
import ./project { Counted, ListedChange }
import ./settlement { Settlement }
import ./text_table { Table }
import ./units { DropLongest, Money }

fn money(amount: Money) -> Text { amount.text().with_commas() }

// This takes milliseconds, since a total of stops needn't fit in `Seconds`.
fn seconds(ms: i128) -> Text {
  var text = "{ms / 1000}"
  thousandths = Int(ms % 1000)
  if thousandths > 0 { text.push('.') }
  for place in [100, 10, 1] {
    if thousandths % (10 * place) > 0 { text.add_int(thousandths / place % 10) }
  }

  text + " s"
}

table outcome(verdict: Verdict) -> Str {
  :passed            => "passed"
  :failed(_)         => "failed"
  :accepted_short(_) => "accepted with a shortfall"
}

fn product_table(mix: Mix) -> Table {
  var rows = Table()
  for batch in mix {
    pace = batch.pace
    rows.start_row()
    rows.left("Product", batch.product)
    rows.left("Bottleneck", pace.bottleneck)
    rows.right("Agreed", seconds(pace.agreed.units))
    rows.right("Restated", seconds(pace.restated.units))
    rows.right("Measured", seconds(pace.measured.units))
    rows.right("Customer delay", seconds(pace.customer_delay.units))
    rows.right("Maker delay", seconds(pace.maker_delay.units))
  }

  rows
}

fn slow_station_table(mix: Mix) -> Table {
  var rows = Table()
  for batch in mix {
    for station in line.slow_stations(batch.stations) {
      rows.start_row()
      rows.left("Product", batch.product)
      rows.left("Slow station", station.name)
      rows.right("Over by", seconds(station.over_by.units))
      rows.left("Limits the line", if station.limits_the_line { "yes" } else { "no" })
    }
  }

  rows
}

fn timing_table(mix: Mix, drop_longest: DropLongest) -> Table {
  var rows = Table()
  for batch in mix {
    for station in batch.stations {
      timing = station.timing else continue
      rows.start_row()
      rows.left("Product", batch.product)
      rows.left("Station", station.name)
      rows.right("Time", seconds(station.measured.units))
      rows.right("Cycles", "{timing.cycles}")
      if drop_longest > 0 { rows.right("Dropped", "{timing.dropped}") }
      rows.right("Customer stops", seconds(timing.customer_stops_ms))
      rows.right("From test", "{timing.from_test}")
    }
  }

  rows
}

fn whether_counted(counted: Counted) -> Text {
  match counted {
    :pending => "no, pending"
    :rejected => "no, rejected"
    :begins(effective) => "no, begins {effective}"
    :ended(until) => "no, ended {until}"
    :yes => "yes"
  }
}

fn change_table(changes: [ListedChange]) -> Table {
  var rows = Table()
  for change in changes {
    rows.start_row()
    rows.left("Change", change.name)
    rows.left("Counted", whether_counted(change.counted))
  }

  rows
}

fn instruction(movement: Movement) -> Text {
  var actions = List<Text>()
  if movement.deduct > 0 { actions.push("deduct {money(movement.deduct)}") }
  if movement.give_back > 0 {
    actions.push("give back {money(movement.give_back)} to the holdback")
  }

  if movement.release > 0 {
    actions.push("release {money(movement.release)} to the maker")
  }

  if actions.is_empty() { "nothing moves" } else { actions.join(", then ") }
}

fn test_section(settlement: Settlement, at: Size) -> Text {
  proved require at < settlement.tests.size

  test = settlement.tests[at]
  tables = [
    product_table(test.mix),
    slow_station_table(test.mix),
    timing_table(test.mix, settlement.drop_longest),
    change_table(test.changes),
  ]
  var parts: List<Text> = ["Test {at + 1} on {test.date}: {outcome(test.verdict)}\n"]
  parts.append(tables.filter_map(rows => rows.text()))

  rates = test.output
  parts.push(
    "Parts an hour: {rates.agreed} agreed, {rates.restated} restated, {rates.measured} measured\n"
      + "Maker's shortfall: {test.shortfall.text().without_trailing_zeros()}%\n"
      + "Money: {instruction(test.movement)}\n"
  )
  parts.join("\n")
}

fn totals(settlement: Settlement) -> Text {
  balance = settlement.holdback
  status = if balance.is_accepted {
    "The line is accepted."
  } else {
    "The line isn't accepted yet."
  }

  var rows: List<List<Text>> = [
    ["Released", money(balance.released)],
    ["Deducted", money(balance.deducted)],
    ["Still held", money(balance.held)],
    ["Original holdback", money(balance.original)],
    ["Agreed price", money(settlement.agreed_price)],
    ["Adjusted price", money(settlement.adjusted_price)],
  ]
  if settlement.payment is some(payment) {
    rows.push(["Already paid", money(payment.paid)])
    rows.push(
      if payment.overpaid > 0 {
        ["Overpaid", money(payment.overpaid)]
      } else {
        ["Due to the maker", money(payment.due)]
      }
    )
  }

  "{status}\n\n{format_table(rows, [:left, :right])}"
}

pub fn render(settlement: Settlement) -> Text {
  claim never panics

  var text = ""
  for at in 0..settlement.tests.size { text.add(test_section(settlement, at) + "\n") }

  text + totals(settlement)
}
