// A settlement as plain text, for both parties to read.
import unicode { format_table }
import ./holdback { Movement, Verdict }
import ./line
import ./output { Mix }
import ./project { Counted, ListedChange }
import ./settlement { Settlement, TestResult }
import ./units { Money }

fn money(amount: Money) -> Text { amount.text().with_commas() }

fn number<D: Decimal>(value: D) -> Text { value.text().without_trailing_zeros() }

fn seconds_in(ms: i128) -> Text {
  "{ms / 1000}.{Int(ms % 1000).zero_pad(3)}".without_trailing_zeros()
}

table outcome(verdict: Verdict) -> Str {
  :passed            => "passed"
  :failed(_)         => "failed"
  :accepted_short(_) => "accepted with a shortfall"
}

fn product_table(mix: Mix) -> Text {
  var rows: List<List<Text>> = [
    ["Product", "Bottleneck", "Agreed", "Restated", "Measured", "Customer delay", "Maker delay"],
  ]
  for batch in mix {
    pace = batch.pace
    var row: List<Text> = [batch.product, pace.bottleneck]
    for time in [pace.agreed, pace.restated, pace.measured, pace.customer_delay, pace.maker_delay] {
      row.push("{number(time)} s")
    }

    rows.push(row)
  }

  format_table(rows, [:left, :left, :right, :right, :right, :right, :right])
}

fn slow_station_table(mix: Mix) -> Text? {
  var rows: List<List<Text>> = [["Product", "Slow station", "Over by", "Limits the line"]]
  for batch in mix {
    for station in line.slow_stations(batch.stations) {
      limits = if station.limits_the_line { "yes" } else { "no" }
      rows.push([batch.product, station.name, "{number(station.over_by)} s", limits])
    }
  }

  if rows.size > 1 { format_table(rows, [:left, :left, :right]) } else { none }
}

fn timing_table(mix: Mix, shows_dropped: Bool) -> Text? {
  var headings: List<Text> = ["Product", "Station", "Time", "Cycles"]
  if shows_dropped { headings.push("Dropped") }
  headings.append(["Customer stops", "From test"])

  var rows: List<List<Text>> = [headings]
  for batch in mix {
    for station in batch.stations {
      timing = station.timing else continue
      var row: List<Text> = [
        batch.product,
        station.name,
        "{number(station.measured)} s",
        "{timing.cycles}",
      ]
      if shows_dropped { row.push("{timing.dropped}") }
      row.append(["{seconds_in(timing.customer_stops_ms)} s", "{timing.from_test}"])
      rows.push(row)
    }
  }

  if rows.size > 1 {
    format_table(rows, [:left, :left, :right, :right, :right, :right, :right])
  } else {
    none
  }
}

fn answer(counted: Counted) -> Text {
  match counted {
    :pending => "no, pending"
    :rejected => "no, rejected"
    :begins(effective) => "no, begins {effective}"
    :ended(until) => "no, ended {until}"
    :yes => "yes"
  }
}

fn change_table(changes: [ListedChange]) -> Text? {
  var rows: List<List<Text>> = [["Change", "Counted"]]
  for change in changes { rows.push([change.name, answer(change.counted)]) }

  if rows.size > 1 { format_table(rows, [:left, :left]) } else { none }
}

fn instruction(movement: Movement) -> Text {
  var actions = List<Text>()
  if movement.deduct > 0 { actions.push("deduct {money(movement.deduct)}") }
  if movement.give_back > 0 {
    actions.push("give back {money(movement.give_back)} to the holdback")
  }

  if movement.release > 0 {
    actions.push("release {money(movement.release)} to the maker")
  }

  if actions.is_empty() { "nothing moves" } else { actions.join(", then ") }
}

fn test_section(test_number: Int, test: TestResult, shows_dropped: Bool) -> Text {
  var parts: List<Text> = [
    "Test {test_number} on {test.date}: {outcome(test.verdict)}\n",
    product_table(test.mix),
  ]
  if slow_station_table(test.mix) is some(slow) { parts.push(slow) }
  if timing_table(test.mix, shows_dropped) is some(timings) { parts.push(timings) }
  if change_table(test.changes) is some(changes) { parts.push(changes) }

  rates = test.output
  parts.push(
    "Parts an hour: {rates.agreed} agreed, {rates.restated} restated, {rates.measured} measured\n"
      + "Maker's shortfall: {number(test.shortfall)}%\n"
      + "Money: {instruction(test.movement)}\n"
  )
  parts.join("\n")
}

fn totals(settlement: Settlement) -> Text {
  balance = settlement.holdback
  status = if balance.is_accepted {
    "The line is accepted."
  } else {
    "The line isn't accepted yet."
  }

  var rows: List<List<Text>> = [
    ["Released", money(balance.released)],
    ["Deducted", money(balance.deducted)],
    ["Still held", money(balance.held)],
    ["Original holdback", money(balance.original)],
    ["Agreed price", money(settlement.agreed_price)],
    ["Adjusted price", money(settlement.adjusted_price)],
  ]
  if settlement.payment is some(payment) {
    rows.push(["Already paid", money(payment.paid)])
    rows.push(
      if payment.overpaid > 0 {
        ["Overpaid", money(payment.overpaid)]
      } else {
        ["Due to the maker", money(payment.due)]
      }
    )
  }

  "{status}\n\n{format_table(rows, [:left, :right])}"
}

pub fn render(settlement: Settlement) -> Text {
  claim never panics

  shows_dropped = settlement.drop_longest > 0
  var text = ""
  for index, test in settlement.tests {
    text.add("{test_section(index + 1, test, shows_dropped)}\n")
  }

  text + totals(settlement)
}
