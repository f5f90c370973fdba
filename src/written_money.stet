// Refuses money that's written with too many places. json takes a number by its value, so it would
// read 109.000, in which the point may mark the thousands, as 109.
import json { Json, RawJson }

// Every amount of a `Project`, its `Contract` and its `Pricing`, just as it's written.
data ProjectAmounts { contract: ContractAmounts = ContractAmounts {}, paid: RawJson? = none }

data ContractAmounts {
  price: RawJson? = none,
  holdback: RawJson? = none,
  pricing: PricingAmounts = PricingAmounts {},
}

data PricingAmounts { per_point: RawJson? = none }

ProjectAmounts is Json

// A number with an exponent is judged by its value.
fn has_extra_places(written: RawJson) -> Bool {
  figure = json.unquote(written.text()) else Text(written.text())
  (_, some(places)) = figure.cut('.') else return false
  places.size > 2 and places.bytes.all(byte => byte.is_digit())
}

internal fn check_places(source: [u8]) {
  // Text that doesn't even have this shape is refused when it's read as a whole project.
  amounts = json.decode<ProjectAmounts>(source) catch _ { return }

  check_amount(amounts.contract.price, "contract.price")
  check_amount(amounts.contract.holdback, "contract.holdback")
  check_amount(amounts.contract.pricing.per_point, "contract.pricing.per_point")
  check_amount(amounts.paid, "paid")
}

fn check_amount(amount: RawJson?, path: Str) {
  if amount is some(written) and has_extra_places(written) {
    error = json.Error { path, reason: "must have at most 2 digits after the point" }
    fail error.with_logged_path("{path}")
  }
}
