// The money that the customer holds back, and how each test moves it.
import ./units { Amount, Money }

// What one test means for the money.
pub type Verdict =
  | passed
  | failed(Amount)          // The line fell short by this much, and awaits a retest.
  | accepted_short(Amount)  // It fell short by this much, and the customer takes it as it is.

pub fn Verdict.price(self) -> Amount {
  claim if self is :passed {
    result == 0
  } else {
    self == :failed(result) or self == :accepted_short(result)
  }

  match self {
    :passed => 0
    :failed(price) | :accepted_short(price) => price
  }
}

pub type Holdback {
  pub readonly original: Amount,
  pub readonly released: Amount,
  pub readonly deducted: Amount,
  pub readonly held: Amount,
  pub readonly is_accepted: Bool,
}
  claim @released + @deducted + @held == @original
  claim if @is_accepted { @held == 0 } else { @released == 0 }

// What to do after one test. `give_back` cancels that much of the earlier deductions. `release` is
// the whole payment to the maker, so it includes whatever is given back and no longer held.
pub data Movement { deduct: Amount, give_back: Amount, release: Amount }

// The released money, set against what the customer has really paid the maker.
pub data Payment { paid: Amount, due: Amount, overpaid: Amount }

internal fn Holdback.new(original: Amount) -> Holdback {
  claim result.original == original and result.held == original and not result.is_accepted

  Holdback { original, released: 0, deducted: 0, held: original, is_accepted: false }
}

// Each verdict's price replaces the one before it, so a shortfall is never charged twice.
internal fn Holdback.apply(edit self, verdict: Verdict) -> Movement {
  claim @original == old @original
  claim @is_accepted == (old @is_accepted or verdict is not :failed(_))
  claim @deducted == min(verdict.price(), @original - old @released)
  claim @released >= old @released
  claim if verdict is :passed { @released == @original }

  // The movement accounts for the whole change in the balances.
  claim @released == old @released + result.release
  claim @deducted == old @deducted + result.deduct - result.give_back
  claim result.deduct == 0 or result.give_back == 0

  unreleased = @original - @released
  deducted = min(verdict.price(), unreleased)
  if verdict is not :failed(_) { @is_accepted = true }
  movement = Movement {
    deduct: max(deducted - @deducted, 0),
    give_back: max(@deducted - deducted, 0),
    release: if @is_accepted { unreleased - deducted } else { 0 },
  }

  @released += movement.release
  @deducted = deducted
  @held = unreleased - deducted - movement.release
  movement
}

internal fn Holdback.payment_after(self, paid: Amount) -> Payment {
  Payment { paid, due: max(@released - paid, 0), overpaid: max(paid - @released, 0) }
}
