// Shares of a layer.
import ./money { Amount, Money }

pub type Percent = Decimal(2)

pub type Share = Percent where 0 <= it <= 100, "Enter a share from 0 to 100%."

// As in "12.5%".
pub fn percent(share: Percent) -> Text { "{share.text().without_trailing_zeros()}%" }

// Returns that share of an amount, to the nearest cent.
pub fn share_of(amount: Amount, share: Share) -> Money {
  claim (result.units * 10_000 - amount.units * share.units).abs() <= 5_000

  Money.units((amount.units * share.units + 5_000) / 10_000)
}

expect percent(12.5) == "12.5%" and percent(100) == "100%" and percent(0) == "0%"
expect share_of(1_000_000, 12.5) == 125_000 and share_of(0.01, 50) == 0.01
